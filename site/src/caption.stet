// Explains one cell of a line: its dots, and what they mean there.
import ./braille { Cell }
import ./proofreader { Context }
import ./signs { Dots }

// An indicator that has several cells numbers them from 1.
type Meaning =
  | character(u8)
  | first_half
  | numeric
  | grade_one
  | capital
  | capital_word(part: Int)
  | capital_passage(part: Int)
  | terminator(part: Int)

pub fn explain(cells: [Cell], index: Size) -> Text {
  proved require proofreader.approves(cells) and index < cells.size
  claim never panics

  dots = cells[index].dots
  "{numbers_of(dots)}: {meaning_at(cells, index).in_words(dots)}"
}

fn meaning_at(cells: [Cell], index: Size) -> Meaning {
  proved require proofreader.approves(cells) and index < cells.size
  claim result.is_true_of(cells, index)

  // No indicator has more than three cells, so only those nearby matter.
  proof reads_on(cells, index - 3)
  proof reads_on(cells, index - 2)
  proof reads_on(cells, index - 1)
  proof reads_on(cells, index)
  proof reads_on(cells, index + 1)
  proof reads_on(cells, index + 2)
  proof reads_on(cells, index + 3)
  cell = cells[index]
  if cell.print is some(character) { return :character(character) }
  match cell.dots {
    '⠠' => meaning_of_dot_six(cells, index)
    '⠄' => :terminator(2)
    '⠼' => :numeric
    '⠰' => :grade_one
    else => :first_half
  }
}

// Dot 6 comes up to three times in a row. Its job depends on how many there are, and what's next.
fn meaning_of_dot_six(cells: [Cell], index: Size) -> Meaning {
  (before, after) = (sixes_beside(cells, index, -1), sixes_beside(cells, index, 1))
  if before + after == 1 { return :capital_word(before + 1) }
  if before + after == 2 { return :capital_passage(before + 1) }
  match cells[index + 1].print {
    none => :terminator(1)
    some('A'..='Z') => :capital
    else => :first_half
  }
}

// `side` is -1 for the cells before this one, and 1 for those after it.
fn sixes_beside(cells: [Cell], index: Size, side: Int) -> Int {
  if cells.get(index + side)?.dots != signs.capital { return 0 }
  if cells.get(index + 2 * side)?.dots != signs.capital { 1 } else { 2 }
}

fn numbers_of(dots: Dots) -> Text {
  raised = [1, 2, 3, 4, 5, 6].filter(dot => (signs.bits(dots) >> (dot - 1)) & 1 == 1)
  numbers = raised.map(dot => "{dot}").join("-")
  match raised.size {
    0 => "No dots"
    1 => "Dot {numbers}"
    else => "Dots {numbers}"
  }
}

fn Meaning.in_words(self, dots: Dots) -> Text {
  match self {
    :character(letter) if letter is 'a'..='z' => "letter {Char(letter)}"
    :character(letter) if letter is 'A'..='Z' => "capital {Char(letter)}"
    :character(digit) if digit is '0'..='9' => "digit {Char(digit)}"
    :character(mark) => name_of(mark, dots) else panic("every mark that has a sign has a name")
    :first_half => "first half of a sign"
    :numeric => "numeric indicator"
    :grade_one => "grade 1 indicator"
    :capital => "capital indicator"
    :capital_word(part) => "capital word indicator, {part} of 2"
    :capital_passage(part) => "capital passage indicator, {part} of 3"
    :terminator(part) => "capital terminator, {part} of 2"
  }
}

// Only its dots tell which way a quote faces.
table name_of(mark: u8, dots: Char) -> Str? {
  '"'  | '⠦' => "opening quote"
  '"'  | '⠴' => "closing quote"
  '"'  | _   => "quote that faces neither way"
  '\'' | '⠦' => "opening single quote"
  '\'' | '⠴' => "closing single quote"
  '\'' | _   => "apostrophe"
  ' '  | _   => "space"
  ','  | _   => "comma"
  ';'  | _   => "semicolon"
  ':'  | _   => "colon"
  '.'  | _   => "period"
  '!'  | _   => "exclamation mark"
  '?'  | _   => "question mark"
  '-'  | _   => "hyphen"
  '('  | _   => "opening parenthesis"
  ')'  | _   => "closing parenthesis"
  '+'  | _   => "plus sign"
  '='  | _   => "equals sign"
  '*'  | _   => "asterisk"
  '@'  | _   => "at sign"
  '&'  | _   => "ampersand"
  '$'  | _   => "dollar sign"
  '/'  | _   => "slash"
  '#'  | _   => "hash sign"
  '%'  | _   => "percent sign"
  _    | _   => none
}

// Whether the proofreader, reading the whole line from its start, takes this cell to mean that.
spec fn Meaning.is_true_of(self, cells: [Cell], index: Int) -> Bool {
  cell = cells.get(index) else return false
  after = context_at(cells, index + 1)
  match self {
    :character(character) => cell.print == character
    :first_half => is_unprinted(cells, index, 1)
      and cells.get(index + 1)?.print
        is some('"' | '\'' | '(' | ')' | '+' | '=' | '*' | '@' | '&' | '$' | '/' | '#' | '%')
    :numeric => is_unprinted(cells, index, 1) and after.is_in_number and after.promise == :number
    :grade_one => is_unprinted(cells, index, 1) and after.promise is :a_to_j | :question_mark
    :capital => marks_capitals(cells, index, 1, :lower)
    :capital_word(part) =>
      1 <= part <= 2 and marks_capitals(cells, index + 1 - part, 2, :upper_word)
    :capital_passage(part) =>
      1 <= part <= 3 and marks_capitals(cells, index + 1 - part, 3, :upper_passage)
    :terminator(part) => 1 <= part <= 2 and ends_capitals(cells, index + 1 - part)
  }
}

// A sign begins at `start`, and has at least `size` cells that print nothing.
spec fn is_unprinted(cells: [Cell], start: Int, size: Int) -> Bool {
  0 <= start <= cells.size - size
    and context_at(cells, start).prefix == ' '
    and every k in start..start + size { cells[k].print is none }
}

// These cells make a capital of the next letter, and leave the line in that `case`.
spec fn marks_capitals(cells: [Cell], start: Int, size: Int, case: proofreader.Case) -> Bool {
  is_unprinted(cells, start, size)
    and context_at(cells, start).case == :lower
    and context_at(cells, start + size).case == case
    and cells.get(start + size)?.print is some('A'..='Z')
}

spec fn ends_capitals(cells: [Cell], start: Int) -> Bool {
  is_unprinted(cells, start, 2)
    and context_at(cells, start).case != :lower
    and context_at(cells, start + 2).case == :lower
}

// What the proofreader remembers on reaching this cell.
spec fn context_at(cells: [Cell], index: Int) -> Context {
  proofreader.context_after(cells[..min(max(index, 0), cells.size)])
}

// An indicator for a word or a passage is only ever unfinished straight after a dot 6.
spec fn is_sound(context: Context) -> Bool {
  not context.has_found_mistake
    and (context.promise != :two_capitals
      or (context.prefix == '⠠' and context.case == :upper_word))
    and ((context.case, context.promise) is not (:upper_passage, :capital) or context.prefix == '⠠')
}

// In a line that's approved, each cell takes the proofreader from one sound context to the next.
proof fn reads_on(cells: [Cell], index: Int) {
  require proofreader.approves(cells)
  claim if 0 <= index < cells.size {
    is_sound(context_at(cells, index))
      and is_sound(context_at(cells, index + 1))
      and context_at(cells, index + 1) == context_at(cells, index).after(cells[index])
  }

  if 0 <= index < cells.size { is_sound_throughout(cells, index) }
}

proof fn is_sound_throughout(cells: [Cell], index: Int) {
  require 0 <= index <= cells.size and not proofreader.context_after(cells).has_found_mistake
  decreases cells.size
  claim is_sound(context_at(cells, index))

  if cells.size > 0 {
    is_sound_throughout(cells[..cells.size - 1], min(index, cells.size - 1))
  }
}
