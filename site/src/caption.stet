// Explains one cell of a line: its dots, and what they mean there.
import ./braille { Cell }
import ./signs { Dots }

// An indicator that has several cells numbers them from 1.
type Meaning =
  | character(u8)
  | first_half
  | numeric
  | grade_one
  | capital
  | capital_word(part: Int)
  | capital_passage(part: Int)
  | terminator(part: Int)

pub fn explain(cells: [Cell], index: Size) -> Text {
  dots = cells[index].dots
  "{numbers_of(dots)}: {meaning_at(cells, index).in_words(dots)}"
}

fn meaning_at(cells: [Cell], index: Size) -> Meaning {
  cell = cells[index]
  if cell.print is some(character) { return :character(character) }
  match cell.dots {
    '⠠' => meaning_of_dot_six(cells, index)
    '⠄' => :terminator(2)
    '⠼' => :numeric
    '⠰' => :grade_one
    else => :first_half
  }
}

// Dot 6 comes up to three times in a row. Its job depends on how many there are, and what's next.
fn meaning_of_dot_six(cells: [Cell], index: Size) -> Meaning {
  (before, after) = (sixes_beside(cells, index, -1), sixes_beside(cells, index, 1))
  if before + after == 1 { return :capital_word(before + 1) }
  if before + after == 2 { return :capital_passage(before + 1) }
  match cells[index + 1].print {
    none => :terminator(1)
    some('A'..='Z') => :capital
    else => :first_half
  }
}

// `side` is -1 for the cells before this one, and 1 for those after it.
fn sixes_beside(cells: [Cell], index: Size, side: Int) -> Int {
  if cells.get(index + side)?.dots != signs.capital { return 0 }
  if cells.get(index + 2 * side)?.dots != signs.capital { 1 } else { 2 }
}

fn numbers_of(dots: Dots) -> Text {
  raised = [1, 2, 3, 4, 5, 6].filter(dot => (signs.bits(dots) >> (dot - 1)) & 1 == 1)
  numbers = raised.map(dot => "{dot}").join("-")
  match raised.size {
    0 => "No dots"
    1 => "Dot {numbers}"
    else => "Dots {numbers}"
  }
}

fn Meaning.in_words(self, dots: Dots) -> Text {
  match self {
    :character(letter) if letter is 'a'..='z' => "letter {Char(letter)}"
    :character(letter) if letter is 'A'..='Z' => "capital {Char(letter)}"
    :character(digit) if digit is '0'..='9' => "digit {Char(digit)}"
    :character(mark) => name_of(mark, dots) else panic("every mark that has a sign has a name")
    :first_half => "first half of a sign"
    :numeric => "numeric indicator"
    :grade_one => "grade 1 indicator"
    :capital => "capital indicator"
    :capital_word(part) => "capital word indicator, {part} of 2"
    :capital_passage(part) => "capital passage indicator, {part} of 3"
    :terminator(part) => "capital terminator, {part} of 2"
  }
}

// Only its dots tell which way a quote faces.
table name_of(mark: u8, dots: Char) -> Str? {
  '"'  | '⠦' => "opening quote"
  '"'  | '⠴' => "closing quote"
  '"'  | _   => "quote that faces neither way"
  '\'' | '⠦' => "opening single quote"
  '\'' | '⠴' => "closing single quote"
  '\'' | _   => "apostrophe"
  ' '  | _   => "space"
  ','  | _   => "comma"
  ';'  | _   => "semicolon"
  ':'  | _   => "colon"
  '.'  | _   => "period"
  '!'  | _   => "exclamation mark"
  '?'  | _   => "question mark"
  '-'  | _   => "hyphen"
  '('  | _   => "opening parenthesis"
  ')'  | _   => "closing parenthesis"
  '+'  | _   => "plus sign"
  '='  | _   => "equals sign"
  '*'  | _   => "asterisk"
  '@'  | _   => "at sign"
  '&'  | _   => "ampersand"
  '$'  | _   => "dollar sign"
  '/'  | _   => "slash"
  '#'  | _   => "hash sign"
  '%'  | _   => "percent sign"
  _    | _   => none
}
