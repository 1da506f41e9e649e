// A proofreader, who sees only the dots and reads them from left to right. It's the standard that
// braille.stet is proved against, so it has its own chart and shares no code with the transcriber.
import ./braille { Cell }

pub type Case = lower | upper_word | upper_passage

// What the cells so far have promised about the next character.
pub type Promise =
  | nothing
  | capital
  | two_capitals
  | small_letter
  | number
  | digit
  | no_digit
  | a_to_j
  | question_mark
  | word_end

// `next` is none at the end of the line.
pub fn keeps(promise: Promise, next: u8?) -> Bool {
  character = next else return promise is :nothing | :no_digit | :word_end
  match promise {
    :nothing => true
    :capital | :two_capitals => character is 'A'..='Z'
    :small_letter => character is 'a'..='z'
    :number => character is '0'..='9' | '.'
    :digit => character is '0'..='9'
    :no_digit => character is not '0'..='9'
    :a_to_j => character is 'a'..='j' | 'A'..='J'
    :question_mark => character == '?'
    :word_end => character is not 'a'..='z' | 'A'..='Z' | '0'..='9'
  }
}

// What the proofreader has to remember. `prefix` is the last cell if that was an indicator or a
// prefix, and otherwise a space. `last` is the last character.
pub data Context {
  prefix: Char = ' ',
  last: u8 = ' ',
  case: Case = :lower,
  promise: Promise = :nothing,
  open_quotes: Int = 0,
  two_cell_quotes: Int = 0,
  open_singles: Int = 0,
  is_in_number: Bool = false,
  is_at_word_start: Bool = true,
  has_found_mistake: Bool = false,
}

// Whether each cell, read in its place, means just the print that it's labeled with, and each
// indicator has a job to do there.
pub spec fn approves(cells: [Cell]) -> Bool { context_after(cells).can_end() }

pub spec fn context_after(cells: [Cell]) -> Context {
  claim result.open_quotes <= cells.size and result.two_cell_quotes <= cells.size
  claim result.open_singles <= cells.size

  last = cells.last() else return Context {}
  context_after(cells[..cells.size - 1]).after(last)
}

fn Context.can_end(self) -> Bool {
  not @has_found_mistake and @prefix == ' ' and keeps(@promise, none) and @case != :upper_passage
}

pub fn Context.after(self, cell: Cell) -> Context {
  meaning = @meaning_of(cell.dots)
  if meaning != cell.print { return @with_mistake() }
  character = meaning else return @after_indicator(cell.dots)
  if not keeps(@promise, character) { return @with_mistake() }
  if character == '.' and @promise == :number and not @is_before_term() { return @with_mistake() }
  next = Context {
    last: character,
    case: if @case == :upper_word and character is not 'A'..='Z' { :lower } else { @case },
    promise: @promise_after(character),
    open_quotes: @open_quotes,
    two_cell_quotes: @two_cell_quotes,
    open_singles: @open_singles,
    is_in_number: @is_in_number and character is '0'..='9' | '.' | ',',
    is_at_word_start: character is ' ' | '-' | '(' or (@is_at_word_start and character == '\''),
    has_found_mistake: @has_found_mistake,
  }

  match character {
    '"' => next.after_quote(cell.dots, self)
    '\'' => next.after_single(cell.dots, self)
    else => next
  }
}

// A closing quote matches the last one that's open, and never begins a word. The two-cell quotes
// are for where one cell couldn't open, and for any inside those. The quote that has no direction
// is only for where neither of the one-cell ones could stand.
fn Context.after_quote(self, dots: Char, before: Context) -> Context {
  has_two_cells = before.prefix == '⠘'
  (is_inner, was_at_word_start) = (@two_cell_quotes > 0, before.is_at_word_start)
  match dots {
    '⠦' if has_two_cells == (is_inner or not was_at_word_start) => Context {
      ..self,
      open_quotes: @open_quotes.saturating_add(1),
      two_cell_quotes: if has_two_cells { @two_cell_quotes.saturating_add(1) } else { 0 },
      is_at_word_start: true,
    }
    '⠴' if @open_quotes > 0 and has_two_cells == is_inner => Context {
      ..self,
      open_quotes: @open_quotes - 1,
      two_cell_quotes: if has_two_cells { @two_cell_quotes - 1 } else { 0 },
      promise: if was_at_word_start { :word_end } else { :nothing },
    }
    '⠶' if @open_quotes == 0 and not was_at_word_start => self
    else => @with_mistake()
  }
}

// A single quote never opens after a letter or a digit, or closes before one.
fn Context.after_single(self, dots: Char, before: Context) -> Context {
  match dots {
    '⠄' => self
    '⠦' if before.last is not 'a'..='z' | 'A'..='Z' | '0'..='9' => Context {
      ..self,
      open_singles: @open_singles.saturating_add(1),
      is_at_word_start: true,
    }
    '⠴' if @open_singles > 0 => Context {
      ..self,
      open_singles: @open_singles - 1,
      promise: :word_end,
      is_at_word_start: false,
    }
    else => @with_mistake()
  }
}

// No word or sentence can end here, so a point that has a digit after it is a decimal point.
fn Context.is_before_term(self) -> Bool {
  @is_at_word_start or @last is '$' | '#' | '@' | '&' | '+' | '=' | '*' | '/' | ',' | ';' | ':'
}

// A decimal point comes between the numeric indicator and a digit, and a word of capitals needs a
// second letter.
fn Context.promise_after(self, character: u8) -> Promise {
  if @promise == :number and character == '.' { return :digit }
  if character == '.' and not @is_in_number and @is_before_term() { return :no_digit }
  if @promise == :two_capitals { return :capital }
  :nothing
}

fn Context.after_indicator(self, dots: Char) -> Context {
  prefixed = Context { ..self, prefix: dots, is_in_number: false }
  terminated = Context { ..self, prefix: ' ', case: :lower }
  match (@prefix, dots) {
    (' ', '⠼') if not @is_in_number => Context { ..self, is_in_number: true }.promising(:number)
    (' ', '⠰') if @is_in_number => prefixed.promising(:a_to_j)
    (' ', '⠰') if @is_at_word_start => prefixed.promising(:question_mark)
    (' ', '⠠' | '⠐' | '⠈' | '⠸' | '⠨' | '⠘') => prefixed
    ('⠠', '⠠') if @case == :lower => Context { ..self, case: :upper_word }.promising(:two_capitals)
    ('⠠', '⠠') if @promise == :two_capitals => Context {
      ..self,
      case: :upper_passage,
      promise: :capital,
    }
    ('⠠', '⠄') if @case == :upper_word => terminated.promising(:small_letter)
    ('⠠', '⠄') if @case == :upper_passage and not @is_before_first_capital() => terminated
    else => @with_mistake()
  }
}

// The indicator for a word or a passage has been read, and none of its letters.
fn Context.is_before_first_capital(self) -> Bool {
  (@case, @promise) is (:upper_word, :two_capitals) | (:upper_passage, :capital)
}

// One promise has to be kept before another is made, unless keeping the new one keeps both.
fn Context.promising(self, promise: Promise) -> Context {
  is_free = (@promise, promise) is (:nothing, _) | (:no_digit, :two_capitals)
  if is_free { Context { ..self, promise } } else { @with_mistake() }
}

fn Context.with_mistake(self) -> Context { Context { ..self, has_found_mistake: true } }

fn Context.meaning_of(self, dots: Char) -> u8? {
  if @is_in_number and digit(dots) is some(found) { return found }
  if @prefix == ' ' and @is_at_word_start and dots == '⠦' { return '"' }
  if letter(dots) is some((small, large)) {
    if @prefix is ' ' | '⠰' {
      return if @case == :lower { small } else { large }
    }

    if @prefix == '⠠' and (@case == :lower or @is_before_first_capital()) { return large }
  }

  symbol(@prefix, dots)
}

table letter(dots: Char) -> (u8, u8)? {
  '⠁'  => ('a', 'A')
  '⠃'  => ('b', 'B')
  '⠉'  => ('c', 'C')
  '⠙'  => ('d', 'D')
  '⠑'  => ('e', 'E')
  '⠋'  => ('f', 'F')
  '⠛'  => ('g', 'G')
  '⠓'  => ('h', 'H')
  '⠊'  => ('i', 'I')
  '⠚'  => ('j', 'J')
  '⠅'  => ('k', 'K')
  '⠇'  => ('l', 'L')
  '⠍'  => ('m', 'M')
  '⠝'  => ('n', 'N')
  '⠕'  => ('o', 'O')
  '⠏'  => ('p', 'P')
  '⠟'  => ('q', 'Q')
  '⠗'  => ('r', 'R')
  '⠎'  => ('s', 'S')
  '⠞'  => ('t', 'T')
  '⠥'  => ('u', 'U')
  '⠧'  => ('v', 'V')
  '⠺'  => ('w', 'W')
  '⠭'  => ('x', 'X')
  '⠽'  => ('y', 'Y')
  '⠵'  => ('z', 'Z')
  else => none
}

table digit(dots: Char) -> u8? {
  '⠁'  => '1'
  '⠃'  => '2'
  '⠉'  => '3'
  '⠙'  => '4'
  '⠑'  => '5'
  '⠋'  => '6'
  '⠛'  => '7'
  '⠓'  => '8'
  '⠊'  => '9'
  '⠚'  => '0'
  else => none
}

table symbol(prefix: Char, dots: Char) -> u8? {
  ' ' | '\u{2800}' => ' '
  ' ' | '⠂'        => ','
  ' ' | '⠆'        => ';'
  ' ' | '⠒'        => ':'
  ' ' | '⠲'        => '.'
  ' ' | '⠖'        => '!'
  ' ' | '⠦'        => '?'
  '⠰' | '⠦'        => '?'
  ' ' | '⠄'        => '\''
  ' ' | '⠤'        => '-'
  ' ' | '⠴'        => '"'
  '⠘' | '⠦'        => '"'
  '⠘' | '⠴'        => '"'
  '⠠' | '⠦'        => '\''
  '⠠' | '⠴'        => '\''
  '⠠' | '⠶'        => '"'
  '⠐' | '⠣'        => '('
  '⠐' | '⠜'        => ')'
  '⠐' | '⠖'        => '+'
  '⠐' | '⠶'        => '='
  '⠐' | '⠔'        => '*'
  '⠈' | '⠁'        => '@'
  '⠈' | '⠯'        => '&'
  '⠈' | '⠎'        => '$'
  '⠸' | '⠌'        => '/'
  '⠸' | '⠹'        => '#'
  '⠨' | '⠴'        => '%'
  _   | _          => none
}
