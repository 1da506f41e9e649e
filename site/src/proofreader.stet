// A proofreader, who sees only the dots and reads them from left to right. It's the standard that
// braille.stet is proved against, so it has its own chart and shares no code with the transcriber.
import ./braille { Cell }

pub type Case = lower | upper_word | upper_passage

// What the proofreader has to remember. `prefix` is the last cell if that was an indicator or a
// prefix, and otherwise a space.
pub data Context {
  prefix: Char = ' ',
  case: Case = :lower,
  is_in_number: Bool = false,
  is_at_word_start: Bool = true,
  has_found_mistake: Bool = false,
}

// Whether each cell, read in its place, means just the print that it's labeled with.
pub spec fn approves(cells: [Cell]) -> Bool { not context_after(cells).has_found_mistake }

pub spec fn context_after(cells: [Cell]) -> Context {
  last = cells.last() else return Context {}
  context_after(cells[..cells.size - 1]).after(last)
}

pub spec fn Context.after(self, cell: Cell) -> Context {
  meaning = @meaning_of(cell.dots)
  has_found_mistake = @has_found_mistake or meaning != cell.print
  character = meaning else return Context { ..self, has_found_mistake }.after_indicator(cell.dots)
  Context {
    case: if @case == :upper_word and character is not 'A'..='Z' { :lower } else { @case },
    is_in_number: @is_in_number and character is '0'..='9' | '.' | ',',
    is_at_word_start: character is ' ' | '-' | '(' or (character == '"' and cell.dots == '⠦'),
    has_found_mistake,
  }
}

spec fn Context.after_indicator(self, dots: Char) -> Context {
  match (@prefix, dots) {
    (' ', '⠼') => Context { ..self, is_in_number: true }
    (' ', '⠠' | '⠰' | '⠐' | '⠈' | '⠸' | '⠨') => Context {
      ..self,
      prefix: dots,
      is_in_number: false,
    }
    ('⠠', '⠠') if @case == :lower => Context { ..self, case: :upper_word }
    ('⠠', '⠠') if @case == :upper_word => Context { ..self, case: :upper_passage }
    ('⠠', '⠄') => Context { ..self, prefix: ' ', case: :lower }
    else => Context { ..self, has_found_mistake: true }
  }
}

spec fn Context.meaning_of(self, dots: Char) -> u8? {
  if @is_in_number and digit(dots) is some(found) { return found }
  if @prefix == ' ' and @is_at_word_start and dots == '⠦' { return '"' }
  if @prefix is ' ' | '⠰' | '⠠' and letter(dots) is some((small, large)) {
    return if @prefix == '⠠' or @case != :lower { large } else { small }
  }

  symbol(@prefix, dots)
}

table letter(dots: Char) -> (u8, u8)? {
  '⠁'  => ('a', 'A')
  '⠃'  => ('b', 'B')
  '⠉'  => ('c', 'C')
  '⠙'  => ('d', 'D')
  '⠑'  => ('e', 'E')
  '⠋'  => ('f', 'F')
  '⠛'  => ('g', 'G')
  '⠓'  => ('h', 'H')
  '⠊'  => ('i', 'I')
  '⠚'  => ('j', 'J')
  '⠅'  => ('k', 'K')
  '⠇'  => ('l', 'L')
  '⠍'  => ('m', 'M')
  '⠝'  => ('n', 'N')
  '⠕'  => ('o', 'O')
  '⠏'  => ('p', 'P')
  '⠟'  => ('q', 'Q')
  '⠗'  => ('r', 'R')
  '⠎'  => ('s', 'S')
  '⠞'  => ('t', 'T')
  '⠥'  => ('u', 'U')
  '⠧'  => ('v', 'V')
  '⠺'  => ('w', 'W')
  '⠭'  => ('x', 'X')
  '⠽'  => ('y', 'Y')
  '⠵'  => ('z', 'Z')
  else => none
}

table digit(dots: Char) -> u8? {
  '⠁'  => '1'
  '⠃'  => '2'
  '⠉'  => '3'
  '⠙'  => '4'
  '⠑'  => '5'
  '⠋'  => '6'
  '⠛'  => '7'
  '⠓'  => '8'
  '⠊'  => '9'
  '⠚'  => '0'
  else => none
}

table symbol(prefix: Char, dots: Char) -> u8? {
  ' ' | '\u{2800}' => ' '
  ' ' | '⠂'        => ','
  ' ' | '⠆'        => ';'
  ' ' | '⠒'        => ':'
  ' ' | '⠲'        => '.'
  ' ' | '⠖'        => '!'
  ' ' | '⠦'        => '?'
  '⠰' | '⠦'        => '?'
  ' ' | '⠄'        => '\''
  ' ' | '⠤'        => '-'
  ' ' | '⠴'        => '"'
  '⠠' | '⠶'        => '"'
  '⠐' | '⠣'        => '('
  '⠐' | '⠜'        => ')'
  '⠐' | '⠖'        => '+'
  '⠐' | '⠶'        => '='
  '⠐' | '⠔'        => '*'
  '⠈' | '⠁'        => '@'
  '⠈' | '⠯'        => '&'
  '⠈' | '⠎'        => '$'
  '⠸' | '⠌'        => '/'
  '⠸' | '⠹'        => '#'
  '⠨' | '⠴'        => '%'
  _   | _          => none
}
