// The signs of Unified English Braille, for each character that can be put in her book.

// One cell's dots, as Unicode draws them.
pub type Dots = Char where '\u{2800}' <= it <= '⠿'

pub const blank: Dots = '\u{2800}'

// Indicators stand for no character, and change how the cells after them are read.
pub const capital: Dots = '⠠'
pub const numeric: Dots = '⠼'
pub const grade_one: Dots = '⠰'

// These prefixes make the one-cell signs that open and close a quote into two-cell ones.
pub const double_quote: Dots = '⠘'
pub const single_quote: Dots = '⠠'

// Bit 0 is dot 1, and so on. Dots 1 to 3 run down the left of a cell, and 4 to 6 down the right.
pub fn bits(dots: Dots) -> u32 { u32(dots) - u32(blank) }

// A symbol such as "@" takes two cells, and the first is its prefix.
pub table prefix_of(character: u8) -> Dots? {
  '(' or ')' or '+' or '=' or '*' => '⠐'
  '@' or '&' or '$'               => '⠈'
  '/' or '#'                      => '⠸'
  '%'                             => '⠨'
  '"'                             => '⠠'
  else                            => none
}

// The last cell of a character's sign. The digits borrow those of the first ten letters.
pub table root_of(character: u8) -> Dots? {
  'a' or 'A' or '1' => '⠁'
  'b' or 'B' or '2' => '⠃'
  'c' or 'C' or '3' => '⠉'
  'd' or 'D' or '4' => '⠙'
  'e' or 'E' or '5' => '⠑'
  'f' or 'F' or '6' => '⠋'
  'g' or 'G' or '7' => '⠛'
  'h' or 'H' or '8' => '⠓'
  'i' or 'I' or '9' => '⠊'
  'j' or 'J' or '0' => '⠚'
  'k' or 'K'        => '⠅'
  'l' or 'L'        => '⠇'
  'm' or 'M'        => '⠍'
  'n' or 'N'        => '⠝'
  'o' or 'O'        => '⠕'
  'p' or 'P'        => '⠏'
  'q' or 'Q'        => '⠟'
  'r' or 'R'        => '⠗'
  's' or 'S'        => '⠎'
  't' or 'T'        => '⠞'
  'u' or 'U'        => '⠥'
  'v' or 'V'        => '⠧'
  'w' or 'W'        => '⠺'
  'x' or 'X'        => '⠭'
  'y' or 'Y'        => '⠽'
  'z' or 'Z'        => '⠵'
  ' '               => '\u{2800}'
  ','               => '⠂'
  ';'               => '⠆'
  ':'               => '⠒'
  '.'               => '⠲'
  '!'               => '⠖'
  '?'               => '⠦'
  '\''              => '⠄'
  '-'               => '⠤'
  '"'               => '⠶'
  '('               => '⠣'
  ')'               => '⠜'
  '+'               => '⠖'
  '='               => '⠶'
  '*'               => '⠔'
  '@'               => '⠁'
  '&'               => '⠯'
  '$'               => '⠎'
  '/'               => '⠌'
  '#'               => '⠹'
  '%'               => '⠴'
  else              => none
}
