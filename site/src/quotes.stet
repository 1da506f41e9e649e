// A typed quotation mark looks the same at both ends, and a braille one doesn't. These tell which
// way a mark faces from the print around it. `last` is the character before the mark, and `rest` is
// the text after it.

// An ellipsis, a decimal point or more quotes may come between an opening mark and its word.
pub fn seems_to_open(last: u8, rest: [u8]) -> Bool {
  next = rest.first_where(mark => mark is not '.' | '"' | '\'') else return false
  if last is ' ' | '(' { return next is not ' ' | ',' | ';' | ':' | '!' | '?' | ')' }
  not is_in_word(last) and (is_in_word(next) or next is '(' | '$' | '#' | '@')
}

// How many of the marks that follow this one seem to close a quote that doesn't open after it.
pub fn spare_closings(mark: u8, rest: [u8]) -> Size {
  var open: Size = 0, spare: Size = 0
  for at, character in rest {
    if character != mark { continue }
    if seems_to_open(rest[..at].last() else mark, rest[at + 1..]) {
      open += 1
    } else if open > 0 {
      open -= 1
    } else {
      spare += 1
    }
  }

  spare
}

pub fn is_in_word(character: u8) -> Bool { character is 'a'..='z' | 'A'..='Z' | '0'..='9' }
