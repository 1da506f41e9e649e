// A typed quotation mark looks the same at both ends, and a braille one doesn't. These tell which
// way a mark faces from the print around it. `last` is the character before the mark, and `rest` is
// the text after it.

pub type Role = opening | closing | apostrophe

// What's left of some common words, after an apostrophe that stands for their beginnings.
const elided: List<Text> = [
  "bout", "cause", "cos", "d", "em", "ll", "m", "n", "re", "round", "s", "til", "till", "tis",
  "twas", "ve",
]

// A place in a text, with how many double and single quotes are open there. Only `pass_over` moves
// it on, both for the writer and for whatever looks ahead of it.
pub type Nesting {
  pub readonly last: u8 = ' ',
  pub readonly is_at_word_start: Bool = true,
  pub readonly doubles: Size = 0,
  pub readonly singles: Size = 0,
}

// The start of a text.
pub fn Nesting.new() -> Nesting { Nesting {} }

// Goes on by one character. A mark that opens or closes a quote has to be given its `role`.
pub fn Nesting.pass_over(edit self, character: u8, role: Role? = none) {
  proved require role != :closing or (if character == '"' { @doubles } else { @singles }) > 0
  proved require role != :opening or max(@doubles, @singles) < Size.largest()

  match role {
    some(:opening) => {
      if character == '"' { @doubles += 1 } else { @singles += 1 }
      @is_at_word_start = true
    }
    some(:closing) => {
      if character == '"' { @doubles -= 1 } else { @singles -= 1 }
      @is_at_word_start = false
    }
    else => if character != '\'' { @is_at_word_start = character is ' ' | '-' | '(' }
  }

  @last = character
}

// Returns none for a double mark that faces neither way, as in 5", and for any other character.
pub fn Nesting.role_of(self, character: u8, rest: [u8]) -> Role? {
  match character {
    '\'' => @role_of_single(rest)
    '"' if @opens_double(rest) => :opening
    '"' if @doubles > 0 => :closing
    else => none
  }
}

// Partway through a word, a mark only opens a quote if there's one to spare for closing it.
fn Nesting.opens_double(self, rest: [u8]) -> Bool {
  seems_to = likely_role('"', @last, rest) == :opening
  if @is_at_word_start { return @doubles == 0 or seems_to }
  seems_to and spare_closings('"', rest) > @doubles
}

// Single marks are quotes only if they pair up in just one way. In any doubt they're apostrophes,
// whose sign also serves for a single quote that has no direction.
fn Nesting.role_of_single(self, rest: [u8]) -> Role {
  match likely_role('\'', @last, rest) {
    :opening if spare_closings('\'', rest) - 1 == @singles => :opening
    :closing if @singles > 0 => :closing
    else => :apostrophe
  }
}

// No more quotes are open than a text can have characters, so looking ahead can't overflow.
pub spec fn Nesting.has_room(self) -> Bool { max(@doubles, @singles) <= Size.max_items() }

// Whether `rest[at]` will close a quote. It might instead be an apostrophe or stand for inches, as
// the marks on the way to it decide.
pub fn Nesting.closes_at(self, rest: [u8], at: Size) -> Bool {
  proved require at < rest.size and @has_room()

  if rest[at] is not '"' | '\'' { return false }
  var ahead = copy self
  for k in 0..at {
    ahead.pass_over(rest[k], role: ahead.role_of(rest[k], rest[k + 1..]))
  }

  ahead.role_of(rest[at], rest[at + 1..]) == :closing
}

// What the mark would be taken for, by someone who looked only at its neighbors.
pub fn likely_role(mark: u8, last: u8, rest: [u8]) -> Role {
  if last is ' ' | '(' and encloses_punctuation(mark, rest) { return :opening }
  if seems_to_open(last, rest) {
    return if mark == '\'' and is_elided(rest) { :apostrophe } else { :opening }
  }

  can_end_quote = last != ' ' and not is_in_word(rest.first() else ' ')
  if mark == '"' or can_end_quote { :closing } else { :apostrophe }
}

// How many of the marks that follow this one seem to close a quote that doesn't open after it.
fn spare_closings(mark: u8, rest: [u8]) -> Size {
  var open: Size = 0, spare: Size = 0
  for at, character in rest {
    if character != mark { continue }
    match likely_role(mark, rest[..at].last() else mark, rest[at + 1..]) {
      :opening => open += 1
      :closing if open > 0 => open -= 1
      :closing => spare += 1
      :apostrophe => {}
    }
  }

  spare
}

pub fn is_in_word(character: u8) -> Bool { character is 'a'..='z' | 'A'..='Z' | '0'..='9' }

// An ellipsis, a decimal point or more quotes may come between an opening mark and its word.
fn seems_to_open(last: u8, rest: [u8]) -> Bool {
  next = rest.first_where(mark => mark is not '.' | '"' | '\'') else return false
  if last is ' ' | '(' { return next is not ' ' | ',' | ';' | ':' | '!' | '?' | ')' }
  not is_in_word(last) and (is_in_word(next) or next is '(' | '$' | '#' | '@')
}

// As in '?' or "...".
fn encloses_punctuation(mark: u8, rest: [u8]) -> Bool {
  size = rest.find_where(next => next is not '.' | ',' | ';' | ':' | '!' | '?') else return false
  size > 0 and rest[size] == mark
}

// As in 'tis or the '90s. With a mark on each side, a word is taken as quoted, except for 'n'.
fn is_elided(rest: [u8]) -> Bool {
  size = rest.find_where(character => not is_in_word(character)) else rest.size
  word = rest[..size].lower_ascii()
  if rest.get(size) == '\'' { return word == "n" }
  word is ['0'..='9', '0'..='9'] | ['0'..='9', '0', 's'] or elided.any(known => known.bytes == word)
}
