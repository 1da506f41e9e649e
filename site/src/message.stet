// Makes a line of braille from what someone has typed.
import unicode
import ./braille
import ./reader { Reader }
import ./signs

const most_characters = 200

// A line that she hasn't begun, and that has something on it.
pub type Message = Reader where it.crossed == 0 and it.finger == 0 and not it.cells.is_empty()

pub type Refusal = empty | too_long | no_sign(Text)

pub fn Refusal.explanation(self) -> Text {
  match self {
    :empty => "Type something for her to read."
    :too_long => "Keep it to {most_characters} characters."
    :no_sign(character) if hidden_code(character) is some(code) =>
      "This book has no sign for a hidden character, U+{code}. Try typing the message afresh."
    :no_sign(character) =>
      "This book has no sign for “{character}”. Try plain letters, digits and punctuation."
  }
}

// Pasted text can have characters that don't show, alone or joined to a letter that has a sign.
fn hidden_code(character: Str) -> Text? {
  odd = try character.chars.first_where(part => part is not ' '..='~')
  shows = unicode.is_printable(odd) and not unicode.is_default_ignorable(odd) and odd != signs.blank
  if shows { none } else { u32(odd).hex(4).upper_ascii() }
}

pub fn emboss(typed: Str) -> Message {
  spec line = as_printed(typed)
  spec has_signs = line.all(braille.has_sign)

  // The line is what was typed, and it's refused only for the reason that's given.
  claim if succeeds { result.text == line }
  claim succeeds == (has_signs and 1 <= line.size <= 200)
  claim (fails Refusal.empty) == (line.size == 0)
  claim (fails Refusal.too_long) == (has_signs and line.size > 200)
  claim never panics except [first_without_sign]

  text = made_plain(typed).words().list().join(" ")
  if text.is_empty() { fail Refusal.empty }
  if not text.bytes.all(braille.has_sign) { fail Refusal.no_sign(first_without_sign(text)) }
  if text.size > most_characters { fail Refusal.too_long }
  Reader.of(text) else panic("every character has a sign")
}

// The words that were typed, in plain marks, with one space between each and the next.
spec fn as_printed(typed: Str) -> [u8] {
  utf8_chars(typed).flat_map(spelling).word_list().join(" ")
}

spec fn spelling(code: Int) -> [u8] {
  character = Char.of(u32.of(code) else 0) else ' '
  match character {
    '‘' | '’' => "'"
    '“' | '”' => `"`
    '–' => "-"
    '—' => "--"
    '…' => "..."
    else => if character.is_space() or character == '\u{feff}' { " " } else { "{character}" }
  }
}

fn made_plain(typed: Str) -> Text {
  claim result == utf8_chars(typed).flat_map(spelling)

  var text = ""
  for character in typed.chars { text.add(plain(character)) }
  text
}

// Phones swap these marks in as people type, and pasted text can have odd spaces.
fn plain(character: Char) -> Text {
  if character.is_space() { return " " }
  match character {
    '\u{2018}' | '\u{2019}' => "'"
    '\u{201c}' | '\u{201d}' => "\""
    '\u{2013}' => "-"
    '\u{2014}' => "--"
    '\u{2026}' => "..."
    '\u{feff}' => " "
    else => "{character}"
  }
}

// It's given whole, with any accents, as the person who typed it sees it.
fn first_without_sign(text: Str) -> Text {
  unicode.graphemes(text).first_where(character => not character.bytes.all(braille.has_sign))
    else panic("some character has no sign")
}

// Making a message plain costs it none of its letters or digits, and adds none.
pub proof fn keeps_letters_and_digits(typed: Str) {
  claim letters_in(as_printed(typed)) == letters_in(typed)

  spelling_keeps_letters(typed)
  spacing_keeps_letters(utf8_chars(typed).flat_map(spelling))
}

spec fn letters_in(text: [u8]) -> [u8] {
  text.filter(byte => byte is 'a'..='z' | 'A'..='Z' | '0'..='9')
}

proof fn spelling_keeps_letters(text: [u8]) {
  require is_utf8(text)
  decreases text.size
  claim letters_in(utf8_chars(text).flat_map(spelling)) == letters_in(text)

  if text.size > 0 {
    width = utf8_width(text[0])
    prove letters_in(spelling(utf8_point(text, 0))) == letters_in(text[..width])
    spelling_keeps_letters(text[width..])
  }
}

proof fn spacing_keeps_letters(text: [u8]) {
  decreases text.size
  claim text.word_list().flat_map(letters_in) == letters_in(text)

  start = text.word_start(0)
  if start < text.size { spacing_keeps_letters(text[text.word_end(start + 1)..]) }
}
