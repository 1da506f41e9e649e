// Makes a line of braille from what someone has typed.
import unicode
import ./braille
import ./reader { Reader }

const most_characters = 200

pub type Refusal = empty | too_long | no_sign(Text)

pub fn Refusal.explanation(self) -> Text {
  match self {
    :empty => "Type something for her to read."
    :too_long => "Keep it to {most_characters} characters."
    :no_sign(character) =>
      "This book has no sign for “{character}”. Try plain letters, digits and punctuation."
  }
}

pub fn emboss(typed: Str) -> Reader {
  var text = ""
  for character in unicode.words(typed).join(" ").chars { text.add(plain(character)) }
  if text.is_empty() { fail Refusal.empty }
  for character in unicode.graphemes(text) {
    if not character.bytes.all(braille.has_sign) { fail Refusal.no_sign(character) }
  }

  if text.size > most_characters { fail Refusal.too_long }
  Reader.of(text) else panic("every character has a sign")
}

// Phones swap these marks in as people type.
fn plain(character: Char) -> Text {
  match character {
    '\u{2018}' | '\u{2019}' => "'"
    '\u{201c}' | '\u{201d}' => "\""
    '\u{2013}' => "-"
    '\u{2014}' => "--"
    '\u{2026}' => "..."
    else => "{character}"
  }
}

expect emboss("  It’s\t“late”… ").text == `It's "late"...`
expect emboss(" \n ") fails Refusal.empty
expect emboss("café") fails Refusal.no_sign("é")
expect emboss("a".repeat(200)).text.size == 200
expect emboss("a".repeat(201)) fails Refusal.too_long
