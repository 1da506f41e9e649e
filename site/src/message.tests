test "marks and spaces are made plain" {
  expect emboss("  It’s\t“late”… ").text == `It's "late"...`
  expect emboss("‘a’–b—c").text == "'a'-b--c"
  expect emboss("\u{feff}a\u{a0}b \u{2003}\r\nc\u{3000}").text == "a b c"
}

test "a message with no words is refused" {
  expect emboss(each("", " \n ", "\u{a0}")) fails Refusal.empty
}

test "a refusal names the first character that has no sign, whole" {
  expect emboss("café") fails Refusal.no_sign("é")
  expect emboss("cafe\u{301} €") fails Refusal.no_sign("e\u{301}")
  expect emboss("go 🇮🇪") fails Refusal.no_sign("🇮🇪")
}

fn reason_for(typed: Str) -> Text {
  _ = emboss(typed) catch refusal { return refusal.explanation() }
  "accepted"
}

test "a character that can't be seen is named by its code" {
  expect reason_for("a\u{200b}b")
    == "This book has no sign for a hidden character, U+200B. Try typing the message afresh."
  expect reason_for("❤\u{fe0f}").contains("“❤\u{fe0f}”")
}

// Anything that's left out here takes no ink, as the browser shows it.
fn as_seen(text: Str) -> Text {
  text.chars.list()
    .filter(mark => unicode.is_printable(mark) and not unicode.is_default_ignorable(mark))
    .map(mark => "{mark}")
    .join("")
    .replace("\u{2800}", "")
}

test "whichever character is refused, all of the reason can be seen, and it names that one" {
  for code in 0..0x3200 { check_reason(u32(code)) }
  for code in 0xfe00..0x10000 { check_reason(u32(code)) }
  for code in 0xe0000..0xe0200 { check_reason(u32(code)) }
}

fn check_reason(code: u32) {
  character = Char.of(code) else panic("these ranges have no surrogates")
  reason = reason_for("a{character}b")
  if reason == "accepted" { return }
  expect as_seen(reason) == reason
  expect reason.contains("{character}") or reason.contains("U+{code.hex(4).upper_ascii()}")
}

test "a message can have 200 characters, once it has been made plain" {
  expect emboss("a".repeat(200)).text.size == 200
  expect emboss("a".repeat(201)) fails Refusal.too_long
  expect emboss(" " + "a".repeat(200) + " ").text.size == 200
  expect emboss("a".repeat(198) + "…") fails Refusal.too_long
}
