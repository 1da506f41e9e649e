fn captions_of(text: Str) -> List<Text> {
  cells = braille.transcribe(text) else panic("the test's text has signs")
  List.filled_by(cells.size, index => explain(cells, index))
}

// The captions, without their dots.
fn meanings_of(text: Str) -> List<Text> {
  captions_of(text).map(caption => "{caption.cut_text(": ").1 else ""}")
}

test "the same dots are a capital, a digit or a letter, as the line has them" {
  expect captions_of("Bus 42a") == [
    "Dot 6: capital indicator", "Dots 1-2: capital B", "Dots 1-3-6: letter u",
    "Dots 2-3-4: letter s", "No dots: space", "Dots 3-4-5-6: numeric indicator",
    "Dots 1-4-5: digit 4", "Dots 1-2: digit 2", "Dots 5-6: grade 1 indicator", "Dot 1: letter a",
  ]
}

test "each cell of an indicator gives its part, and a mark is only named by its last" {
  expect captions_of("OKs $5") == [
    "Dot 6: capital word indicator, 1 of 2", "Dot 6: capital word indicator, 2 of 2",
    "Dots 1-3-5: capital O", "Dots 1-3: capital K", "Dot 6: capital terminator, 1 of 2",
    "Dot 3: capital terminator, 2 of 2", "Dots 2-3-4: letter s", "No dots: space",
    "Dot 4: first half of a sign", "Dots 2-3-4: dollar sign", "Dots 3-4-5-6: numeric indicator",
    "Dots 1-5: digit 5",
  ]
}

test "a passage in quotes has dots 2-3-6 as a quote, and as a question mark" {
  expect captions_of(`"AM I IN?"`) == [
    "Dots 2-3-6: opening quote",
    "Dot 6: capital passage indicator, 1 of 3",
    "Dot 6: capital passage indicator, 2 of 3",
    "Dot 6: capital passage indicator, 3 of 3",
    "Dot 1: capital A",
    "Dots 1-3-4: capital M",
    "No dots: space",
    "Dots 2-4: capital I",
    "No dots: space",
    "Dots 2-4: capital I",
    "Dots 1-3-4-5: capital N",
    "Dots 2-3-6: question mark",
    "Dot 6: capital terminator, 1 of 2",
    "Dot 3: capital terminator, 2 of 2",
    "Dots 3-5-6: closing quote",
  ]
}

test "a mark goes by its plain name" {
  expect captions_of(",") == ["Dot 2: comma"]
  expect meanings_of(";:.!?'-")
    == ["semicolon", "colon", "period", "exclamation mark", "question mark", "apostrophe", "hyphen"]
  expect meanings_of("?") == ["grade 1 indicator", "question mark"]
  expect meanings_of(".5") == ["numeric indicator", "period", "digit 5"]
  names = [
    "opening parenthesis", "closing parenthesis", "plus sign", "equals sign", "asterisk", "at sign",
    "ampersand", "dollar sign", "slash", "hash sign", "percent sign",
  ]

  for k, mark in "()+=*@&$/#%".chars.list() {
    expect meanings_of("{mark}") == ["first half of a sign", names[k]]
  }
}

test "a quote says which way it was embossed to face, even where that was a bad guess" {
  half = "first half of a sign"
  expect meanings_of("'A'") == [
    half,
    "opening single quote",
    "capital indicator",
    "capital A",
    half,
    "closing single quote",
  ]
  expect meanings_of(`:"b"`) == ["colon", half, "opening quote", "letter b", half, "closing quote"]
  expect meanings_of(`"a 5" nail"`).filter(meaning => meaning.contains("quote"))
    == ["opening quote", "closing quote", "quote that faces neither way"]
}

table Piece | text: Str {
  small     | "a"
  capital   | "B"
  passage   | "C D E"
  digit     | "1"
  space     | " "
  single    | "'"
  double    | `"`
  question  | "?"
  point     | "."
  dollar    | "$"
}

// What a visitor who has seen one caption would expect the next to mention.
table announced_by(meaning: Str) -> Str {
  "capital word indicator, 1 of 2"    => "word indicator, 2 of 2"
  "capital passage indicator, 1 of 3" => "2 of 3"
  "capital passage indicator, 2 of 3" => "3 of 3"
  "capital terminator, 1 of 2"        => "terminator, 2 of 2"
  "capital indicator"                 => "B|C|D|E"
  "capital word indicator, 2 of 2"    => "B|C|D|E"
  "capital passage indicator, 3 of 3" => "B|C|D|E"
  "numeric indicator"                 => "digit|period"
  "grade 1 indicator"                 => "letter a|B|C|question mark"
  "first half of a sign"              => "quote|dollar sign"
  else                                => ""
}

test "in any line, an indicator is followed by what it announces" (pieces: List<Piece>) {
  meanings = meanings_of(pieces.map(piece => piece.text).join(""))
  for k, meaning in meanings {
    next = meanings.get(k + 1) else "the line's end"
    expect announced_by(meaning).split('|').list().any(words => next.contains(words))
  }
}
