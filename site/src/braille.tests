fn dots_of(text: Str) -> Text {
  cells = transcribe(text) else return "refused"
  cells.map(cell => if cell.dots == signs.blank { " " } else { "{cell.dots}" }).join("")
}

// The cells as a braille chart gives them, such as "6 125" for "H".
fn numbers_of(text: Str) -> Text {
  cells = transcribe(text) else return "refused"
  cells
    .map(cell => {
      raised = [1, 2, 3, 4, 5, 6].filter(dot => (signs.bits(cell.dots) >> (dot - 1)) & 1 == 1)
      raised.map(dot => "{dot}").join("")
    })
    .join(" ")
}

test "letters, digits and symbols have the dots that the chart gives" {
  expect numbers_of("abcdefghij") == "1 12 14 145 15 124 1245 125 24 245"
  expect numbers_of("klmnopqrst") == "13 123 134 1345 135 1234 12345 1235 234 2345"
  expect numbers_of("uvwxyz") == "136 1236 2456 1346 13456 1356"
  expect numbers_of("1234567890") == "3456 1 12 14 145 15 124 1245 125 24 245"
  expect numbers_of(",;:.!?'-") == "2 23 25 256 235 236 3 36"
  expect numbers_of("()+=*") == "5 126 5 345 5 235 5 2356 5 35"
  expect numbers_of("@&$/#%") == "4 1 4 12346 4 234 456 34 456 1456 46 356"
}

test "capitals are marked by the letter, the word or the passage" {
  expect dots_of("Hi Jo") == "⠠⠓⠊ ⠠⠚⠕"
  expect dots_of("BUS STOP") == "⠠⠠⠃⠥⠎ ⠠⠠⠎⠞⠕⠏"
  expect dots_of("CDs") == "⠠⠠⠉⠙⠠⠄⠎"
  expect dots_of("DON'T") == "⠠⠠⠙⠕⠝⠄⠠⠞"
  expect dots_of("I AM HOME! ok") == "⠠⠠⠠⠊ ⠁⠍ ⠓⠕⠍⠑⠖⠠⠄ ⠕⠅"
  expect dots_of("(ON MY WAY)") == "⠐⠣⠠⠠⠠⠕⠝ ⠍⠽ ⠺⠁⠽⠠⠄⠐⠜"
  expect dots_of("I AM Jo") == "⠠⠊ ⠠⠠⠁⠍ ⠠⠚⠕"
}

test "a passage needs three words that have capitals, and ends with the last of them" {
  expect dots_of("BUS 42 NOW") == "⠠⠠⠃⠥⠎ ⠼⠙⠃ ⠠⠠⠝⠕⠺"
  expect dots_of("A B 1 C 2") == "⠠⠠⠠⠁ ⠃ ⠼⠁ ⠉⠠⠄ ⠼⠃"
}

test "a passage can begin after punctuation, but not partway through a word's letters" {
  expect dots_of("...I AM SO LATE") == "⠲⠲⠲⠠⠠⠠⠊ ⠁⠍ ⠎⠕ ⠇⠁⠞⠑⠠⠄"
  expect dots_of("iPOD IS ON") == "⠊⠠⠠⠏⠕⠙ ⠠⠠⠊⠎ ⠠⠠⠕⠝"
}

test "three words in capitals are one passage, whatever marks are on either side of them" {
  marks = ` 1.,;:!?'"-()+=*@&$/#%`
  for before in marks.chars {
    for after in marks.chars {
      dots = dots_of("{before}GO ON IN{after}")
      expect dots.contains("⠠⠠⠠⠛⠕ ⠕⠝ ⠊⠝")
    }
  }
}

test "a passage ends inside the marks that opened before it, and outside those that it holds" {
  expect dots_of("(A B C).") == "⠐⠣⠠⠠⠠⠁ ⠃ ⠉⠠⠄⠐⠜⠲"
  expect dots_of(`("A B C!")`) == "⠐⠣⠦⠠⠠⠠⠁ ⠃ ⠉⠖⠠⠄⠴⠐⠜"
  expect dots_of("(A B (C))") == "⠐⠣⠠⠠⠠⠁ ⠃ ⠐⠣⠉⠐⠜⠠⠄⠐⠜"
  expect dots_of(`"A B "C""`) == "⠦⠠⠠⠠⠁ ⠃ ⠦⠉⠴⠠⠄⠴"
  expect dots_of(`"A" B "C"`) == "⠦⠠⠠⠠⠁⠴ ⠃ ⠦⠉⠴⠠⠄"
}

test "a passage also ends before a double mark or a bracket that nothing opened" {
  expect dots_of(`GO ON IN"`) == "⠠⠠⠠⠛⠕ ⠕⠝ ⠊⠝⠠⠄⠠⠶"
  expect dots_of("GO ON IN)") == "⠠⠠⠠⠛⠕ ⠕⠝ ⠊⠝⠠⠄⠐⠜"
}

test "a passage doesn't run out of a quote or a bracket to end on an ordinary I or A" {
  expect dots_of(`"GO HOME," I said`) == "⠦⠠⠠⠛⠕ ⠠⠠⠓⠕⠍⠑⠂⠴ ⠠⠊ ⠎⠁⠊⠙"
  expect dots_of(`"GO HOME NOW," I said`) == "⠦⠠⠠⠠⠛⠕ ⠓⠕⠍⠑ ⠝⠕⠺⠂⠠⠄⠴ ⠠⠊ ⠎⠁⠊⠙"
  expect dots_of("(GO HOME) I said") == "⠐⠣⠠⠠⠛⠕ ⠠⠠⠓⠕⠍⠑⠐⠜ ⠠⠊ ⠎⠁⠊⠙"
  expect dots_of(`"GO HOME." A man sang`) == "⠦⠠⠠⠛⠕ ⠠⠠⠓⠕⠍⠑⠲⠴ ⠠⠁ ⠍⠁⠝ ⠎⠁⠝⠛"
  expect dots_of("'GO HOME,' I said") == "⠠⠦⠠⠠⠛⠕ ⠠⠠⠓⠕⠍⠑⠂⠠⠴ ⠠⠊ ⠎⠁⠊⠙"
  expect dots_of("(GO HOME NOW) I, too") == "⠐⠣⠠⠠⠠⠛⠕ ⠓⠕⠍⠑ ⠝⠕⠺⠠⠄⠐⠜ ⠠⠊⠂ ⠞⠕⠕"
  expect dots_of(`"GO," I said, "GO ON HOME"`) == "⠦⠠⠠⠛⠕⠂⠴ ⠠⠊ ⠎⠁⠊⠙⠂ ⠦⠠⠠⠠⠛⠕ ⠕⠝ ⠓⠕⠍⠑⠠⠄⠴"
}

test "an I isn't lone if its word has another letter, and an apostrophe closes nothing" {
  expect dots_of(`"GO HOME," I'M off`) == "⠦⠠⠠⠠⠛⠕ ⠓⠕⠍⠑⠂⠴ ⠊⠄⠍⠠⠄ ⠕⠋⠋"
  expect dots_of("I AM GOIN' I said") == "⠠⠠⠠⠊ ⠁⠍ ⠛⠕⠊⠝⠄ ⠊⠠⠄ ⠎⠁⠊⠙"
}

test "an I is still in a passage if more capitals follow, or if no quote or bracket has closed" {
  expect dots_of(`"NO," I SAID`) == "⠦⠠⠠⠠⠝⠕⠂⠴ ⠊ ⠎⠁⠊⠙⠠⠄"
  expect dots_of("I LOVE YOU, I said") == "⠠⠠⠠⠊ ⠇⠕⠧⠑ ⠽⠕⠥⠂ ⠊⠠⠄ ⠎⠁⠊⠙"
}

test "a number can't be mistaken for letters" {
  expect dots_of("4b 4k 4B") == "⠼⠙⠰⠃ ⠼⠙⠅ ⠼⠙⠠⠃"
  expect dots_of("ON THE 4B") == "⠠⠠⠠⠕⠝ ⠞⠓⠑ ⠼⠙⠰⠃⠠⠄"
  expect dots_of("1,000.5") == "⠼⠁⠂⠚⠚⠚⠲⠑"
  expect dots_of("9:30-10") == "⠼⠊⠒⠼⠉⠚⠤⠼⠁⠚"
  expect dots_of(".5 3.a") == "⠼⠲⠑ ⠼⠉⠲⠰⠁"
}

test "a decimal point is part of its number, and a period isn't" {
  expect dots_of("$.50") == "⠈⠎⠼⠲⠑⠚"
  expect dots_of("1+.5=x") == "⠼⠁⠐⠖⠼⠲⠑⠐⠶⠭"
  expect dots_of("No.4 ...5") == "⠠⠝⠕⠲⠼⠙ ⠲⠲⠲⠼⠑"
}

test "quotes can't be mistaken for question marks" {
  expect dots_of(`"hi?" ?`) == "⠦⠓⠊⠦⠴ ⠰⠦"
  expect dots_of(`5"`) == "⠼⠑⠠⠶"
}

test "an apostrophe that leads up to a word doesn't hide the word's start" {
  expect dots_of("'?") == "⠄⠰⠦"
  expect dots_of(`'"hi"`) == "⠄⠦⠓⠊⠴"
  expect dots_of(`"a '"b-"'"`) == "⠦⠁ ⠠⠦⠦⠃⠤⠴⠠⠴⠴"
  expect dots_of("goin'?") == "⠛⠕⠊⠝⠄⠦"
}

test "a quote opens before a word and closes after one, even inside another" {
  expect dots_of(`"a "b" c"`) == "⠦⠁ ⠦⠃⠴ ⠉⠴"
  expect dots_of(`"a "?" b"`) == "⠦⠁ ⠦⠰⠦⠴ ⠃⠴"
  expect dots_of(`"a "b`) == "⠦⠁ ⠦⠃"
  expect dots_of(`"a "...b""`) == "⠦⠁ ⠦⠲⠲⠲⠃⠴⠴"
  expect dots_of(`"a ".5" b-".`) == "⠦⠁ ⠦⠼⠲⠑⠴ ⠃⠤⠴⠲"
  expect dots_of(`""a"" 5"`) == "⠦⠦⠁⠴⠴ ⠼⠑⠠⠶"
  expect dots_of(`"no--", a`) == "⠦⠝⠕⠤⠤⠴⠂ ⠁"
  expect dots_of(`" a " b ""`) == "⠦ ⠁ ⠴ ⠃ ⠦⠴"
}

test "a quote that has no space beside it still faces the right way" {
  expect dots_of(`"a:"b" c"`) == "⠦⠁⠒⠘⠦⠃⠘⠴ ⠉⠴"
  expect dots_of(`"pre-"/"ex-"`) == "⠦⠏⠗⠑⠤⠴⠸⠌⠘⠦⠑⠭⠤⠘⠴"
  expect dots_of(`a:"b "c""`) == "⠁⠒⠘⠦⠃ ⠘⠦⠉⠘⠴⠘⠴"
  expect dots_of(`"a,"b "c"`) == "⠦⠁⠂⠴⠃ ⠦⠉⠴"
  expect dots_of(`5"x7"`) == "⠼⠑⠠⠶⠭⠼⠛⠠⠶"
}

// Which way each of these marks faces in the dots: "<" opens, ">" closes, and "|" does neither.
fn sides_of(text: Str, mark: Char) -> Text {
  cells = transcribe(text) else return "refused"
  cells
    .filter(cell => cell.print == u8(mark))
    .map(cell => if cell.dots == '⠦' { "<" } else if cell.dots == '⠴' { ">" } else { "|" })
    .join("")
}

// What can come before a quotation, in it and after it.
const leads = ["", "a ", "a (", "a--", "a:", "a,", "a/", "a...", "a=", "*", "5 "]
const quotations = ["b", "5", "b c", "b!", "b,", "b--", "...b", "$5", ".5", "(b)", "B C D"]
const trails = ["", " e", ".", ", e", "?", ")", "--e", "/e", "*"]

test "a quotation's marks open and close it, wherever it stands and whatever it holds" {
  (lead, quotation) = (leads[each(0..leads.size)], quotations[each(0..quotations.size)])
  for mark in `"'`.chars {
    for trail in trails {
      text = "{lead}{mark}{quotation}{mark}{trail}"
      expect sides_of(text, mark) == "<>"
      expect sides_of("{text} {text}", mark) == "<><>"
      expect sides_of("{mark}f {text} g{mark}", mark) == "<<>>"

      // A word that runs on into small letters doesn't count toward a passage.
      if quotation == "B C D" and not trail.cut(' ').0.has('e') {
        expect ["⠴", "⠘⠴", "⠠⠴"].any(closing => dots_of(text).contains("⠙⠠⠄{closing}"))
      }
    }
  }
}

const with_apostrophes = [
  "it's", "dogs'", "goin'", "'Tis", "'em", "'cause", "'90s", "'05", "U.S.'s", "5'", "5'6", "'",
]

test "no two apostrophes are taken for a pair of quotes" {
  for first in with_apostrophes {
    for second in with_apostrophes { expect sides_of("{first} {second}", '\'') == "||" }
  }
}

table Piece | text: Str {
  single    | "'"
  double    | `"`
  space     | " "
  word      | "a"
  elided    | "em"
  point     | "."
  dash      | "-"
}

test "single quotes come in whole pairs, whatever is typed" (pieces: List<Piece>) {
  sides = sides_of(pieces.map(piece => piece.text).join(""), '\'')
  expect sides.bytes.count(side => side == '<') == sides.bytes.count(side => side == '>')
}

// Ways to begin a word in capitals, and to end it.
table Opening | text: Str {
  bare        | ""
  double      | `"`
  single      | "'"
  bracket     | "("
  colon       | `:"`
}

table Ending | text: Str {
  bare       | ""
  double     | `"`
  single     | "'"
  bracket    | ")"
  comma      | `,"`
  inches     | ` 5"`
  apart      | ` "`
  stray      | ") A"
}

test "a lone I or A can end a passage, unless a quote or a bracket closes just before it" (
  words: List<(Opening, Ending)>,
) {
  lead = words.map(((opening, ending)) => "{opening.text}GO{ending.text} ").join("")
  (letter, trail) = each(("I", ""), ("I", " said'"), ("A", " 5 man"), ("I", `, too" GO ON`))
  dots = dots_of("{lead}{letter}{trail}")
  printed = (transcribe("{lead}{letter}{trail}") else []).filter(cell => cell.print is not none)
  has_closed = printed.get(lead.size - 2) is some(mark) and (mark.dots == '⠴' or mark.print == ')')

  // A small x is never in a passage, and a capital X always can be. No other cell has its dots.
  own = if letter == "I" { "⠊" } else { "⠁" }
  if has_closed {
    expect dots == dots_of("{lead}x{trail}").replace("⠭", "⠠{own}")
  } else {
    expect dots == dots_of("{lead}X{trail}").replace("⠭", own)
  }
}

test "single quotes have signs of their own, and apostrophes don't" {
  expect dots_of("say 'hi'") == "⠎⠁⠽ ⠠⠦⠓⠊⠠⠴"
  expect dots_of(`"a 'it's "b"'"`) == "⠦⠁ ⠠⠦⠊⠞⠄⠎ ⠦⠃⠴⠠⠴⠴"
  expect dots_of("'?' 'OK' '42'") == "⠠⠦⠰⠦⠠⠴ ⠠⠦⠠⠠⠕⠅⠠⠴ ⠠⠦⠼⠙⠃⠠⠴"
  expect dots_of("'A B 'C''") == "⠠⠦⠠⠠⠠⠁ ⠃ ⠠⠦⠉⠠⠴⠠⠄⠠⠴"
  expect dots_of("I AM GOIN'") == "⠠⠠⠠⠊ ⠁⠍ ⠛⠕⠊⠝⠄⠠⠄"
  expect dots_of("a 'n' b") == "⠁ ⠄⠝⠄ ⠃"
}

test "a single mark before a two-digit number or a lone D is taken for an apostrophe" {
  expect dots_of("'D-Day'") == "⠄⠠⠙⠤⠠⠙⠁⠽⠄"
  expect sides_of("'20 minutes,' she said", '\'') == "||"
}

test "text with a character that has no sign is refused whole" {
  expect dots_of("café") == "refused"
  expect dots_of("a\nb") == "refused"
  expect dots_of("") == ""
}
