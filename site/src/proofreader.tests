import ./signs { Dots }

// What the proofreader makes of these dots, or none if it wouldn't approve them as any text.
fn proofread(line: Str) -> Text? {
  var context = Context {}, text = List<u8>()
  for shown in line.chars {
    dots = if shown == ' ' { signs.blank } else { Dots(shown) }
    print = context.meaning_of(dots)
    context = context.after(Cell { dots, print })
    if print is some(character) { text.push(character) }
  }

  if context.can_end() { text.utf8_lossy() } else { none }
}

test "a cell that's labeled with other print is a mistake, whatever follows it" {
  mislabeled =
    each(Cell { dots: '⠁', print: 'A' }, Cell { dots: '⠁' }, Cell { dots: '⠠', print: 'a' })
  expect not Context {}.after(mislabeled).after(Cell { dots: '⠃', print: 'b' }).can_end()
}

test "no indicator or prefix is left dangling" {
  expect proofread("⠁ ⠃") == "a b"
  indicator = each("⠠", "⠠⠠", "⠠⠠⠠", "⠼", "⠰", "⠼⠁⠰", "⠐", "⠈", "⠸", "⠨", "⠘")
  expect proofread("⠁ {indicator}") is none
  expect proofread("⠁ {indicator} ⠃") is none
}

test "a passage of capitals has to be closed" {
  expect proofread("⠠⠠⠠⠁ ⠃ ⠉⠠⠄ ⠙") == "A B C d"
  expect proofread("⠠⠠⠠⠁ ⠃ ⠉") is none
}

test "a capital indicator comes before capitals that need it" {
  expect proofread("⠠⠁⠃ ⠠⠠⠁⠃") == "Ab AB"
  expect proofread(each("⠠⠠⠁", "⠠⠠⠶", "⠠⠠⠁⠠⠃", "⠠⠠⠁⠃⠠⠠⠉⠠⠄", "⠠⠠⠠⠠⠁ ⠃ ⠉⠠⠄", "⠠⠠⠠⠁ ⠠⠃ ⠉⠠⠄")) is none
}

test "a numeric indicator begins a number" {
  expect proofread("⠼⠁⠃ ⠼⠲⠑") == "12 .5"
  expect proofread(each("⠼⠅", "⠼⠲", "⠼⠲⠅", "⠼⠲⠲⠁", "⠼⠼⠁", "⠼⠁⠼⠃", "⠼⠠⠁", "⠼⠠⠠⠁⠃", "⠼⠰⠁")) is none
}

test "a decimal point comes after the numeric indicator, and a period before it" {
  lead = each("", "⠁ ", "⠈⠎", "⠁⠐⠶", "⠼⠁⠸⠌", "⠐⠣")
  expect proofread("{lead}⠼⠲⠑")?.ends_with(".5") == true and proofread("{lead}⠲⠼⠑") is none
  ending = each("⠁", "⠲⠲", "⠐⠜")
  expect proofread("{ending}⠲⠼⠑")?.ends_with(".5") == true and proofread("{ending}⠼⠲⠑") is none
}

test "a terminator ends capitals that would have gone on" {
  expect proofread("⠠⠠⠉⠙⠠⠄⠎") == "CDs"
  expect proofread(
    each("⠠⠄", "⠁⠠⠄⠃", "⠠⠁⠠⠄⠃", "⠠⠠⠄⠁", "⠠⠠⠠⠄⠠⠁", "⠠⠠⠉⠙⠠⠄ ⠎", "⠠⠠⠉⠙ ⠠⠄⠎", "⠠⠠⠠⠁ ⠃ ⠉⠠⠄⠠⠄")
  ) is none
}

test "a grade 1 indicator comes before a cell that would be misread" {
  expect proofread("⠼⠙⠰⠃ ⠰⠦") == "4b ?"
  expect proofread(each("⠰⠃", "⠁⠰⠃", "⠼⠙⠰⠅", "⠁⠰⠦")) is none
}

test "dots 236 open a quote after any run of the marks that can lead up to a word" {
  (first, second) = (each(" ", "⠤", "⠐⠣", "⠦", "⠄"), each(" ", "⠤", "⠐⠣", "⠦", "⠄"))
  expect proofread("{first}{second}⠦")?.ends_with(`"`) == true
  expect proofread("{first}{second}⠰⠦")?.ends_with("?") == true
}

test "a closing quote closes one that's open, and never begins a word" {
  expect proofread("⠦⠁ ⠦⠃⠴ ⠉⠤⠴ ⠙") == `"a "b" c-" d`
  expect proofread(each("⠴⠁⠴", "⠁⠴", "⠦⠁⠴⠴", "⠦⠁ ⠴⠃", "⠦⠁ ⠴⠠⠃", "⠦⠁ ⠴⠼⠃", "⠦⠴⠁")) is none
}

test "a quote has two cells only where one couldn't open it, and closes as it opened" {
  expect proofread("⠦⠁⠒⠘⠦⠃⠘⠴⠴") == `"a:"b""`
  expect proofread(each("⠘⠦⠃⠘⠴", "⠁⠒⠘⠦⠃⠴", "⠦⠃⠘⠴", "⠃⠘⠴")) is none
}

test "a single quote closes one that's open, and is never inside a word" {
  expect proofread("⠠⠦⠁⠄⠎⠠⠴") == "'a's'"
  expect proofread(each("⠁⠠⠴", "⠁⠠⠦⠎⠠⠴", "⠠⠦⠁⠠⠴⠎", "⠦⠁⠠⠴", "⠠⠠⠦⠁⠃⠠⠴")) is none
}

test "a quote has no direction only where it neither opens nor closes" {
  expect proofread("⠼⠑⠠⠶") == `5"`
  expect proofread(each("⠠⠶⠁", "⠦⠁⠠⠶")) is none
}
