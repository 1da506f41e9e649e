fn message(text: Str) -> Message { Reader.of(text) else panic("the test's text has signs") }

// Steps until she has read this many characters, and returns them.
fn read_out(edit book: Book, count: Int) -> Text {
  var heard = List<u8>()
  while heard.size < count {
    if book.step(130)?.print is some(character) { heard.push(character) }
  }

  heard.utf8_lossy()
}

test "she reads the whole story in order, and then begins it again" {
  var book = Book()
  expected = story.lines.join("") + "Once"
  expect read_out(edit book, expected.size) == expected
}

test "after a message, she goes on from where she was in the story" {
  var book = Book()
  expect read_out(edit book, 7) == "Once th"
  book.hand_over(message("Hi!"))
  expect read_out(edit book, 3) == "Hi!" and book.is_on_message()
  expect read_out(edit book, 7) == "ere was" and not book.is_on_message()
}

test "a message that comes between two lines costs her neither of them" {
  var book = Book()
  _ = read_out(edit book, story.lines[0].size)
  for _ in 0..each(0, 50, 100, 112, 113, 114, 130) { _ = book.step(130) }
  book.hand_over(message("Hi!"))
  expect read_out(edit book, 14) == "Hi!Its streets"
}

test "messages are read whole, in the order that they came" {
  var book = Book()
  book.hand_over(message("first"))
  expect read_out(edit book, 2) == "fi"
  book.hand_over(message("second"))
  book.hand_over(message("third"))
  expect read_out(edit book, 18) == "rstsecondthirdOnce"
}

test "a line that's sliding in doesn't jump when a message comes" {
  var book = Book()
  (is_story, expected) = each((false, "firstsecondOnce"), (true, "secondOnce"))
  book.hand_over(message("first"))
  if is_story { _ = read_out(edit book, 5) }
  while not (0 < book.slide() < 0.5) { _ = book.step(130) }
  before = book.slide()
  book.hand_over(message("second"))
  _ = book.step(130)
  expect 0 < before - book.slide() < 0.04
  expect read_out(edit book, expected.size) == expected
}

// One message replaces the story, and is read, rested on and put away, all within 230 steps.
fn partway_through_message(steps: Int) -> (Book, List<u8>) {
  var book = Book(), heard = List<u8>()
  _ = read_out(edit book, 2)
  book.hand_over(message("Hi"))
  for _ in 0..steps {
    if book.step(130)?.print is some(character) { heard.push(character) }
  }

  (book, heard)
}

test "a jolt costs her no letter, whether a line is sliding in, being read, resting or leaving" {
  distance: i32 = each(-9000, 0, 700, 9000)
  for steps in 0..240 {
    var (book, heard) = partway_through_message(steps)
    book.skid(distance)
    expect heard.utf8_lossy() + read_out(edit book, 10 - heard.size) == "Hice there"
  }
}

test "at each of those stages, she's back at her place within 15 steps of a jolt" {
  distance: i32 = each(-9000, 0, 700, 9000)
  for steps in 0..240 {
    var (book, _) = partway_through_message(steps)
    book.skid(distance)
    was_on_message = book.is_on_message()
    for _ in 0..15 { _ = book.step(130) }
    if book.is_on_message() == was_on_message { expect not book.reader().is_lost }
  }
}
