import ./reader { reader_of }

// Steps until she has read this many characters, and returns them.
fn read_out(edit book: Book, count: Int) -> Text {
  var heard = List<u8>()
  while heard.size < count {
    if book.step(130)?.print is some(character) { heard.push(character) }
  }

  heard.utf8_lossy()
}

test "she reads the whole story in order, and then begins it again" {
  var book = Book()
  expected = story.lines.join("") + "Once"
  expect read_out(edit book, expected.size) == expected
}

test "after a message, she goes on from where she was in the story" {
  var book = Book()
  expect read_out(edit book, 7) == "Once th"
  book.hand_over(reader_of("Hi!"))
  expect read_out(edit book, 3) == "Hi!" and book.is_on_message()
  expect read_out(edit book, 7) == "ere was" and not book.is_on_message()
}

test "a message that comes between two lines costs her neither of them" {
  var book = Book()
  _ = read_out(edit book, story.lines[0].size)
  for _ in 0..each(0, 50, 100, 112, 113, 114, 130) { _ = book.step(130) }
  book.hand_over(reader_of("Hi!"))
  expect read_out(edit book, 14) == "Hi!Its streets"
}

test "messages are read whole, in the order that they came" {
  var book = Book()
  book.hand_over(reader_of("first"))
  expect read_out(edit book, 2) == "fi"
  book.hand_over(reader_of("second"))
  book.hand_over(reader_of("third"))
  expect read_out(edit book, 18) == "rstsecondthirdOnce"
}

test "a line that's sliding in doesn't jump when a message comes" {
  var book = Book()
  (is_story, expected) = each((false, "firstsecondOnce"), (true, "secondOnce"))
  book.hand_over(reader_of("first"))
  if is_story { _ = read_out(edit book, 5) }
  while not (0 < book.slide() < 0.5) { _ = book.step(130) }
  before = book.slide()
  book.hand_over(reader_of("second"))
  _ = book.step(130)
  expect 0 < before - book.slide() < 0.04
  expect read_out(edit book, expected.size) == expected
}

// One message replaces the story, and is read, rested on and put away, all within 230 steps.
fn partway_through_message(steps: Int) -> (Book, List<u8>) {
  var book = Book(), heard = List<u8>()
  _ = read_out(edit book, 2)
  book.hand_over(reader_of("Hi"))
  for _ in 0..steps {
    if book.step(130)?.print is some(character) { heard.push(character) }
  }

  (book, heard)
}

test "a jolt costs her no letter, whether a line is sliding in, being read, resting or leaving" {
  distance: i32 = each(-9000, 0, 700, 9000)
  for steps in 0..240 {
    var (book, heard) = partway_through_message(steps)
    book.skid(distance)
    expect heard.utf8_lossy() + read_out(edit book, 10 - heard.size) == "Hice there"
  }
}

test "at each of those stages, she's back at her place within 15 steps of a jolt" {
  distance: i32 = each(-9000, 0, 700, 9000)
  for steps in 0..240 {
    var (book, _) = partway_through_message(steps)
    book.skid(distance)
    was_on_message = book.is_on_message()
    for _ in 0..15 { _ = book.step(130) }
    if book.is_on_message() == was_on_message { expect not book.reader().is_seeking }
  }
}

// Steps for longer than any line takes to change, and returns the print of each cell that she felt.
fn settle(edit book: Book) -> Text {
  var felt = List<u8>()
  for _ in 0..600 {
    if book.step(130)?.print is some(character) { felt.push(character) }
  }

  felt.utf8_lossy()
}

fn guided_to(text: Str) -> Book {
  var book = Book()
  book.set_guided(true)
  book.hand_over(reader_of(text))
  expect settle(edit book) == "" and book.is_on_message()
  book
}

fn ask(edit book: Book, presses: Int) {
  for _ in 0..presses { book.ask_next() }
}

test "switched on partway over a cell, she goes back to its near edge and waits" {
  var book = Book()
  for _ in 0..20 { _ = book.step(130) }
  book.set_guided(true)
  expect settle(edit book) == "" and book.reader().finger == 2000
  expect book.caption() == "Dots 1-3-5: capital O"
}

test "switched on as she rests she stays on that line, but one that's sliding finishes its change" {
  var book = Book()
  _ = read_out(edit book, story.lines[0].size)
  (steps, line) = each((0, 0), (81, 0), (82, 1), (130, 1))
  for _ in 0..steps { _ = book.step(130) }
  book.set_guided(true)
  expect settle(edit book) == "" and book.reader().text == story.lines[line]
}

test "presses and touches do nothing while a line slides, and there's no caption" {
  var book = Book()
  _ = read_out(edit book, 2)
  book.hand_over(reader_of("a"))
  _ = read_out(edit book, 1)
  book.set_guided(true)
  book.ask_next()
  _ = book.step(130)
  for _ in 0..62 {
    book.go_back()
    book.touch(0)
    book.ask_next()
    expect book.caption() == "" and book.step(130) is none
  }

  expect settle(edit book) == "" and book.caption() == "Dots 1-3-4-5: letter n"
}

test "breaking off the story drops her presses, but a message that only queues doesn't" {
  var book = Book()
  book.set_guided(true)
  ask(edit book, 5)
  book.hand_over(reader_of("hi"))
  expect settle(edit book) == ""
  ask(edit book, 5)
  book.hand_over(reader_of("yo"))
  expect settle(edit book) == "hi" and book.reader().text == "hi"
}

test "switched off partway over a cell, she reads on from there" {
  var book = guided_to("ab")
  book.ask_next()
  _ = book.step(400)
  book.set_guided(false)
  _ = book.step(400)
  expect book.reader().finger == 800
}

test "switched off on a line that she has finished, she feels her way to its end first" {
  var book = guided_to("abc")
  ask(edit book, 3)
  _ = settle(edit book)
  for _ in 0..2 { book.go_back() }
  book.set_guided(false)
  expect read_out(edit book, 6) == "bcOnce"
}

test "a touch on the last cell never turns the line, and drops a press that would have" {
  var book = guided_to("ab")
  for presses in [each(0, 5), 0, 1] {
    ask(edit book, presses)
    for _ in 0..2 { book.touch(1) }
    _ = settle(edit book)
    expect book.reader().printed == "ab" and book.caption() == "Dots 1-2: letter b"
  }
}

test "sent to an unread cell, she lifts over those that she has read, and feels each of the rest" {
  var book = guided_to("abcdef")
  ask(edit book, 3)
  _ = settle(edit book)
  book.touch(0)
  expect settle(edit book) == "" and book.caption() == "Dot 1: letter a"
  book.touch(4)
  expect book.reader().printed == "abc"
  expect settle(edit book) == "de" and book.caption() == "Dots 1-5: letter e"
}

test "a touch on the unread cell that she's crossing doesn't make her begin it again" {
  var book = guided_to("abc")
  ask(edit book, 3)
  _ = book.step(400)
  book.touch(0)
  _ = book.step(400)
  expect book.reader().finger == 800 and settle(edit book) == "a"
}

test "a message that breaks off the story overrides a touch, before it or after it" {
  var book = Book()
  book.set_guided(true)
  if each(false, true) { book.touch(3) }
  if each(false, true) { book.go_back() }
  book.hand_over(reader_of("hi"))
  book.touch(4)
  expect settle(edit book) == "" and book.is_on_message() and not book.is_hurried()
}

type Control = next | back | switch

fn use(edit book: Book, control: Control) {
  match control {
    :next => book.ask_next()
    :back => book.go_back()
    :switch => book.set_guided(not book.is_guided)
  }
}

// Each control may be used after a step of its own, for as long as she isn't there yet.
test "whatever is pressed while she hurries, she goes on as if it came just after she got there" (
  presses: List<(Control, Bool)>,
) {
  index = each(0, 2, 3)
  var hasty = guided_to("abcd")
  hasty.touch(index)
  var patient = copy hasty
  while patient.reader().crossed <= index { _ = patient.step(130) }
  for (control, waits) in presses {
    if waits and hasty.reader().finger + 130 < (index + 1) * 1000 { _ = hasty.step(130) }
    use(edit hasty, control)
    use(edit patient, control)
  }

  for _ in 0..50 {
    if hasty.reader().crossed <= index { _ = hasty.step(130) }
  }

  expect hasty.reader().crossed == index + 1 and hasty.is_guided == patient.is_guided
  expect settle(edit hasty) == settle(edit patient)
  expect hasty.reader().printed == patient.reader().printed and hasty.caption() == patient.caption()
}

// The rules for guiding her hand, as README.md gives them, with no time in them. A message is known
// by its size, and `read` and `story_read` count cells. She'll have read at least `touched` once
// she has finished hurrying.
data Model {
  at: Int = 0,
  read: Int = 0,
  touched: Int = 0,
  presses: Int = 0,
  story_line: Int = 0,
  story_read: Int = 0,
  message: Int? = none,
  queue: List<Int> = [],
}

fn Model.line(self) -> Reader {
  if @message is some(size) {
    reader_of("a".repeat(size))
  } else {
    reader_of(story.lines[@story_line])
  }
}

fn Model.settle(edit self) {
  size = @line().cells.size
  is_broken_off = @message is none and not @queue.is_empty()
  if not is_broken_off { @read = max(@read, @touched) }
  if is_broken_off or (@at == size and @presses > 0) {
    if @message is none {
      if @read == size { @story_line = (@story_line + 1) % story.lines.size }
      @story_read = @read % size
    }

    @message = if @queue.is_empty() { none } else { @queue.remove(0) }
    @at = if @message is none { @story_read } else { 0 }
    @read = @at
  } else {
    @at = min(@at + @presses, size)
    @read = max(@read, @at)
  }

  (@touched, @presses) = (0, 0)
}

type Few = Int where 1 <= it <= 4
type Move = next(Few) | many | back | touch(u8) | jolt(i32) | write(Few) | off_and_on | wait

test "whatever is done at once, she comes to rest where the rules for guiding put her" (
  moves: List<Move>,
) {
  var book = Book(), model = Model {}
  book.set_guided(true)
  for move in moves + [Move.wait] {
    match move {
      :next(presses) => {
        ask(edit book, presses)
        model.presses += presses
      }
      :many => {
        ask(edit book, 70)
        model.presses += 70
      }
      :back => {
        book.go_back()
        (model.at, model.presses) = (max(model.at - 1, 0), 0)
      }
      :touch(number) => {
        index = number % model.line().cells.size
        book.touch(index)
        (model.at, model.touched, model.presses) = (index + 1, index + 1, 0)
      }
      :jolt(distance) => book.skid(distance)
      :write(size) => {
        book.hand_over(reader_of("a".repeat(size)))
        model.queue.push(size)
      }
      :off_and_on => {
        for is_on in [false, true] { book.set_guided(is_on) }
        model.presses = 0
      }
      :wait => {
        _ = settle(edit book)
        model.settle()
        (reader, line) = (book.reader(), model.line())
        expect reader.text == line.text and book.waiting.size == model.queue.size
        expect reader.finger == model.at * 1000 and book.captioned() == Size.of(model.at - 1)
        expect reader.printed == line.cells[..model.read].filter_map(cell => cell.print)
      }
    }
  }
}
