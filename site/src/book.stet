// Which line is under her finger: one from the story, or a message that she has been handed.
import ./braille { Cell }
import ./message { Message }
import ./reader { Pace, Reader, cell_width }
import ./story

// A line takes this many steps to slide in, and as many to slide away.
const slide_steps = 30

// She rests at the end of a line, so that its last letters can settle.
const rest_steps = 80

// Each stage counts the steps that it has lasted.
type Stage = arriving(Int) | reading | resting(Int) | leaving(Int)

// The story keeps its own Reader while she reads a message, so she doesn't lose her place in it.
// `waiting` has the messages that she has yet to turn to, oldest first.
pub type Book {
  story_line: Int = 0,
  in_story: Reader,
  in_message: Reader? = none,
  pub readonly waiting: List<Message> = [],
  stage: Stage = :reading,
}
  claim 0 <= @story_line < story.lines.size and @in_story.text == story.lines[@story_line]
  // A line is only put away once she has finished it, unless it's the story's and a message waits.
  claim match @stage {
    :arriving(steps) => 0 <= steps <= slide_steps and not @reader().is_finished()
    :reading => true
    :resting(steps) => 0 <= steps <= rest_steps and @reader().is_finished()
    :leaving(steps) => 0 <= steps <= slide_steps and (@reader().is_finished() or @is_interrupted())
  }
  // Nothing that's done to the book skips or doubles a letter.
  claim every pub method { @follows(old self) }
  // Nor does it lose a letter that someone has written to her.
  claim every pub method { @keeps_messages(old self) }

pub fn Book.new() -> Book {
  claim result.story_read() == "" and not result.is_on_message() and result.waiting.is_empty()

  Book { in_story: open_story_at(0) }
}

fn open_story_at(line: Int) -> Reader {
  Reader.of(story.lines[line]) else panic("the story only has characters that have signs")
}

pub fn Book.reader(self) -> read Reader {
  if @in_message is some(message) { message } else { @in_story }
}

pub fn Book.is_on_message(self) -> Bool { @in_message is not none }

// Goes from 1.0 to 0.0 as a line slides in, and on to -1.0 as it slides away.
pub fn Book.slide(self) -> F32 {
  match @stage {
    :arriving(steps) => 1 - F32(steps) / slide_steps
    :reading | :resting(_) => 0
    :leaving(steps) => -F32(steps) / slide_steps
  }
}

// She breaks off the story for a message, but finishes any earlier ones first.
pub fn Book.hand_over(edit self, take message: Message) {
  claim self == Book { ..old self, waiting: @waiting } and @waiting == old @waiting + [old message]

  @waiting.push(message)
}

pub fn Book.skid(edit self, distance: i32) {
  claim @reader().is_lost and @crossed_since(old self) is none and @pause() == old @pause()

  if edit @in_message is some(message) { message.skid(distance) } else { @in_story.skid(distance) }
}

// Returns the cell that she has just crossed, if any.
pub fn Book.step(edit self, pace: Pace) -> Cell? {
  spec was = old @reader()

  // A cell is read only as her finger glides past its far edge, while the line lies still.
  claim result == @crossed_since(old self)
  claim (result is not none)
    == (old @pause() == 0
      and not was.is_lost
      and was.finger + pace >= (was.crossed + 1) * cell_width)

  claim @gets_on_from(old self, pace)

  // A message waits until she turns to it.
  claim @has_turned(old self) or @waiting == old @waiting

  // Whichever line she turns to, she'll feel its next cell from the near edge.
  claim if @has_turned(old self) { @reader().is_lost or @reader().finger == @reader().place() }

  if @is_reading() { return @move_finger(pace) }

  // There's nothing to read just now, but after a jolt she still goes back to her place.
  if @reader().is_lost { _ = @move_finger(pace) }
  match @stage {
    :arriving(steps) => @stage = if steps < slide_steps { :arriving(steps + 1) } else { :reading }
    :reading | :resting(_) if @is_interrupted() => @stage = :leaving(0)
    :reading => @stage = :resting(0)
    :resting(steps) => @stage = if steps < rest_steps { :resting(steps + 1) } else { :leaving(0) }
    :leaving(steps) if steps < slide_steps => @stage = :leaving(steps + 1)
    :leaving(_) => @change_line()
  }

  none
}

fn Book.is_reading(self) -> Bool {
  @stage == :reading and not @is_interrupted() and not @reader().is_finished()
}

fn Book.is_interrupted(self) -> Bool { not @is_on_message() and not @waiting.is_empty() }

fn Book.move_finger(edit self, pace: Pace) -> Cell? {
  proved require @is_reading() or @reader().is_lost

  if edit @in_message is some(message) { message.step(pace) } else { @in_story.step(pace) }
}

fn Book.change_line(edit self) {
  proved require @stage is :leaving(_)
  claim @unread_messages() == old @unread_messages()

  @in_message = if @waiting.is_empty() { none } else { @waiting.remove(0) }
  @stage = :arriving(0)
  if @in_story.is_finished() {
    @story_line = (@story_line + 1) % story.lines.size
    @in_story = open_story_at(@story_line)
  } else {
    @in_story.set_aside()
  }
}

// Since `before`, she has either turned to the line that's due, or stayed on hers and read no more
// than the cell that she crossed.
pub spec fn Book.follows(self, before: Book) -> Bool {
  if @has_turned(before) { return @is_due_after(before) }
  letters = @letters_since(before)
  @is_on_message() == before.is_on_message()
    and @reader().cells == before.reader().cells
    and @reader().printed == before.reader().printed + letters
    and @story_read() == before.story_read() + (if @is_on_message() { [] } else { letters })
    and before.waiting.is_prefix_of(@waiting)
}

// The oldest message that's waiting comes first, and only the story is left unfinished for it. The
// story is where she left it, unless she had read it all.
spec fn Book.is_due_after(self, before: Book) -> Bool {
  @in_message == before.waiting.first()
    and @waiting == before.waiting[min(1, before.waiting.size)..]
    and (before.reader().is_finished() or (@is_on_message() and not before.is_on_message()))
    and (@story_read() == before.story_read()
      or (before.story_read() == whole_story() and @story_read() == ""))
}

// She's never held up: a pause runs out, a lost finger comes back, and otherwise she glides on.
pub spec fn Book.gets_on_from(self, before: Book, pace: Int) -> Bool {
  (was, now) = (before.reader(), @reader())
  if before.pause() > 0 and @pause() != before.pause() - 1 { return false }
  if @has_turned(before) { return true }
  if not was.is_lost {
    return now.finger == was.finger + (if before.pause() == 0 { pace } else { 0 })
  }

  place = was.crossed * cell_width
  if now.is_lost {
    (now.finger - place).abs() <= (was.finger - place).abs() - 50
  } else {
    now.finger == place
  }
}

// Each letter that was unread is still there, in its order, unless she has just read it.
pub spec fn Book.keeps_messages(self, before: Book) -> Bool {
  just_read = if @is_on_message() { @letters_since(before) } else { [] }
  before.unread_messages().is_prefix_of(just_read + @unread_messages())
}

spec fn Book.unread_messages(self) -> [u8] {
  begun = if @in_message is some(message) { message.text[message.printed.size..] } else { [] }
  begun + @waiting.flat_map(message => message.text)
}

spec fn Book.has_turned(self, before: Book) -> Bool {
  before.stage is :leaving(_) and @stage is :arriving(_)
}

pub spec fn Book.crossed_since(self, before: Book) -> Cell? {
  if @has_turned(before) or @reader().crossed == before.reader().crossed { return none }
  before.reader().cells.get(before.reader().crossed)
}

spec fn Book.letters_since(self, before: Book) -> [u8] {
  if @crossed_since(before)?.print is some(letter) { [letter] } else { [] }
}

// All that she has read of the story, since she last began it.
spec fn Book.story_read(self) -> [u8] {
  story.lines[..@story_line].flat_map(line => line.bytes) + @in_story.printed
}

spec fn whole_story() -> [u8] { story.lines.flat_map(line => line.bytes) }

// How many steps it will be until a line lies still, and she can go on reading it.
spec fn Book.pause(self) -> Int {
  (slide, rest) = (slide_steps + 1, rest_steps + 1)
  for_message = if @is_interrupted() { 1 + 2 * slide } else { 0 }
  match @stage {
    :arriving(steps) => slide - steps + for_message
    :leaving(steps) => 2 * slide - steps
    _ if for_message > 0 => for_message
    :resting(steps) => rest - steps + 2 * slide
    :reading => if @reader().is_finished() { 1 + rest + 2 * slide } else { 0 }
  }
}

// What she has read of the story is always how the story begins.
pub proof fn keeps_story_in_order(book: Book) {
  claim book.story_read().is_prefix_of(whole_story())
}

// No pause is longer than two and a half seconds, and by its end she's on a message if any is left.
pub proof fn pauses_are_short(book: Book) {
  claim 0 <= book.pause() <= 150
  claim if book.pause() == 0 {
    book.slide() == 0
      and (book.is_on_message() or book.waiting.is_empty())
      and not book.reader().is_finished()
  }
}
