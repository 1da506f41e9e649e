// Which line is under her finger: one from the story, or a message that she has been handed.
// She goes through them by herself, or a cell at a time if a visitor guides her hand.
import ./braille { Cell }
import ./caption
import ./message { Message }
import ./reader { Pace, Reader, cell_width }
import ./story

// A line takes this many steps to slide in, and as many to slide away.
const slide_steps = 30

// She rests at the end of a line, so that its last letters can settle.
const rest_steps = 80

// Each stage counts the steps that it has lasted.
type Stage = arriving(Int) | reading | resting(Int) | leaving(Int)

// What a visitor has asked of her, and she has yet to carry out. It comes in this order: she
// hurries over `hurried` unread cells to one that was touched, goes back by `backs` cells, and then
// answers `nexts` presses of Next cell.
data Requests { hurried: Size = 0, backs: Size = 0, nexts: Size = 0 }

// How many cells she's to cross before she next stops.
fn Requests.cells_to_go(self) -> Size {
  if @hurried > 0 { @hurried } else { @nexts }
}

// The story keeps its own Reader while she reads a message, so she doesn't lose her place in it.
// `waiting` has the messages that she has yet to turn to, oldest first.
pub type Book {
  story_line: Int = 0,
  in_story: Reader,
  in_message: Reader? = none,
  pub readonly waiting: List<Message> = [],
  stage: Stage = :reading,
  pub readonly lines_turned: Int = 0,
  pub readonly is_guided: Bool = false,
  requests: Requests = Requests {},
}
  claim 0 <= @story_line < story.lines.size and @in_story.text == story.lines[@story_line]
  // A line is only put away once she has finished it, unless it's the story's and a message waits.
  claim match @stage {
    :arriving(steps) => 0 <= steps <= slide_steps and not @reader().is_finished()
    :reading => true
    :resting(steps) => 0 <= steps <= rest_steps and @reader().is_at_end() and not @is_guided
    :leaving(steps) => 0 <= steps <= slide_steps and (@reader().is_finished() or @is_interrupted())
  }
  // Presses add up only to the line's end. There, a single one turns the line.
  claim @requests.nexts <= max(@cells_ahead(), 1)
    and (@requests.nexts == 0 or (@is_guided and @stage == :reading))
  // She hurries only over unread cells of this line, and only then does going back have to wait.
  claim if @requests.hurried > 0 {
    @stage == :reading and @reader().current == @reader().crossed
  }
  claim @requests.backs <= @reader().current + @requests.hurried <= @reader().cells.size
  claim @requests.hurried > 0 or @requests.backs == 0
  // She waits at the near edge of her cell, or is on her way there.
  claim if @awaits_press() and @stage is not :leaving(_) {
    @reader().is_seeking or @reader().finger == @reader().place()
  }
  // Each line that she turns to is counted once.
  claim every pub method {
    @lines_turned == old @lines_turned + (if @has_turned(old self) { 1 } else { 0 })
  }
  // Nothing that's done to the book skips or doubles a letter.
  claim every pub method { @follows(old self) }
  // Nor does it lose a letter that someone has written to her.
  claim every pub method { @keeps_messages(old self) }
  // Nor a touch, unless it's another touch.
  claim every pub method except [touch] { @keeps_touch(old self) }

pub fn Book.new() -> Book {
  claim result.story_read() == "" and not result.is_on_message() and result.waiting.is_empty()
  claim not result.is_guided

  Book { in_story: open_story_at(0) }
}

fn open_story_at(line: Int) -> Reader {
  Reader.of(story.lines[line]) else panic("the story only has characters that have signs")
}

pub fn Book.reader(self) -> read Reader { @open_reader() }

// The message's Reader if she's on one, and otherwise the story's. Only the Book may change it.
fn Book.open_reader(self) -> edit Reader {
  if edit @in_message is some(message) { message } else { @in_story }
}

pub fn Book.is_on_message(self) -> Bool { @in_message is not none }

// Goes from 1.0 to 0.0 as a line slides in, and on to -1.0 as it slides away.
pub fn Book.slide(self) -> F32 {
  match @stage {
    :arriving(steps) => 1 - F32(steps) / slide_steps
    :reading | :resting(_) => 0
    :leaving(steps) => -F32(steps) / slide_steps
  }
}

// The cell just behind her place, while she's guided along a line that lies still.
pub fn Book.captioned(self) -> Size? {
  // It's never one that she hasn't wholly crossed.
  claim if result is some(index) { index < @reader().crossed and index + 1 == @reader().current }
  claim if @slide() != 0 or not @is_guided { result is none }
  claim if @is_guided and @pause() == 0 { (result is none) == (@reader().current == 0) }

  if @takes_presses() { Size.of(@reader().current - 1) } else { none }
}

pub fn Book.caption(self) -> Text {
  caption.explain(@reader().cells, @captioned() else return "")
}

pub fn Book.set_guided(edit self, is_on: Bool) {
  claim @is_guided == is_on and @requests.nexts == 0 and @slide() == old @slide()
  claim @reader().current == old @reader().current and @landing() == old @landing()
  claim if not is_on or old @is_hurried() { @reader() == old @reader() }

  // She goes back to her cell's near edge to wait. A hurry ends at a cell's edge anyway.
  if is_on and not @is_hurried() {
    @open_reader().lift_to(@reader().current)
    if @stage is :resting(_) { @stage = :reading }
  }

  @is_guided = is_on
  @requests.nexts = 0
}

pub fn Book.ask_next(edit self) {
  claim self == Book { ..old self, requests: Requests { ..old @requests, nexts: @requests.nexts } }
  claim if @takes_presses() and (old @requests.nexts < @cells_ahead() or old @requests.nexts == 0) {
    @requests.nexts == old @requests.nexts + 1
  } else {
    @requests.nexts == old @requests.nexts
  }

  if @takes_presses() {
    @requests.nexts = min(@requests.nexts + 1, max(@cells_ahead(), 1))
  }
}

pub fn Book.go_back(edit self) {
  claim if old @takes_presses() {
    @requests.nexts == 0 and @landing() == max(old @landing() - 1, 0)
  } else {
    self == old self
  }

  // The press itself prints nothing, and doesn't make the line jump.
  claim @reader().printed == old @reader().printed and @reader().crossed == old @reader().crossed
  claim @reader().finger == old @reader().finger

  if not @takes_presses() { return }
  if @is_hurried() {
    if @landing() > 0 { @requests.backs += 1 }
  } else {
    @open_reader().lift_to(max(@landing() - 1, 0))
  }

  @requests.nexts = 0
}

// Sends her to the far edge of a cell. She lifts her finger over those that she has read, but has
// to feel any others, or their letters would be skipped.
pub fn Book.touch(edit self, index: Size) {
  require index < @reader().cells.size
  claim if old @takes_presses() { @bound_for() == index } else { self == old self }
  claim if old @takes_presses() {
    @requests == Requests { hurried: max(index + 1 - @reader().crossed, 0) }
  }

  // The touch itself prints nothing, and doesn't make the line jump.
  claim @reader().printed == old @reader().printed and @reader().finger == old @reader().finger

  if not @takes_presses() { return }
  start = min(index + 1, @reader().crossed)
  unread = index + 1 - start
  is_on_her_way = unread > 0 and @reader().current == start
  @requests = Requests { hurried: unread }
  if not is_on_her_way { @open_reader().lift_to(start) }
}

// She has unread cells to cross on her way to one that was touched.
pub fn Book.is_hurried(self) -> Bool { @requests.hurried > 0 }

// She breaks off the story for a message, but finishes any earlier ones first.
pub fn Book.hand_over(edit self, take message: Message) {
  claim self == Book { ..old self, waiting: @waiting } and @waiting == old @waiting + [old message]

  @waiting.push(message)
}

pub fn Book.skid(edit self, distance: i32) {
  claim @reader().is_seeking and @crossed_since(old self) is none and @pause() == old @pause()
  claim @obeys(old self) and @reader().current == old @reader().current

  @open_reader().skid(distance)
}

// Returns the cell that she has just crossed, if any.
pub fn Book.step(edit self, pace: Pace) -> Cell? {
  spec was = old @reader()

  // A cell is read only as her finger glides past its far edge, while the line lies still.
  claim result == @crossed_since(old self)
  claim (result is not none)
    == (old @pause() == 0
      and not (old @awaits_press())
      and not was.is_seeking
      and was.finger + pace >= (was.current + 1) * cell_width)

  claim @gets_on_from(old self, pace)
  claim @obeys(old self)

  // A message waits until she turns to it.
  claim @has_turned(old self) or @waiting == old @waiting

  // Whichever line she turns to, she'll feel its first unread cell from the near edge.
  claim if @has_turned(old self) { @reader().current == @reader().crossed }
  claim if @has_turned(old self) {
    @reader().is_seeking or @reader().finger == @reader().place()
  }

  if @is_reading() { return @move_finger(pace) }

  // There's nothing to read just now, but after a jolt she still goes back to her place.
  if @reader().is_seeking { _ = @move_finger(pace) }
  match @stage {
    :arriving(steps) => @stage = if steps < slide_steps { :arriving(steps + 1) } else { :reading }
    :reading | :resting(_) if @is_interrupted() or @requests.nexts > 0 => {
      @stage = :leaving(0)
      @requests = Requests {}
    }
    :reading => if not @is_guided { @stage = :resting(0) }
    :resting(steps) => @stage = if steps < rest_steps { :resting(steps + 1) } else { :leaving(0) }
    :leaving(steps) if steps < slide_steps => @stage = :leaving(steps + 1)
    :leaving(_) => @change_line()
  }

  none
}

fn Book.is_reading(self) -> Bool {
  @stage == :reading and not @is_interrupted() and not @reader().is_at_end() and not @awaits_press()
}

pub fn Book.takes_presses(self) -> Bool {
  // A press does nothing while a line slides, and always counts while she reads or waits.
  claim if @slide() != 0 or not @is_guided { not result }
  claim if @is_guided and @pause() == 0 { result }

  @is_guided and @stage == :reading and not @is_interrupted()
}

fn Book.awaits_press(self) -> Bool { @is_guided and @requests.cells_to_go() == 0 }

// The cell that she'll be on once any hurry is over. Presses count from there.
fn Book.landing(self) -> Int { @reader().current + @requests.hurried - @requests.backs }

fn Book.cells_ahead(self) -> Int { @reader().cells.size - @landing() }

fn Book.is_interrupted(self) -> Bool { not @is_on_message() and not @waiting.is_empty() }

// She stops right at the far edge of a touched cell, and of the last that was asked for.
fn Book.move_finger(edit self, pace: Pace) -> Cell? {
  proved require @is_reading() or @reader().is_seeking

  landing = @landing()
  stride = if @requests.cells_to_go() == 1 and not @reader().is_seeking {
    min(pace, @reader().place() + cell_width - @reader().finger)
  } else {
    pace
  }

  edit reader = @open_reader()
  cell = try reader.step(stride)
  if @requests.hurried > 0 { @requests.hurried -= 1 } else if @is_guided { @requests.nexts -= 1 }

  // Once she has reached the touched cell, any presses of Back a cell take effect.
  if @requests.hurried == 0 and @requests.backs > 0 {
    reader.lift_to(landing)
    @requests.backs = 0
  }

  cell
}

fn Book.change_line(edit self) {
  proved require @stage is :leaving(_)
  claim @unread_messages() == old @unread_messages()

  @in_message = if @waiting.is_empty() { none } else { @waiting.remove(0) }
  @stage = :arriving(0)
  @lines_turned += 1
  if @in_story.is_finished() {
    @story_line = (@story_line + 1) % story.lines.size
    @in_story = open_story_at(@story_line)
  } else {
    @in_story.set_aside()
  }
}

// Since `before`, she has either turned to the line that's due, or stayed on hers and read no more
// than the cell that she crossed.
pub spec fn Book.follows(self, before: Book) -> Bool {
  if @has_turned(before) { return @is_due_after(before) }
  letters = @letters_since(before)
  @is_on_message() == before.is_on_message()
    and @reader().cells == before.reader().cells
    and @reader().printed == before.reader().printed + letters
    and @story_read() == before.story_read() + (if @is_on_message() { [] } else { letters })
    and before.waiting.is_prefix_of(@waiting)
}

// The oldest message that's waiting comes first, and only the story is left unfinished for it. The
// story is where she left it, unless she had read it all.
spec fn Book.is_due_after(self, before: Book) -> Bool {
  @in_message == before.waiting.first()
    and @waiting == before.waiting[min(1, before.waiting.size)..]
    and (before.reader().is_finished() or (@is_on_message() and not before.is_on_message()))
    and (@story_read() == before.story_read()
      or (before.story_read() == whole_story() and @story_read() == ""))
}

// She's never held up: a pause runs out, a finger that's off the page comes back, and otherwise she
// glides on, as far as a cell that was touched, or as she has been asked to if she's guided.
pub spec fn Book.gets_on_from(self, before: Book, pace: Int) -> Bool {
  (was, now) = (before.reader(), @reader())
  if before.pause() > 0 and @pause() != before.pause() - 1 { return false }
  if @has_turned(before) { return true }
  place = was.current * cell_width
  if not was.is_seeking {
    if before.pause() > 0 { return now.finger == was.finger }
    if before.requests.hurried > 0 {
      return now.finger == min(was.finger + pace, place + before.requests.hurried * cell_width)
    }

    if not before.is_guided { return now.finger == was.finger + pace }
    return now.finger == min(was.finger + pace, place + before.requests.nexts * cell_width)
  }

  if now.is_seeking {
    (now.finger - place).abs() <= (was.finger - place).abs() - 50
  } else {
    now.finger == place
  }
}

// While she's guided, each cell that she crosses and each line that she leaves uses up one press.
// No press is added, and none is lost unless a message breaks off the story. While she hurries to
// a touched cell, the presses wait.
pub spec fn Book.obeys(self, before: Book) -> Bool {
  if @is_guided != before.is_guided { return false }
  if before.requests.hurried > 0 and not before.is_interrupted() {
    return @landing() == before.landing() and @requests.nexts == before.requests.nexts
  }

  if not @is_guided or @has_turned(before) { return @requests.nexts == before.requests.nexts }
  moved = @reader().current - before.reader().current
  if @stage is :leaving(_) and before.stage is not :leaving(_) {
    was_asked_to = before.reader().is_at_end() and before.requests.nexts == 1
    return moved == 0 and @requests.nexts == 0 and (was_asked_to or before.is_interrupted())
  }

  0 <= moved <= 1 and @requests.nexts == before.requests.nexts - moved
}

// The cell at whose far edge she'll come to rest, if she's guided and isn't leaving this line.
pub spec fn Book.bound_for(self) -> Int? {
  index = @landing() + @requests.nexts - 1
  if @takes_presses() and 0 <= index < @reader().cells.size { index } else { none }
}

// If she was hurrying to a cell, she has just got there or is still hurrying to that same one. Only
// a message that breaks off the story calls her away. If she wasn't hurrying, she still isn't.
pub spec fn Book.keeps_touch(self, before: Book) -> Bool {
  if before.requests.hurried == 0 { return @requests.hurried == 0 }
  if before.is_interrupted() and @requests.hurried == 0 { return true }
  @reader().crossed + @requests.hurried == before.reader().crossed + before.requests.hurried
}

// Each letter that was unread is still there, in its order, unless she has just read it.
pub spec fn Book.keeps_messages(self, before: Book) -> Bool {
  just_read = if @is_on_message() { @letters_since(before) } else { [] }
  before.unread_messages().is_prefix_of(just_read + @unread_messages())
}

spec fn Book.unread_messages(self) -> [u8] {
  begun = if @in_message is some(message) { message.text[message.printed.size..] } else { [] }
  begun + @waiting.flat_map(message => message.text)
}

spec fn Book.has_turned(self, before: Book) -> Bool {
  before.stage is :leaving(_) and @stage is :arriving(_)
}

pub spec fn Book.crossed_since(self, before: Book) -> Cell? {
  // She may lift her finger back as soon as she has crossed a touched cell.
  (was, now) = (before.reader(), @reader())
  if @has_turned(before) or (now.current <= was.current and now.crossed == was.crossed) {
    return none
  }

  was.cells.get(was.current)
}

// A cell only gives its letter the first time that she crosses it.
spec fn Book.letters_since(self, before: Book) -> [u8] {
  if before.reader().current < before.reader().crossed { return [] }
  if @crossed_since(before)?.print is some(letter) { [letter] } else { [] }
}

// All that she has read of the story, since she last began it.
spec fn Book.story_read(self) -> [u8] {
  story.lines[..@story_line].flat_map(line => line.bytes) + @in_story.printed
}

spec fn whole_story() -> [u8] { story.lines.flat_map(line => line.bytes) }

// How many steps it will be until a line lies still, and she can go on reading it.
spec fn Book.pause(self) -> Int {
  (slide, rest) = (slide_steps + 1, rest_steps + 1)
  for_message = if @is_interrupted() { 1 + 2 * slide } else { 0 }
  match @stage {
    :arriving(steps) => slide - steps + for_message
    :leaving(steps) => 2 * slide - steps
    _ if for_message > 0 => for_message
    :resting(steps) => rest - steps + 2 * slide
    :reading if not @reader().is_at_end() or @awaits_press() => 0
    :reading => 1 + (if @is_guided { 0 } else { rest }) + 2 * slide
  }
}

// What she has read of the story is always how the story begins.
pub proof fn keeps_story_in_order(book: Book) {
  claim book.story_read().is_prefix_of(whole_story())
}

// No pause is longer than two and a half seconds, and by its end she's on a message if any is left.
pub proof fn pauses_are_short(book: Book) {
  claim 0 <= book.pause() <= 150
  claim if book.pause() == 0 {
    book.slide() == 0
      and (book.is_on_message() or book.waiting.is_empty())
      and (book.awaits_press() or not book.reader().is_at_end())
  }
}
