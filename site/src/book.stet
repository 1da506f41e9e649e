// Which line is under her finger: one from the story, or a message that she has been handed.
import ./braille { Cell }
import ./reader { Pace, Reader }
import ./story

// A line takes this many steps to slide in, and as many to slide away.
const slide_steps = 30

// She rests at the end of a line, so that its last letters can settle.
const rest_steps = 80

// Each stage counts the steps that it has lasted.
type Stage = arriving(Int) | reading | resting(Int) | leaving(Int)

// The story keeps its own Reader while she reads a message, so she doesn't lose her place in it.
pub type Book {
  story_line: Int = 0,
  in_story: Reader,
  in_message: Reader? = none,
  next_message: Reader? = none,
  stage: Stage = :reading,
}

pub fn Book.new() -> Book { Book { in_story: open_story_at(0) } }

fn open_story_at(line: Int) -> Reader {
  Reader.of(story.lines[line]) else panic("the story only has characters that have signs")
}

pub fn Book.reader(self) -> read Reader {
  if @in_message is some(message) { message } else { @in_story }
}

pub fn Book.is_on_message(self) -> Bool { @in_message is not none }

// Goes from 1.0 to 0.0 as a line slides in, and on to -1.0 as it slides away.
pub fn Book.slide(self) -> F32 {
  match @stage {
    :arriving(steps) => 1 - F32(steps) / slide_steps
    :reading | :resting(_) => 0
    :leaving(steps) => -F32(steps) / slide_steps
  }
}

// She turns to a new message as soon as she can, even from the middle of another.
pub fn Book.hand_over(edit self, take message: Reader) { @next_message = message }

pub fn Book.skid(edit self, distance: i32) {
  if edit @in_message is some(message) { message.skid(distance) } else { @in_story.skid(distance) }
}

// Returns the cell that she has just crossed, if any.
pub fn Book.step(edit self, pace: Pace) -> Cell? {
  if @is_reading() { return @move_finger(pace) }

  // There's nothing to read just now, but after a jolt she still goes back to her place.
  if @reader().is_lost { _ = @move_finger(pace) }
  match @stage {
    :arriving(steps) => @stage = if steps < slide_steps { :arriving(steps + 1) } else { :reading }
    :reading | :resting(_) if @next_message is not none => @stage = :leaving(0)
    :reading => @stage = :resting(0)
    :resting(steps) => @stage = if steps < rest_steps { :resting(steps + 1) } else { :leaving(0) }
    :leaving(steps) if steps < slide_steps => @stage = :leaving(steps + 1)
    :leaving(_) => @change_line()
  }

  none
}

fn Book.is_reading(self) -> Bool {
  @stage == :reading and @next_message is none and not @reader().is_finished()
}

fn Book.move_finger(edit self, pace: Pace) -> Cell? {
  if edit @in_message is some(message) { message.step(pace) } else { @in_story.step(pace) }
}

fn Book.change_line(edit self) {
  @in_message = @next_message.take()
  @stage = :arriving(0)
  if @in_story.is_finished() {
    @story_line = (@story_line + 1) % story.lines.size
    @in_story = open_story_at(@story_line)
  } else {
    // She has lifted her finger, so she'll begin the cell that she was on again.
    @in_story.skid(0)
  }
}
