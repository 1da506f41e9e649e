// Her finger on one line of braille. It's all in whole numbers, so that its rules can be proved.
import ./braille { Cell, print_of }
import ./proofreader

// Places along the line are measured in thousandths of a cell.
pub const cell_width = 1000

// No jolt throws her finger farther than this from her place.
const farthest_skid = 2 * cell_width

// On its way back, her finger covers at least this much in each step.
const slowest_return = 50

// How far her finger glides in one step.
pub type Pace = Int where 1 <= it <= cell_width

// `crossed` counts the cells that she has read. `current` is the cell that she's on, which is the
// first unread one unless she has gone back. She's seeking from when her finger leaves the page,
// whether it's jolted off or she lifts it, until it's at that cell's near edge.
pub type Reader {
  pub readonly text: List<u8>,
  pub readonly cells: List<Cell>,
  pub readonly finger: Int = 0,
  pub readonly current: Size = 0,
  pub readonly crossed: Size = 0,
  pub readonly printed: List<u8> = [],
  pub readonly is_seeking: Bool = false,
}
  // The dots always match the text.
  claim print_of(@cells) == @text and proofreader.approves(@cells)
  // The print is that of the cells that she has crossed, each once and in order.
  claim @crossed <= @cells.size and @printed == print_of(@cells[..@crossed])
  // She has crossed every cell that's behind hers, and unless she's seeking, her finger is on it.
  claim @current <= @crossed
  claim @is_seeking or 0 <= @finger - @current * cell_width < cell_width
  claim -farthest_skid <= @finger <= @crossed * cell_width + farthest_skid
  // The line never changes under her finger.
  claim every method { @text == old @text and @cells == old @cells }

// Returns none if the text can't be put into braille.
pub fn Reader.of(text: [u8]) -> Reader? {
  claim (result is not none) == text.all(braille.has_sign)
  claim if result is some(reader) {
    reader.text == text and reader.finger == 0 and reader.crossed == 0 and not reader.is_seeking
  }

  Reader { text, cells: try braille.transcribe(text) }
}

// The near edge of the cell that she's on.
pub fn Reader.place(self) -> Int { @current * cell_width }

// She has read the whole line, though she may have gone back since.
pub fn Reader.is_finished(self) -> Bool { @crossed == @cells.size }

pub fn Reader.is_at_end(self) -> Bool { @current == @cells.size }

// A jolt knocks her off the line. Whatever her finger skids over doesn't count as read.
pub fn Reader.skid(edit self, distance: i32) {
  claim @is_seeking and @stray() <= max(old @stray(), farthest_skid)
  claim @current == old @current and @crossed == old @crossed and @printed == old @printed

  // On her way over several cells, she may be farther off than a jolt could throw her.
  (least, most) = (min(@finger, @place() - farthest_skid), max(@finger, @place() + farthest_skid))
  @finger = (@finger + distance).clamp(least, most)
  @is_seeking = true
}

// She lifts her finger toward the near edge of a cell, but never over one that she hasn't read.
pub fn Reader.lift_to(edit self, index: Size) {
  proved require index <= @crossed
  claim self == Reader { ..old self, current: index, is_seeking: true }

  (@current, @is_seeking) = (index, true)
}

// When she returns to this line, she'll begin its first unread cell from the near edge.
pub fn Reader.set_aside(edit self) {
  claim @is_seeking and @current == @crossed
  claim @crossed == old @crossed and @printed == old @printed

  if @current < @crossed { (@current, @finger) = (@crossed, @crossed * cell_width) }
  @is_seeking = true
}

// Moves her finger on, or back toward her place. Returns the cell that she has just crossed, if
// any.
pub fn Reader.step(edit self, pace: Pace) -> Cell? {
  spec is_reading = not (old @is_seeking) and not (old @is_at_end())
  spec reaches_end = old @finger + pace >= (old @current + 1) * cell_width

  // A cell is read only as her finger glides past its far edge.
  claim if is_reading { @finger == old @finger + pace and not @is_seeking }
  claim if is_reading and reaches_end {
    @current == old @current + 1 and result == @cells[old @current]
  } else {
    @current == old @current and result is none
  }

  // Crossing a cell again adds nothing to what she has read.
  claim @crossed == max(old @crossed, @current)

  // After a jolt she starts again from the cell's near edge, so she always feels the whole of it.
  claim if old @is_seeking { @is_seeking == (@finger != @current * cell_width) }
  claim if @is_seeking { @stray() <= old @stray() - slowest_return }

  if @is_seeking {
    @seek_place()
    return none
  }

  cell = try @cells.get(@current)
  @finger += pace
  if @finger < (@current + 1) * cell_width { return none }
  if @current == @crossed {
    if cell.print is some(character) { @printed.push(character) }
    @crossed += 1
  }

  @current += 1
  cell
}

// She comes back quickly, and slows as she arrives.
fn Reader.seek_place(edit self) {
  stride = @stray() / 6 + slowest_return
  finger = @finger + (@place() - @finger).clamp(-stride, stride)
  (@finger, @is_seeking) = (finger, finger != @place())
}

// How far her finger is from her place.
fn Reader.stray(self) -> Int { (@finger - @place()).abs() }

// What has been printed is always how the text begins, and in the end it's the whole text.
pub proof fn never_skips_or_doubles(reader: Reader) {
  claim reader.printed.is_prefix_of(reader.text)
  claim if reader.is_finished() { reader.printed == reader.text }
}
