// The whole ride, without its picture: the road shakes the bus, the bus shakes her hand, and she
// reads.
import shading { Vec3, mix, random }
import ./book { Book }
import ./message { Message }
import ./reader { Pace, cell_width }
import ./route { Progress }
import ./signs
import ./sway { Pose, Sway, step_seconds }

// The picture is a long exposure of this many steps.
pub const exposure_steps = 48

// A crossing is remembered until its ripple has faded and its letter has settled.
pub const crossing_seconds = 1.5

// A jolt that moves the book more than this many centimeters under her hand takes her off the line.
const most_slip = 4.0

// How far along the line her finger skids when the book slips by a centimeter.
const skid_per_centimeter = 90

// At this pace she reaches the farthest cell that shows in about half a second.
const hurried_pace = cell_width / 4

// A line slides in from this many cells away.
const slide_cells = 7

// An Instant's clock starts over after this many seconds, so that an F32 can hold it on a long
// ride.
pub const clock_period = 100.0

pub type Percent = Int where 0 <= it <= 100
pub type WordsPerMinute = Int where 12 <= it <= 120

pub data Settings { roughness: Percent = 55, speed: WordsPerMinute = 30, anchor: Percent = 40 }

// A cell that she crossed `age` seconds ago. It `pours` if it's on the line that she has now, and
// she hadn't crossed it before.
pub data Crossing { dots: u32, pours: Bool, age: F32 = 0 }

// A visitor's touch of the picture, on the cell that has this index, or on none. A tap only takes
// effect as it ends, so `lines_turned` is what the Book's count was as it began.
pub data Touch { cell: Size?, lines_turned: Int }

// Where everything was at one step. `clock` is in seconds, and `along_leg` goes from 0.0 to 1.0
// between stops. Since then the bus has gone `legs_since` along its route, and the line has gone
// `cells_since` past her finger, not counting the steady glide of her reading.
pub data Instant {
  bus: Pose,
  lap: Pose,
  slip: Pose,
  swings: Vec3,
  leans: Vec3,
  clock: F32,
  along_leg: F32,
  legs_since: F32 = 0,
  cells_since: F32 = 0,
}

// `crossings` and `exposure` both have the newest first. `cells_back` eases toward how many cells
// she is behind the first unread one, for the print to follow.
pub type Ride {
  pub readonly book: Book,
  pub readonly seconds: F64,
  pub readonly crossings: List<Crossing> = [],
  pub readonly exposure: List<Instant> = [],
  pub readonly cells_back: F32 = 0,
  sway: Sway,
  roughness: F32 = 0,
  looseness: F32 = 0,
  potholes: Int = 0,
  road_to_pothole: F32 = 0.9,
}
  // Whatever the road and the controls do, no letter is skipped, doubled or lost.
  claim every method { @book.follows(old @book) and @book.keeps_messages(old @book) }
  // While she's guided, she only goes where the switch, the two buttons and a touch send her.
  claim every pub method except [set_guided, ask_next, go_back, touch] { @book.obeys(old @book) }
  // No jolt, press or flip of the switch calls her away from a cell that was touched.
  claim every pub method except [touch] { @book.keeps_touch(old @book) }

// The ride is already under way, so that the first picture has a whole exposure.
pub fn Ride.new(settings: Settings) -> Ride {
  var ride = Ride { book: Book(), seconds: 1.6, sway: Sway() }
  for _ in 0..exposure_steps { ride.step(settings) }
  ride
}

pub fn Ride.progress(self) -> Progress { route.progress_at(@seconds) }

// The place on the line that's under her finger, in cells.
pub fn Ride.under_finger(self) -> F32 {
  F32(@book.reader().finger) / cell_width - @book.slide().powi(3) * slide_cells
}

pub fn Ride.hand_over(edit self, take message: Message) {
  claim @book.waiting == old @book.waiting + [old message]

  @book.hand_over(message)
}

pub fn Ride.set_guided(edit self, is_on: Bool) { @book.set_guided(is_on) }

pub fn Ride.ask_next(edit self) { @book.ask_next() }

pub fn Ride.go_back(edit self) { @book.go_back() }

pub fn Ride.touch(edit self, touch: Touch) {
  spec is_on_this_line = touch.lines_turned == old @book.lines_turned

  // One touch never both sends her to a cell and hits a pothole.
  claim @book == old @book or (@potholes == old @potholes and identical(@sway, old @sway))
  claim @potholes
    == old @potholes + (if touch.cell is none or not (old @book).is_guided { 1 } else { 0 })
  claim if touch.cell is some(index) and is_on_this_line and (old @book).takes_presses() {
    @book.bound_for() == index
  } else {
    @book == old @book
  }

  if @book.is_guided and touch.cell is some(index) {
    // The cell's line may have slid away since the touch began.
    if touch.lines_turned == @book.lines_turned { @book.touch(index) }
  } else {
    @hit_pothole(1)
  }
}

pub fn Ride.hit_pothole(edit self, depth: F32) {
  @potholes += 1
  slant = mix(0.5, 1, random(@potholes))
  @sway.hit_pothole(depth, if @potholes % 2 == 0 { slant } else { -slant })
}

pub fn Ride.step(edit self, settings: Settings) {
  // Each cell that she crosses is remembered with its own dots, and nothing else is. Its letter
  // only pours the first time.
  claim if @book.crossed_since(old @book) is some(cell) {
    is_first_time = @book.reader().crossed > old @book.reader().crossed
    @crossings.first()?.dots == signs.bits(cell.dots)
      and @crossings.first()?.pours == is_first_time
      and @crossings.size <= old @crossings.size + 1
  } else {
    @crossings.size <= old @crossings.size
  }

  // Only a jolt that has her hand off the page holds her up.
  claim @is_thrown() or @book.gets_on_from(old @book, pace_of(old @book, settings.speed))

  // Not even a jolt changes which cell she's bound for, or turns the line while there is one.
  claim if (old @book).bound_for() is some(index) { @book.bound_for() == index }

  // The sliders take hold smoothly. Even at its loosest, her hand partly follows the book.
  @roughness = mix(@roughness, F32(settings.roughness) / 100, 0.1)
  @looseness = mix(@looseness, F32(100 - settings.anchor) / 100 * 0.75, 0.15)

  legs = @drive()
  (place, was_gliding, lines_turned) = (@under_finger(), @is_gliding(), @book.lines_turned)
  if @is_thrown() { @skid() } else { @move_finger(pace_of(@book, settings.speed)) }
  is_new_line = @book.lines_turned > lines_turned
  if is_new_line { @reset_print() } else { @ease_print() }

  // Her steady glide leaves no streak, and nor does the change from one line to the next.
  @expose(legs, if was_gliding or is_new_line { 0 } else { @under_finger() - place })
}

// A word is taken to be six cells, and there are 3,600 steps in a minute.
fn pace_of(book: Book, speed: WordsPerMinute) -> Pace {
  if book.is_hurried() { hurried_pace } else { speed * 6 * cell_width / 3600 }
}

// Returns how far the bus went, in legs.
fn Ride.drive(edit self) -> F32 {
  before = @progress()
  @seconds += step_seconds
  now = @progress()

  // The firmer her hand, the more it rides with the book, and so the more the bus seems to move.
  shaking = @roughness * now.speed * (1.3 - @looseness)
  @sway.step(@seconds, shaking, (now.speed - before.speed) / step_seconds)

  // Even on the worst road, potholes are far enough apart for her to read a cell between them.
  @road_to_pothole -= now.speed * @roughness.sqrt() * step_seconds / 3
  if @road_to_pothole <= 0 {
    @hit_pothole(@roughness.sqrt() * mix(0.75, 1, random(@potholes + 7000)))
    @road_to_pothole = mix(1, 1.6, random(@potholes + 9000))
  }

  F32(now.legs - before.legs)
}

fn Ride.is_thrown(self) -> Bool { @sway.upset() * @looseness > most_slip }

// Her finger is on a line that lies still, so only her reading moves it.
fn Ride.is_gliding(self) -> Bool {
  not @is_thrown() and not @book.reader().is_seeking and @book.slide() == 0
}

// Her finger goes as far along the line as the book has just slipped under it.
fn Ride.skid(edit self) {
  slipped = (@exposure.first()?.slip.x else 0) - @sway.slip(@looseness).x
  @book.skid(i32((slipped * skid_per_centimeter).to_int_clamped(-cell_width, cell_width)))
}

fn Ride.move_finger(edit self, pace: Pace) {
  claim if @book.crossed_since(old @book) is some(cell) {
    is_first_time = @book.reader().crossed > old @book.reader().crossed
    @crossings.first() == Crossing { dots: signs.bits(cell.dots), pours: is_first_time }
      and @crossings.size == old @crossings.size + 1
  } else {
    @crossings.size == old @crossings.size
  }

  is_unread = @book.reader().current == @book.reader().crossed
  if @book.step(pace) is some(cell) {
    @crossings.insert(0, Crossing { dots: signs.bits(cell.dots), pours: is_unread })
  }
}

fn Ride.ease_print(edit self) {
  @cells_back = mix(@cells_back, F32(@book.reader().crossed - @book.reader().current), 0.2)
}

// A new line's print begins in its usual place, and none of the last line's letters pour into it.
fn Ride.reset_print(edit self) {
  @cells_back = 0
  for edit crossing in @crossings { crossing.pours = false }
}

// Since the last step, the bus has gone this many `legs`, and this many `cells` have gone past her
// finger other than by reading.
fn Ride.expose(edit self, legs: F32, cells: F32) {
  claim @crossings.size <= old @crossings.size and @book == old @book
  claim if (old @crossings).first() is some(newest) and newest.age == 0 {
    @crossings.first()?.dots == newest.dots and @crossings.first()?.pours == newest.pours
  }

  for edit crossing in @crossings { crossing.age += step_seconds }
  @crossings.retain(crossing => crossing.age < crossing_seconds)
  for edit instant in @exposure {
    instant.legs_since += legs
    instant.cells_since += cells
  }

  @exposure.insert(0, Instant {
    bus: @sway.bus(),
    lap: @sway.lap(),
    slip: @sway.slip(@looseness),
    swings: @sway.swings(),
    leans: @sway.leans(),
    clock: fraction_of(@seconds / clock_period) * clock_period,
    along_leg: fraction_of(@progress().legs),
  })

  @exposure.truncate(exposure_steps)
}

fn fraction_of(number: F64) -> F32 { F32(number - number.floor()) }
