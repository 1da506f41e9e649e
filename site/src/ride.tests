import ./reader { reader_of }

pub fn run_for(edit ride: Ride, steps: Int, settings: Settings) {
  for _ in 0..steps { ride.step(settings) }
}

// A touch that takes effect as it begins, as a click does.
pub fn touch_now(edit ride: Ride, cell: Size?) {
  ride.touch(Touch { cell, lines_turned: ride.book.lines_turned })
}

test "on a smooth road, she reads at the speed that's set" {
  settings = Settings { roughness: 0, speed: each(12, 60, 120) }
  var ride = Ride(settings)
  before = ride.book.reader().finger
  run_for(edit ride, 120, settings)
  expect ride.book.reader().finger - before == settings.speed * 200
  run_for(edit ride, 2000, settings)
  expect ride.potholes == 0
}

test "an anchored hand keeps the line still on the worst road, while the bus storms" {
  settings = Settings { roughness: 100, speed: 12, anchor: 100 }
  var ride = Ride(settings), widest_sway: F32 = 0
  for _ in 0..900 {
    ride.step(settings)
    expect not ride.book.reader().is_seeking
    expect ride.exposure.all(instant => instant.slip == Pose {} and instant.cells_since == 0)
    widest_sway = max(widest_sway, ride.exposure[0].lap.y)
  }

  expect ride.potholes >= 3 and widest_sway > 20
}

test "half a second after a loose hand is anchored, no run of potholes throws it" {
  var ride = Ride(Settings { roughness: 100, speed: 12, anchor: 0 })
  anchored = Settings { roughness: 100, speed: 12, anchor: 100 }
  run_for(edit ride, 30, anchored)
  gap = each(1, 7, 35)
  for step in 0..200 {
    if step % gap == 0 { ride.hit_pothole(1) }
    ride.step(anchored)
    expect not ride.book.reader().is_seeking
  }
}

// Returns how many steps it takes her to find her place.
fn steps_until_back(edit ride: Ride, settings: Settings) -> Int {
  var steps = 0
  while ride.book.reader().is_seeking {
    ride.step(settings)
    steps += 1
  }

  steps
}

test "a pothole throws a loose hand, which reads nothing until it's back, within two seconds" {
  settings = Settings { roughness: 0, speed: 120, anchor: 0 }
  var ride = Ride(settings)
  crossed = ride.book.reader().crossed
  ride.hit_pothole(1)
  run_for(edit ride, 10, settings)
  expect ride.book.reader().is_seeking
  expect ride.exposure[0].slip.y > 10 and ride.exposure[10].cells_since.abs() > 0.5
  expect 10 + steps_until_back(edit ride, settings) < 120
  expect ride.under_finger() == F32(crossed)
}

test "a loose hand is back within two seconds even if the pothole comes between lines" {
  settings = Settings { roughness: 0, speed: 120, anchor: 0 }
  var ride = Ride(settings)
  ride.hand_over(reader_of("Hi"))
  run_for(edit ride, each(0..24) * 10, settings)
  ride.hit_pothole(1)
  run_for(edit ride, 10, settings)
  expect ride.book.reader().is_seeking
  expect 10 + steps_until_back(edit ride, settings) < 120
}

test "the slowest, loosest hand on the worst road still reads a cell between any two potholes" {
  settings = Settings { roughness: 100, speed: 12, anchor: 0 }
  var ride = Ride(settings)
  ride.hand_over(reader_of("a".repeat(400)))
  while ride.potholes < 2 { ride.step(settings) }
  for pothole in 2..60 {
    crossed = ride.book.reader().crossed
    while ride.potholes == pothole { ride.step(settings) }
    expect ride.book.reader().crossed > crossed
  }
}

test "however the sliders move, she feels each cell once and in order" (
  first: Settings,
  second: Settings,
) {
  var ride = Ride(first), felt = List<u32>()
  ride.hand_over(reader_of("Abba"))
  while not (ride.book.is_on_message() and ride.book.reader().is_finished()) {
    ride.step(if felt.size % 2 == 0 { first } else { second })
    if ride.crossings.first() is some(crossing) and crossing.age < 0.02 {
      felt.push(crossing.dots)
      if felt.size == 3 { ride.hit_pothole(1) }
    }
  }

  expect felt == [32, 1, 3, 3, 1]
}

// Returns the dots of each cell that sends a ripple in the next ten seconds.
fn ripples_while_settling(edit ride: Ride, settings: Settings) -> List<u32> {
  var felt = List<u32>()
  for _ in 0..600 {
    ride.step(settings)
    if ride.crossings.first() is some(crossing) and crossing.age < 0.02 { felt.push(crossing.dots) }
  }

  felt
}

test "each press gives one ripple, whenever a pothole comes, and going back gives none" {
  settings = Settings { speed: 12, anchor: 0 }
  var ride = Ride(settings)
  ride.set_guided(true)
  ride.hand_over(reader_of("abcdef"))
  expect ripples_while_settling(edit ride, settings) == []

  delay = each(0, 5, 45)
  for _ in 0..3 { ride.ask_next() }
  run_for(edit ride, delay, settings)
  ride.hit_pothole(1)
  expect ripples_while_settling(edit ride, settings) == [1, 3, 9]

  for _ in 0..2 { ride.go_back() }
  run_for(edit ride, delay, settings)
  ride.hit_pothole(1)
  expect ripples_while_settling(edit ride, settings) == []

  ride.set_guided(false)
  expect ripples_while_settling(edit ride, settings)[..3] == [3, 9, 25]
}

test "a press at a line's end turns it, even if a jolt has her hand off the page" {
  settings = Settings { roughness: 0, anchor: 0 }
  var ride = Ride(settings)
  ride.hand_over(reader_of("a"))
  while ride.book.reader().printed != "a" { ride.step(settings) }
  ride.set_guided(true)
  ride.hit_pothole(1)
  run_for(edit ride, 10, settings)
  expect ride.is_thrown()
  for _ in 0..3 { ride.ask_next() }
  expect ripples_while_settling(edit ride, settings) == [] and ride.book.reader().printed == "O"
}

const slow_and_steady = Settings { roughness: 0, speed: 12, anchor: 100 }

// She has been guided over this many cells of a message, and has come to rest.
fn guided_over(text: Str, cells: Int, settings: Settings) -> Ride {
  var ride = Ride(settings)
  ride.set_guided(true)
  ride.hand_over(reader_of(text))
  run_for(edit ride, 100, settings)
  for _ in 0..cells { ride.ask_next() }
  expect ripples_while_settling(edit ride, settings).size == cells
  ride
}

test "she's at any cell that's touched within a second, and only unread ones ripple on the way" {
  // No cell that shows is more than seven from her finger, or nine from her place after a jolt.
  (text, read) = ("abcdefghi", each(0..=9))
  var start = guided_over(text, read, slow_and_steady)
  for _ in 0..each(0, 3, 9) { start.go_back() }
  run_for(edit start, 30, slow_and_steady)
  for index in 0..9 {
    var ride = copy start
    touch_now(edit ride, index)
    run_for(edit ride, 59, slow_and_steady)
    expect ride.book.reader().finger == (index + 1) * 1000 and ride.book.captioned() == index
    expect ride.book.reader().printed == text[..max(read, index + 1)]
    expect ride.crossings.size == max(index + 1 - read, 0) and ride.potholes == 0
  }
}

test "after hurrying to a cell, she takes the next at her reading speed" {
  var ride = guided_over("abcdef", 0, slow_and_steady)
  touch_now(edit ride, 2)
  ride.ask_next()
  while ride.book.captioned() != 2 { ride.step(slow_and_steady) }
  run_for(edit ride, 25, slow_and_steady)
  expect ride.book.reader().finger == 3500
}

// She has read the a, and is a tenth of a second into hurrying to the f.
fn hurrying_to_f() -> Ride {
  var ride = guided_over("abcdefgh", 1, slow_and_steady)
  touch_now(edit ride, 5)
  run_for(edit ride, 6, slow_and_steady)
  ride
}

test "a press that comes while she hurries counts from the touched cell" {
  var ride = hurrying_to_f()
  (backs, nexts, caption, printed) = each(
    (1, 0, "Dots 1-5: letter e", "abcdef"),
    (2, 0, "Dots 1-4-5: letter d", "abcdef"),
    (0, 1, "Dots 1-2-4-5: letter g", "abcdefg"),
  )

  for _ in 0..backs { ride.go_back() }
  for _ in 0..nexts { ride.ask_next() }
  run_for(edit ride, 300, slow_and_steady)
  expect ride.book.caption() == caption and ride.book.reader().printed == printed
}

test "switched off while she hurries, she gets there in time, and reads on at her speed" {
  var ride = hurrying_to_f()
  ride.set_guided(false)
  run_for(edit ride, 54, slow_and_steady)
  expect ride.book.reader().printed == "abcdef"

  // She got there 20 steps after the touch, and a cell takes 50.
  for (steps, printed) in [(9, "abcdef"), (1, "abcdefg"), (49, "abcdefg"), (1, "abcdefgh")] {
    run_for(edit ride, steps, slow_and_steady)
    expect ride.book.reader().printed == printed
  }
}

test "another touch takes over at once, and drops the presses that were waiting" {
  var ride = hurrying_to_f()
  for _ in 0..2 { ride.go_back() }
  ride.ask_next()
  (index, caption, printed) =
    each((0, "Dot 1: letter a", "ab"), (3, "Dots 1-4-5: letter d", "abcd"))
  touch_now(edit ride, index)
  run_for(edit ride, 300, slow_and_steady)
  expect ride.book.caption() == caption and ride.book.reader().printed == printed
}

test "a touch drops her presses, and switched off she reads on from its cell" {
  var ride = guided_over("abcdef", 6, slow_and_steady)
  touch_now(edit ride, 1)
  expect ripples_while_settling(edit ride, slow_and_steady) == []
  for _ in 0..4 { ride.ask_next() }
  touch_now(edit ride, 2)
  expect ripples_while_settling(edit ride, slow_and_steady) == []
  expect ride.book.caption() == "Dots 1-4: letter c"
  ride.set_guided(false)
  for dots in [25, 17, 11] {
    run_for(edit ride, 50, slow_and_steady)
    expect ride.crossings[0].dots == dots and ride.book.reader().printed == "abcdef"
  }
}

test "whenever a pothole comes, she ends up at the cell that was touched" {
  settings = Settings { roughness: 0, anchor: 0 }
  var ride = guided_over("abcdefghi", 6, settings)
  (index, caption, unread) = each((1, "Dots 1-2: letter b", 0), (7, "Dots 1-2-5: letter h", 2))
  pothole_step = each(0, 20, 23, 26, 40)
  for step in 0..=40 {
    if step == 20 { touch_now(edit ride, index) }
    if step == pothole_step { ride.hit_pothole(1) }
    ride.step(settings)
  }

  so_far = ride.crossings.size
  expect so_far + ripples_while_settling(edit ride, settings).size == unread
  expect ride.book.caption() == caption and ride.book.reader().finger == (index + 1) * 1000
}

test "a touch hits a pothole unless it's on a cell while she's guided, even one that's sliding" {
  var ride = guided_over("hi", 2, slow_and_steady)
  touch_now(edit ride, none)
  expect ripples_while_settling(edit ride, slow_and_steady) == []
  expect ride.potholes == 1 and ride.book.caption() == "Dots 2-4: letter i"
  ride.ask_next()
  run_for(edit ride, 10, slow_and_steady)
  touch_now(edit ride, 0)
  expect ripples_while_settling(edit ride, slow_and_steady) == []
  expect ride.potholes == 1 and not ride.book.is_on_message()
  ride.set_guided(false)
  touch_now(edit ride, 0)
  expect ride.potholes == 2
}

test "a touch on a cell whose line has slid away does nothing, unless she's switched off by then" {
  var ride = guided_over("hi", 2, slow_and_steady)
  late = Touch { cell: 0, lines_turned: ride.book.lines_turned }
  ride.ask_next()
  run_for(edit ride, 100, slow_and_steady)
  ride.touch(late)
  run_for(edit ride, 100, slow_and_steady)
  expect ride.potholes == 0 and not ride.book.is_on_message() and ride.book.reader().crossed == 0
  ride.touch(Touch { ..late, cell: none })
  expect ride.potholes == 1
  ride.set_guided(false)
  ride.touch(late)
  expect ride.potholes == 2
}
