import ./reader { Reader }

fn run_for(edit ride: Ride, steps: Int, settings: Settings) {
  for _ in 0..steps { ride.step(settings) }
}

test "on a smooth road, she reads at the speed that's set" {
  settings = Settings { roughness: 0, speed: each(12, 60, 120) }
  var ride = Ride(settings)
  before = ride.book.reader().finger
  run_for(edit ride, 120, settings)
  expect ride.book.reader().finger - before == settings.speed * 200
  run_for(edit ride, 2000, settings)
  expect ride.potholes == 0
}

test "an anchored hand keeps the line still on the worst road, while the bus storms" {
  settings = Settings { roughness: 100, speed: 12, anchor: 100 }
  var ride = Ride(settings), widest_sway: F32 = 0
  for _ in 0..900 {
    ride.step(settings)
    expect not ride.book.reader().is_lost
    expect ride.exposure.all(instant => instant.slip == Pose {} and instant.cells_since == 0)
    widest_sway = max(widest_sway, ride.exposure[0].lap.y)
  }

  expect ride.potholes >= 3 and widest_sway > 20
}

test "half a second after a loose hand is anchored, no run of potholes throws it" {
  var ride = Ride(Settings { roughness: 100, speed: 12, anchor: 0 })
  anchored = Settings { roughness: 100, speed: 12, anchor: 100 }
  run_for(edit ride, 30, anchored)
  gap = each(1, 7, 35)
  for step in 0..200 {
    if step % gap == 0 { ride.hit_pothole(1) }
    ride.step(anchored)
    expect not ride.book.reader().is_lost
  }
}

test "a pothole throws a loose hand, which reads nothing until it's back, within two seconds" {
  settings = Settings { roughness: 0, speed: 120, anchor: 0 }
  var ride = Ride(settings)
  crossed = ride.book.reader().crossed
  ride.hit_pothole(1)
  run_for(edit ride, 10, settings)
  expect ride.book.reader().is_lost
  expect ride.exposure[0].slip.y > 10 and ride.exposure[10].cells_since.abs() > 0.5

  var steps = 10
  while ride.book.reader().is_lost {
    ride.step(settings)
    steps += 1
  }

  expect steps < 120 and ride.under_finger() == F32(crossed)
}

test "a loose hand is back within two seconds even if the pothole comes between lines" {
  settings = Settings { roughness: 0, speed: 120, anchor: 0 }
  var ride = Ride(settings)
  ride.hand_over(Reader.of("Hi") else panic("letters have signs"))
  run_for(edit ride, each(0..24) * 10, settings)
  ride.hit_pothole(1)
  run_for(edit ride, 10, settings)
  expect ride.book.reader().is_lost
  var steps = 10
  while ride.book.reader().is_lost {
    ride.step(settings)
    steps += 1
  }

  expect steps < 120
}

test "the slowest, loosest hand on the worst road still reads a cell between any two potholes" {
  settings = Settings { roughness: 100, speed: 12, anchor: 0 }
  var ride = Ride(settings)
  ride.hand_over(Reader.of("a".repeat(400)) else panic("a has a sign"))
  while ride.potholes < 2 { ride.step(settings) }
  for pothole in 2..60 {
    crossed = ride.book.reader().crossed
    while ride.potholes == pothole { ride.step(settings) }
    expect ride.book.reader().crossed > crossed
  }
}

test "however the sliders move, she feels each cell once and in order" (
  first: Settings,
  second: Settings,
) {
  var ride = Ride(first), felt = List<u32>()
  ride.hand_over(Reader.of("Abba") else panic("letters have signs"))
  while not (ride.book.is_on_message() and ride.book.reader().is_finished()) {
    ride.step(if felt.size % 2 == 0 { first } else { second })
    if ride.touches.first() is some(touch) and touch.age < 0.02 {
      felt.push(touch.dots)
      if felt.size == 3 { ride.hit_pothole(1) }
    }
  }

  expect felt == [32, 1, 3, 3, 1]
}

// Returns the dots of each cell that sends a ripple in the next ten seconds.
fn ripples_while_settling(edit ride: Ride, settings: Settings) -> List<u32> {
  var felt = List<u32>()
  for _ in 0..600 {
    ride.step(settings)
    if ride.touches.first() is some(touch) and touch.age < 0.02 { felt.push(touch.dots) }
  }

  felt
}

test "each press gives one ripple, whenever a pothole comes, and going back gives none" {
  settings = Settings { speed: 12, anchor: 0 }
  var ride = Ride(settings)
  ride.set_guided(true)
  ride.hand_over(Reader.of("abcdef") else panic("letters have signs"))
  expect ripples_while_settling(edit ride, settings) == []

  delay = each(0, 5, 45)
  for _ in 0..3 { ride.ask_next() }
  run_for(edit ride, delay, settings)
  ride.hit_pothole(1)
  expect ripples_while_settling(edit ride, settings) == [1, 3, 9]

  for _ in 0..2 { ride.go_back() }
  run_for(edit ride, delay, settings)
  ride.hit_pothole(1)
  expect ripples_while_settling(edit ride, settings) == []

  ride.set_guided(false)
  expect ripples_while_settling(edit ride, settings)[..3] == [3, 9, 25]
}

test "a press at a line's end turns it, even if a jolt has her hand off the page" {
  settings = Settings { roughness: 0, anchor: 0 }
  var ride = Ride(settings)
  ride.hand_over(Reader.of("a") else panic("a has a sign"))
  while ride.book.reader().printed != "a" { ride.step(settings) }
  ride.set_guided(true)
  ride.hit_pothole(1)
  run_for(edit ride, 10, settings)
  expect ride.is_thrown()
  for _ in 0..3 { ride.ask_next() }
  expect ripples_while_settling(edit ride, settings) == [] and ride.book.reader().printed == "O"
}
