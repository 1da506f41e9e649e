import shading { Camera2d }
import ./message { emboss }
import ./ride { Settings, run_for }
import ./typeface { even_metrics }

const settings = Settings { roughness: 0, speed: 120, anchor: 100 }

// She has read the story's first line, and then been guided back by this many cells.
fn gone_back(cells: Int) -> Ride {
  var ride = Ride(settings)
  while not ride.book.reader().is_finished() { ride.step(settings) }
  ride.set_guided(true)
  for _ in 0..cells { ride.go_back() }
  run_for(edit ride, 100, settings)
  ride
}

// The percentage of its light that a ridge keeps there, in a wide window, with letters 3.2 wide.
fn light_at(ride: Ride, x: F32, y: F32) -> F32 {
  view = View { camera: Camera2d { top_left: vec2(-100, -85), size: vec2(200, 112) }, pixel: 0.2 }
  print = letters.overhang_of(ride, even_metrics(), view)
  grain = Spark { at: vec2(x, y), light: rgb(100, 100, 100), radius: 0.17 }
  pressed(grain, [], [], ride.book.is_guided, print).light.r.round()
}

test "the ridges behind the print are as dim as those behind the dots, and only there" {
  // The print ends at 7.6, partway over her finger.
  ride = gone_back(22)
  expect light_at(ride, 0, 0) == 15
  expect light_at(ride, each(-8, 7.5), each(11.8, 15, 18)) == 15
  expect light_at(ride, 10, 15) == 100 and light_at(ride, 0, each(9, 21)) == 100
}

test "switched off, they stay dim behind the print until it's back in its place" {
  var ride = gone_back(40)
  ride.set_guided(false)
  run_for(edit ride, 10, settings)
  expect light_at(ride, 0, 0) == 100 and light_at(ride, 20, 15) == 15
  run_for(edit ride, 150, settings)
  expect light_at(ride, each(-11, 0, 20), 15) == 100
}

test "print that's in its usual place dims nothing, even while she's guided" {
  expect light_at(gone_back(each(0, 10)), each(-11, 0, 20), 15) == 100
}

test "the ridges come back as the print slides away" {
  var ride = gone_back(40)
  ride.hand_over(emboss("hi"))
  while ride.book.slide() > -1 { ride.step(settings) }
  expect light_at(ride, 0, 15) == 100
}
