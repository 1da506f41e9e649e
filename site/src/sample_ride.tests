// A ride with all that can happen to a line, for tests of what's drawn.
import ./message { emboss }
import ./ride { Ride, Settings, touch_now }

// On the worst road, a message interrupts the first line, and another waits for that. She then
// reads on, well into the second line. On some of the rides, a restless visitor guides her at
// first, and may also touch cells.
pub fn at_every_step(check: fn(Ride)) {
  settings = Settings { roughness: 100, speed: 110, anchor: each(0, 100) }
  var ride = Ride(settings)
  (guided_steps, does_touch) = each((0, false), (1500, false), (1500, true))
  for step in 0..3000 + guided_steps {
    if step < guided_steps { guide(edit ride, step) }
    if step < guided_steps and does_touch { touch(edit ride, step) }
    if step == guided_steps { ride.set_guided(false) }
    if step == 30 { ride.hand_over(emboss("Why (not)?")) }
    if step == 120 { ride.hand_over(emboss("BUS 4b & home")) }
    if step % 170 == 169 { ride.hit_pothole(1) }
    ride.step(settings)
    check(ride)
    if ride.book.reader().printed == "Its streets drifted" { return }
  }

  panic("she never got there")
}

// The presses come so fast that a line is turned while its last letters are still falling.
fn guide(edit ride: Ride, step: Int) {
  if step == 0 { ride.set_guided(true) }
  if step % 150 >= 147 { ride.go_back() } else { ride.ask_next() }
}

// By turns, a cell that's behind her finger and one that's ahead of it.
fn touch(edit ride: Ride, step: Int) {
  if step % 20 != 0 { return }
  index = ride.book.reader().finger / 1000 + (if step % 40 == 0 { -3 } else { 5 })
  if 0 <= index < ride.book.reader().cells.size { touch_now(edit ride, index) }
}
