import ./message { emboss }
import ./ride { Settings, run_for }
import ./sample_ride { at_every_step }
import ./typeface { even_metrics }

// The letters that are drawn, from left to right, which have to be just those that she has read.
fn checked_letters(ride: Ride, metrics: [Metrics]) -> List<Letter> {
  drawn = set_in_type(ride, metrics, -1000).sorted_by(letter => letter.at.x)
  expect drawn.map(letter => letter.character) == ride.book.reader().printed
  drawn
}

test "the letters keep up, and in order, at her fastest with a loose hand on the worst road" {
  (settings, metrics) = (Settings { roughness: 100, speed: 120, anchor: 0 }, even_metrics())
  var ride = Ride(settings)
  for _ in 0..900 {
    ride.step(settings)
    _ = checked_letters(ride, metrics)
  }
}

test "across messages and lines, each letter is drawn once it's read, and falls only then" {
  metrics = even_metrics()

  // For each line's text, the step at which each of its letters was first seen.
  var first_seen = Map<List<u8>, List<Int>>(), step = 0
  at_every_step(ride => {
    step += 1
    drawn = checked_letters(ride, metrics)
    edit steps = first_seen.get_or_insert(ride.book.reader().text, [])
    while steps.size < drawn.size { steps.push(step) }
    for k, letter in drawn {
      // She's a letter or more into the story when a ride begins.
      if steps[k] == 1 { continue }
      expect (letter.age - min(F32(step - steps[k] + 1) / 60, 1.5)).abs() < 0.001
      if ride.book.slide() == 0 { expect letter.shine > 0.5 }
    }
  })
}

test "at every step, the captioned cell's letter stands out if it has one, and no other does" {
  metrics = even_metrics()
  at_every_step(ride => {
    reader = ride.book.reader()
    behind = reader.cells[..reader.current]
    has_letter = ride.book.caption() != "" and behind.last()?.print is not none
    for k, letter in set_in_type(ride, metrics, -1000).reversed() {
      expect (letter.light.g > 2)
        == (has_letter and k + 1 == behind.count(cell => cell.print is not none))
    }
  })
}

test "however far she goes back on the longest line, the captioned letter is in full view" {
  settings = Settings { roughness: 0, speed: 120 }
  metrics = even_metrics(width: 1)
  left: F32 = each(-52, -82)
  var ride = Ride(settings)
  ride.hand_over(emboss("@W".repeat(100)))
  while ride.book.reader().printed.size < 200 { ride.step(settings) }
  ride.set_guided(true)
  for back in 0..200 {
    run_for(edit ride, 40, settings)
    drawn = set_in_type(ride, metrics, left)
    letter = drawn.first_where(one => one.light.g > 2) else panic("no letter stands out")
    expect letter.character == "W@"[back % 2] and letter.shine > 0.79

    // The print only moves once it has to.
    expect (letter.at.x - max(-11 - 6.4 * F32(back + 1), left + 16)).abs() < 0.1
    for _ in 0..2 { ride.go_back() }
  }
}
