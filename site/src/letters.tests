import ./ride { Settings }
import ./sample_ride { at_every_step }

test "at every step, the letters that are drawn are those that she has read, from left to right" {
  settings = Settings { roughness: 100, speed: 120, anchor: 0 }
  metrics = List.filled(128, Metrics { width: 0.5, ink: 0.1 })
  var ride = Ride(settings)
  for _ in 0..900 {
    ride.step(settings)
    drawn = set_in_type(ride, metrics, -1000).sorted_by(letter => letter.at.x)
    expect drawn.map(letter => letter.character) == ride.book.reader().printed
  }
}

test "across messages and lines, each letter is drawn once it's read, and falls only then" {
  metrics = List.filled(128, Metrics { width: 0.5, ink: 0.1 })

  // For each line's text, the step at which each of its letters was first seen.
  var first_seen = Map<List<u8>, List<Int>>(), step = 0
  at_every_step(ride => {
    step += 1
    reader = ride.book.reader()
    drawn = set_in_type(ride, metrics, -1000).sorted_by(letter => letter.at.x)
    expect drawn.map(letter => letter.character) == reader.printed

    edit steps = first_seen.get_or_insert(reader.text, [])
    while steps.size < drawn.size { steps.push(step) }
    for k, letter in drawn {
      // She's a letter or more into the story when a ride begins.
      if steps[k] == 1 { continue }
      expect (letter.age - min(F32(step - steps[k] + 1) / 60, 1.5)).abs() < 0.001
      if ride.book.slide() == 0 { expect letter.shine > 0.5 }
    }
  })
}
