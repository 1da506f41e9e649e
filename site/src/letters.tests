import ./ride { Settings }

test "at every step, the letters that are drawn are those that she has read, from left to right" {
  settings = Settings { roughness: 100, speed: 120, anchor: 0 }
  metrics = List.filled(128, Metrics { width: 0.5, ink: 0.1 })
  var ride = Ride(settings)
  for _ in 0..900 {
    ride.step(settings)
    drawn = set_in_type(ride, metrics, -1000).sorted_by(letter => letter.at.x)
    expect drawn.map(letter => letter.character) == ride.book.reader().printed
  }
}
