test "the bus comes to rest at each stop in turn, and goes around again" {
  for leg, title in [
    "Harp Bridge", "The Fairground", "Glass Quarter", "Linden Park", "Home", "Library Square",
    "Harp Bridge",
  ] {
    (moving, waiting) = (progress_at(F64(leg) * 26.0 + 10.0), progress_at(F64(leg) * 26.0 + 23.0))
    expect moving.stop.title == title and moving.speed == 1 and not moving.is_waiting
    expect waiting.stop.title == title and waiting.speed == 0 and waiting.is_waiting
    expect (waiting.legs - F64(leg + 1)).abs() < 1e-9
  }
}

test "the bus covers ground at the speed that it reports" (hundredths: u16) {
  seconds = F64(hundredths) / 100.0
  covered = progress_at(seconds + 0.001).legs - progress_at(seconds).legs
  expect (covered * 17500.0 - F64(progress_at(seconds).speed)).abs() < 0.001
}
