fn run_for(edit sway: Sway, steps: Int) {
  for _ in 0..steps { sway.step(0.0, 0, 0) }
}

test "a pothole throws her lap, and dies away" {
  var sway = Sway {}
  sway.hit_pothole(1, 1)
  run_for(edit sway, 8)
  expect sway.lap().y > 15 and sway.upset() > 20
  run_for(edit sway, 180)
  expect sway.lap().y.abs() < 0.1 and sway.upset() < 0.1
}

test "no run of potholes can shake the bus apart" {
  var sway = Sway {}
  gap = each(1..70)
  for _ in 0..40 {
    sway.hit_pothole(1, 1)
    run_for(edit sway, gap)
    expect sway.lap().y.abs() < 60 and sway.swings().max_abs_component() < 2
  }
}

test "straps swing back as the bus pulls away" {
  var sway = Sway {}
  for _ in 0..30 { sway.step(0.0, 0, 0.4) }
  expect turned(vec2(0, -1), Vec2.zero(), sway.swings().x).x < -0.3
}
