import shading { vec3, white }

const at_rest = Instant {
  bus: Pose {},
  lap: Pose {},
  slip: Pose {},
  swings: Vec3.zero(),
  leans: Vec3.zero(),
  clock: 0,
  along_leg: 0,
}

// The kinds of grain that her fingertip sees out of their places at this instant.
fn moved_at(instant: Instant) -> List<Mount> {
  Mount.all.filter(mount => {
    grain = Grain { at: vec2(100, 200), pivot: vec2(100, 150), light: white, radius: 1, mount }
    spark_of(grain, aboard, instant)?.at != spark_of(grain, aboard, at_rest)?.at
  })
}

test "when her lap is thrown, an anchored hand sees everything move but herself" {
  moved = moved_at(Instant { ..at_rest, lap: Pose { y: 20 } })
  expect Mount.all.filter(mount => not moved.has(mount)) == [:hand, :lap]
}

test "a hand that stays with the bus sees only her lap move" {
  expect moved_at(Instant { ..at_rest, lap: Pose { y: 20 }, slip: Pose { y: 20 } }) == [:lap]
}

test "each thing that has a motion of its own follows it" {
  expect moved_at(Instant { ..at_rest, swings: vec3(1, 1, 1) }) == [:strap]
  expect moved_at(Instant { ..at_rest, leans: vec3(1, 1, 1) }) == [:stander]
  expect moved_at(Instant { ..at_rest, along_leg: 0.01 }) == [:wheel]
  expect moved_at(Instant { ..at_rest, clock: 0.2 }) == [:dog_tail, :big_wheel, :firework]
  expect moved_at(Instant { ..at_rest, bus: Pose { y: 9 } }) == [:street, :big_wheel, :firework]
}
