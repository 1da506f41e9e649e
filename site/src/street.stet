// What goes by outside: the town in the distance, and the streetlights and the road nearby.
import gpu
import graphics { RenderPass }
import shading { vec2 }
import ./colors { amber, blue, cream, ice, violet }
import ./outlines { curve }
import ./ride { Instant }
import ./route { Stop }
import ./scenery { Layer, sight }
import ./sketch { Grain, Sketch }
import ./streaks { View }
import ./town

// The street is made of stretches that are as long as she can see, so two are enough at any time.
const stretch_length = 2 * sight

// The roadside is nearer than the town, and so goes by this many times as fast.
const roadside_stretches_per_leg = 5

pub type Street { roadside: gpu.Buffer<Grain>, town: List<gpu.Buffer<Grain>> }

pub fn Street.new() -> Street {
  Street {
    roadside: gpu.Buffer.of(roadside()),
    town: Stop.all.map(stop => gpu.Buffer.of(town.around(stop))),
  }
}

pub fn roadside() -> List<Grain> {
  var art = Sketch()
  art.place(:street, 0, 0)
  art.stroke([vec2(-sight, 0), vec2(sight, 0)], violet, density: 0.6)
  for _ in 0..900 {
    art.dot(
      vec2(art.between(-sight, sight), art.between(0, 1).powi(2) * -24),
      blue.mix(violet, art.between(0, 1)),
    )
  }

  for (x, size, light) in [
    (-620, 1.0, amber),
    (-200, 0.92, ice),
    (170, 1.0, amber),
    (600, 0.92, cream),
  ] {
    art.place(:street, F32(x), 0, size: F32(size))
    art.stroke(curve("0 0, 0 360, 0 404, 30 410, 46 396"), ice * 0.4, density: 0.7)
    art.stroke(curve("34 388, 46 402, 58 388"), ice * 0.6)
    art.lamp(vec2(46, 385), 10, light * 2)
  }

  art.grains
}

pub fn Street.draw(
  self,
  edit pass: RenderPass,
  view: View,
  legs: F64,
  exposure: gpu.Buffer<Instant>,
) {
  for (number, offset) in stretches_in_sight(legs) {
    layer = Layer { offset, pace: stretch_length }
    scenery.draw(edit pass, view, @town[Int(route.stop_at(number))], layer, exposure)
  }

  for (_, offset) in stretches_in_sight(legs * roadside_stretches_per_leg) {
    layer = Layer { offset, pace: stretch_length * roadside_stretches_per_leg }
    scenery.draw(edit pass, view, @roadside, layer, exposure)
  }
}

// The numbers of the stretches behind her and ahead of her, and how far ahead each one's middle is.
fn stretches_in_sight(passed: F64) -> [(Int, F32); 2] {
  (behind, part) = (passed.to_int_clamped(), F32(passed - passed.floor()))
  [(behind, -part * stretch_length), (behind + 1, (1 - part) * stretch_length)]
}

expect stretches_in_sight(2.25) == [(2, -450), (3, 1350)]
