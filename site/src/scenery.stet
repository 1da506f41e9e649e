// Where her fingertip sees each grain of the bus and the street.
import gpu
import graphics { RenderPass }
import math { tau }
import shading { Vec2, Vec3, direction, exp, fract, sin, smoothstep, vec2 }
import ./bus
import ./ride { Instant, clock_period }
import ./sketch { Grain, Mount }
import ./streaks { Spark, View }
import ./sway { Pose, turned }

// Where her fingertip is in the bus. Everything else seems to turn about this.
pub const fingertip = vec2(0, 146)

// The road is bent into an arc over the enlarged fingertip, as a fisheye lens would bend it.
const arc_center = vec2(0, 116)
const arc_radius = 135.0
const centimeters_per_radian = 1120.0

// Nothing shows that's farther than this along the street, ahead of her or behind.
pub const sight = 900.0

const wheel_turns_per_leg = 18

// Each of these repeats a whole number of times before the clock starts over, so none jumps then.
const big_wheel_seconds = clock_period / 2
const firework_seconds = clock_period / 25
const wag_seconds = clock_period / 120

// Some grains that pass by together. They're now `offset` ahead of her, and go back by `pace` in
// each leg of the route.
pub data Layer { offset: F32, pace: F32 }

pub const aboard = Layer { offset: 0, pace: 0 }

// This keeps small shapes true, so that people lean with the arc and aren't squashed by it.
fn through_lens(at: Vec2) -> Vec2 {
  outward = direction(at.x / centimeters_per_radian - tau / 4)
  arc_center + outward * (arc_radius * exp(at.y / centimeters_per_radian))
}

// How each thing has moved, as seen from her hand.
fn pose_of(mount: Mount, instant: Instant) -> Pose {
  match mount {
    :hand => Pose {}
    :lap => instant.slip
    :cabin | :strap | :stander | :wheel | :dog_tail => instant.slip - instant.lap
    :street | :big_wheel | :firework => instant.slip - instant.lap - instant.bus
  }
}

fn angle_of(grain: Grain, instant: Instant) -> F32 {
  match grain.mount {
    :strap => one_of(instant.swings, grain.pivot)
    :stander => one_of(instant.leans, grain.pivot) * (grain.at.y - grain.pivot.y) / 150
    :wheel => -instant.along_leg * wheel_turns_per_leg * tau
    :dog_tail => sin(instant.clock / wag_seconds * tau) * 0.3
    :big_wheel => instant.clock / big_wheel_seconds * tau
    else => 0
  }
}

// Things that hang side by side get different angles.
fn one_of(angles: Vec3, pivot: Vec2) -> F32 {
  choice = fract(pivot.x * 0.0095) * 3
  if choice < 1 { angles.x } else if choice < 2 { angles.y } else { angles.z }
}

// A firework opens quickly, and then droops and fades. It's dark for longer than an exposure, so
// no streak joins one burst to the next.
fn bursting(grain: Grain, clock: F32) -> Grain {
  age = fract(clock / firework_seconds + grain.pivot.x * 0.0052)
  Grain {
    ..grain,
    at: grain.at.mix(grain.pivot, (1 - age).powi(5)) - vec2(0, age * age * 24),
    light: grain.light * (2.5 * smoothstep(0, 0.04, age) * smoothstep(0.78, 0.3, age)),
  }
}

fn spark_of(sketched: Grain, layer: Layer, instant: Instant) -> Spark? {
  // A fast grain's tail is still in sight for a while after its head has gone.
  if (sketched.at.x + layer.offset).abs() > sight + layer.pace * 0.04 { return none }

  grain = if sketched.mount == :firework { bursting(sketched, instant.clock) } else { sketched }
  passed = vec2(layer.offset + instant.legs_since * layer.pace, 0)
  at = turned(grain.at, grain.pivot, angle_of(grain, instant)) + passed
  Spark {
    at: through_lens(pose_of(grain.mount, instant).move(at, fingertip)),
    light: if layer == aboard { grain.light } else { grain.light * clearness_outside(at) },
    radius: grain.radius,
  }
}

fn clearness_outside(at: Vec2) -> F32 {
  bus.clearness_at(at) * smoothstep(sight, sight - 200, at.x.abs())
}

pub fn draw(
  edit pass: RenderPass,
  view: View,
  grains: gpu.Buffer<Grain>,
  layer: Layer,
  exposure: gpu.Buffer<Instant>,
) {
  streaks.draw(
    edit pass,
    view,
    grains.size,
    (grain, age) => spark_of(grains.items()[grain], layer, exposure.items()[age]),
  )
}
