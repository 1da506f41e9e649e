// Where her fingertip sees each grain of the bus and the street.
import gpu
import graphics { RenderPass }
import math { tau }
import shading { Vec2, Vec3, direction, exp, fract, smoothstep, vec2 }
import ./bus
import ./ride { Instant }
import ./sketch { Grain, Mount }
import ./streaks { Spark, View }
import ./sway { Pose, turned }

// Where her fingertip is in the bus. Everything else seems to turn about this.
pub const fingertip = vec2(0, 146)

// The road is bent into an arc over the enlarged fingertip, as a fisheye lens would bend it.
const arc_center = vec2(0, 116)
const arc_radius = 135.0
const centimeters_per_radian = 1120.0

// Nothing shows that's farther than this along the street, ahead of her or behind.
pub const sight = 900.0

const wheel_turns_per_leg = 18

// Some grains that pass by together. They're now `offset` ahead of her, and go back by
// `pace` in each leg of the route. The turns are how far the wheels have gone around.
pub data Layer { offset: F32 = 0, pace: F32 = 0, wheel_turns: F32 = 0 }

pub fn aboard(legs: F64) -> Layer {
  Layer { wheel_turns: F32(legs - legs.floor()) * wheel_turns_per_leg }
}

// This keeps small shapes true, so that people lean with the arc and aren't squashed by it.
pub fn through_lens(at: Vec2) -> Vec2 {
  outward = direction(at.x / centimeters_per_radian - tau / 4)
  arc_center + outward * (arc_radius * exp(at.y / centimeters_per_radian))
}

// How each thing has moved, as seen from her hand.
fn pose_of(mount: Mount, instant: Instant) -> Pose {
  match mount {
    :hand => Pose {}
    :lap => instant.slip
    :cabin | :strap | :stander | :wheel => instant.slip - instant.lap
    :street | :big_wheel => instant.slip - instant.lap - instant.bus
  }
}

fn angle_of(grain: Grain, layer: Layer, instant: Instant) -> F32 {
  match grain.mount {
    :strap => one_of(instant.swings, grain.pivot)
    :stander => one_of(instant.leans, grain.pivot) * (grain.at.y - grain.pivot.y) / 150
    :wheel => (instant.legs_since * wheel_turns_per_leg - layer.wheel_turns) * tau
    :big_wheel => layer.wheel_turns * tau
    else => 0
  }
}

fn one_of(angles: Vec3, pivot: Vec2) -> F32 {
  choice = fract(pivot.x * 0.0095) * 3
  if choice < 1 { angles.x } else if choice < 2 { angles.y } else { angles.z }
}

fn spark_of(grain: Grain, layer: Layer, instant: Instant) -> Spark? {
  if (grain.at.x + layer.offset).abs() > sight + layer.pace * 0.04 { return none }
  at = turned(grain.at, grain.pivot, angle_of(grain, layer, instant))
    + vec2(layer.offset + instant.legs_since * layer.pace, 0)
  clearness = if layer.pace == 0 {
    1
  } else {
    bus.clearness_at(at) * smoothstep(sight, sight - 200, at.x.abs())
  }

  Spark {
    at: through_lens(pose_of(grain.mount, instant).move(at, fingertip)),
    light: grain.light * clearness,
    radius: grain.radius,
  }
}

pub fn draw(
  edit pass: RenderPass,
  view: View,
  grains: gpu.Buffer<Grain>,
  layer: Layer,
  exposure: gpu.Buffer<Instant>,
) {
  streaks.draw(
    edit pass,
    view,
    grains.size,
    (grain, age) => spark_of(grains.items()[grain], layer, exposure.items()[age]),
  )
}
