// How the road shakes the bus and everything in it. Lengths are in centimeters, with y running up.
import math { tau }
import shading { Vec2, Vec3, direction, sin, vec2, vec3 }

pub const step_seconds = 1.0 / 60.0

// How far something has moved from where it rests, and how far it has turned, in radians.
pub data Pose { x: F32 = 0, y: F32 = 0, turn: F32 = 0 }
pub Pose is vector

pub fn Pose.move(self, point: Vec2, pivot: Vec2) -> Vec2 {
  turned(point, pivot, @turn) + vec2(@x, @y)
}

pub fn turned(point: Vec2, pivot: Vec2, angle: F32) -> Vec2 {
  pivot + (point - pivot).rotate(direction(angle))
}

// Three springs side by side. They ring at different rates, so together they trace loops.
// `owed` is the part of a kick that's still to come. Spreading it out keeps kinks out of the
// streaks.
type Springs {
  hertz: Vec3,
  damping: F32,
  offset: Vec3 = Vec3.zero(),
  velocity: Vec3 = Vec3.zero(),
  owed: Vec3 = Vec3.zero(),
}

fn Springs.step(edit self, rest: Vec3) {
  pull = (rest - @offset) * @hertz * @hertz * (tau * tau)
  @velocity += (pull - @velocity * (2 * @damping)) * step_seconds + @owed * 0.25
  @owed *= 0.75
  @offset += @velocity * step_seconds
}

// A kick mostly replaces the motion that's there, so that a run of them can't build up.
fn Springs.kick(edit self, reach: Vec3) {
  @owed = (reach - @offset * 0.5) * @hertz * tau - @velocity * 0.7
}

fn Springs.pose(self) -> Pose { Pose { x: @offset.x, y: @offset.y, turn: @offset.z } }

// `jolt` is what potholes do to her lap, and `rumble` is what the rest of the road does.
pub type Sway {
  body: Springs = Springs { hertz: vec3(0.9, 1.25, 1.05), damping: 1.8 },
  jolt: Springs = Springs { hertz: vec3(1.15, 1.7, 0.95), damping: 2.3 },
  straps: Springs = Springs { hertz: vec3(0.85, 0.97, 1.1), damping: 0.7 },
  standers: Springs = Springs { hertz: vec3(0.5, 0.62, 0.74), damping: 1.3 },
  rumble: Pose = Pose {},
}

pub fn Sway.new() -> Sway { Sway {} }

// `roughness` is 0.0 on a smooth road or at rest, and `push` is how fast the bus is gaining speed.
pub fn Sway.step(edit self, seconds: F64, roughness: F32, push: F32) {
  @rumble = Pose {
    x: wave(seconds, 0.62) * 22 + wave(seconds, 0.27) * 12,
    y: wave(seconds + 0.4, 0.62) * 15 + wave(seconds, 1.07) * 6,
    turn: wave(seconds, 0.53) * 0.06 + wave(seconds, 0.23) * 0.025,
  } * roughness

  nudge = vec3(wave(seconds, 0.7), wave(seconds, 0.81), wave(seconds, 0.93)) * roughness
  @body.step(vec3(0, nudge.y * 4, push * 0.03))
  @jolt.step(Vec3.zero())
  @straps.step(nudge * 0.2 - push * 0.8)
  @standers.step(nudge * 0.05 + push * 0.16)
}

fn wave(seconds: F64, hertz: F64) -> F32 { F32((seconds * hertz * tau).sin()) }

// `depth` goes up to 1.0, and `slant` from -1.0 to 1.0 says which way the pothole throws her.
pub fn Sway.hit_pothole(edit self, depth: F32, slant: F32) {
  @body.kick(vec3(-8, -16, -0.035) * depth)
  @jolt.kick(vec3(slant * 30, 30, slant * -0.11) * depth)
  @straps.kick(vec3(0.9, -0.7, 0.8) * depth)
  @standers.kick(vec3(-0.12, 0.09, -0.1) * depth)
}

// The bus, as seen from the street.
pub fn Sway.bus(self) -> Pose { @body.pose() }

// Her lap and her book, as seen from the bus.
pub fn Sway.lap(self) -> Pose { @rumble + @jolt.pose() }

// Her book, as seen from her hand. Even a loose hand follows most of the rumble.
pub fn Sway.slip(self, looseness: F32) -> Pose { (@rumble * 0.1 + @jolt.pose()) * looseness }

// How far the last pothole is still throwing her lap, wherever it is in its swing.
pub fn Sway.upset(self) -> F32 {
  swing = @jolt.velocity / (@jolt.hertz * tau)
  (@jolt.offset.xy().length_squared() + swing.xy().length_squared()).sqrt()
}

// Three angles each, so that neighbors needn't move together.
pub fn Sway.swings(self) -> Vec3 { @straps.offset }
pub fn Sway.leans(self) -> Vec3 { @standers.offset }
