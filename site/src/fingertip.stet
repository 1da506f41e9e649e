// Her fingertip, enlarged. It's the still point, so only the dots that press into it can move it.
import gpu
import graphics { RenderPass }
import math { tau }
import shading { Vec2, cos, direction, exp, mix, noise, random, rgb, smoothstep, vec2 }
import ./letters { Overhang }
import ./line
import ./ride { Ride, crossing_seconds }
import ./streaks { Spark, View }

const grain_count = 16_000

const half_width = 12.5
const tip_length = 14.5
const shown_length = 32.0

// Her hand comes in from the lower right.
const tilt = -0.38

const ridge_spacing = 1.1
const ripple_speed = 15.0

const rose = rgb(0.7, 0.1, 0.22)
const peach = rgb(0.8, 0.2, 0.16)
const ripple_light = rgb(1.2, 1.0, 0.75)

// A ripple spreads from all of a cell's dots at once, so its ring begins with the cell's shape.
data Ripple { dots: [Vec2; 6], age: F32 }

// Scatters grains over the finger, and keeps those that land on the crest of a ridge.
pub fn ridges() -> List<Spark> {
  var grains = List<Spark>(), tries = 0
  while grains.size < grain_count {
    tries += 3
    at = vec2(mix(-15, 15, random(tries)), mix(-tip_length, shown_length, random(tries + 1)))
    edge = nearness_to_edge(at)
    if edge > 1 or (edge < 0.985 and cos(ridge_phase(at)) < 0.72) { continue }
    shine = (0.2 + edge.powi(8) * 0.16) * mix(0.5, 1.2, random(tries + 2)) * smoothstep(27, 8, at.y)
    grains.push(Spark {
      at: at.rotate(direction(tilt)),
      light: peach.mix(rose, edge) * shine,
      radius: 0.17,
    })
  }

  grains
}

// This is 0.0 along the middle of the finger, and 1.0 on its outline.
fn nearness_to_edge(at: Vec2) -> F32 {
  vec2(at.x / (half_width + smoothstep(-6, 16, at.y) * 1.3), min(at.y - 1, 0) / (tip_length + 1))
    .length()
}

// The ridges are a whorl, which flattens into arches toward the knuckle. Adding the angle around a
// point gives one more ridge on one side of it than the other, so a ridge forks there.
fn ridge_phase(at: Vec2) -> F32 {
  from_core = (at * vec2(mix(1, 0.3, smoothstep(2, 24, at.y)), 0.85)).length()
  var phase = (from_core + noise(at * 0.16 + 9) * 1.3) / ridge_spacing * tau + at.y.atan2(at.x)
  for fork in 1..=10 {
    offset = at - direction(F32(fork) * 2.4) * vec2(0.8, 1.2) * (3 + F32(fork))
    phase += offset.y.atan2(offset.x) * (if fork % 2 == 0 { 1 } else { -1 })
  }

  phase
}

fn ripples_of(ride: Ride) -> List<Ripple> {
  ride.crossings.map(crossing => Ripple {
    dots: line.just_crossed(crossing.dots),
    age: crossing.age,
  })
}

// It swells only once it has left the cell, where it might be taken for another dot.
fn Ripple.height_at(self, at: Vec2) -> F32 {
  var distance: F32 = shown_length * 2
  for dot in @dots { distance = min(distance, (at - dot).length()) }
  ahead = distance - 1 - @age * ripple_speed
  exp(-ahead * ahead * 0.9) * smoothstep(0, 0.3, @age) * smoothstep(crossing_seconds, 0.3, @age)
}

fn pressed(
  grain: Spark,
  dots: [Vec2],
  ripples: [Ripple],
  is_guided: Bool,
  print: Overhang,
) -> Spark {
  var at = grain.at, light = grain.light, crest: F32 = 0

  // The ridges part around each dot that's under them, which also leaves it clear to see.
  for dot in dots {
    nearness = exp(-(grain.at - dot).length_squared() / 3.5)
    at += (grain.at - dot).normalize_or_zero() * (nearness * 0.9)
    light *= 1 - nearness
  }

  for ripple in ripples {
    height = ripple.height_at(grain.at)
    at += (grain.at - ripple.dots[0]).normalize_or_zero() * (height * 0.55)
    crest = max(crest, height)
  }

  // Over the line, the ridges would hide the faint markings that show while she's guided. Behind
  // the print, they'd run through its letters.
  over_line = if is_guided { smoothstep(8, 5.5, grain.at.y.abs()) } else { 0 }
  shown = mix(1, 0.15, max(over_line, print.cover_at(grain.at)))
  Spark { at, light: light * shown + ripple_light * (crest * light.r * 4), radius: grain.radius }
}

pub fn draw(
  edit pass: RenderPass,
  view: View,
  skin: gpu.Buffer<Spark>,
  ride: Ride,
  print: Overhang,
) {
  (dots, ripples) =
    (gpu.Buffer.of(line.dots_within(ride, half_width + 5)), gpu.Buffer.of(ripples_of(ride)))
  is_guided = ride.book.is_guided
  streaks.draw_still(
    edit pass,
    view,
    skin.size,
    grain => pressed(skin.items()[grain], dots.items(), ripples.items(), is_guided, print),
  )
}
