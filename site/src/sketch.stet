// Turns outlines into grains. Lengths are in centimeters, with y running up from the road.
import math { tau }
import shading { Rgb, Vec2, direction, mix, random, vec2 }
import ./outlines { bounds, encloses }

// What a grain is fixed to, which decides how it moves. Those that turn or burst do so about the
// grain's pivot.
pub type Mount =
  | hand
  | lap
  | cabin
  | strap
  | stander
  | wheel
  | dog_tail
  | street
  | big_wheel
  | firework

pub data Grain { at: Vec2, pivot: Vec2, light: Rgb, radius: F32, mount: Mount }

// There's a grain for each of this many centimeters of a stroke, or square centimeters of a fill.
const stroke_spacing = 1.25
const fill_area = 7.0

// Outlines are scaled and then moved to `origin`, which is also the pivot of their grains.
pub type Sketch {
  pub readonly grains: List<Grain> = [],
  mount: Mount = :cabin,
  origin: Vec2 = Vec2.zero(),
  scale: Vec2 = vec2(1, 1),
  draws: Int = 0,
}

pub fn Sketch.new() -> Sketch { Sketch {} }

// Begins a new part. A negative size mirrors it, so that it faces left.
pub fn Sketch.place(edit self, mount: Mount, x: F32, y: F32, size: F32 = 1) {
  (@mount, @origin, @scale) = (mount, vec2(x, y), vec2(size, size.abs()))
}

pub fn Sketch.between(edit self, low: F32, high: F32) -> F32 {
  @draws += 1
  mix(low, high, random(@draws))
}

// No two grains are quite alike, and a few are much brighter than the rest.
pub fn Sketch.dot(edit self, at: Vec2, light: Rgb) {
  luck = @between(0, 1).powi(5)
  @grains.push(Grain {
    at: @origin + at * @scale,
    pivot: @origin,
    light: light * (0.6 + luck * 1.4),
    radius: 0.16 + luck * 0.09,
    mount: @mount,
  })
}

pub fn Sketch.stroke(edit self, path: [Vec2], light: Rgb, density: F32 = 1) {
  spacing = stroke_spacing / (density * @scale.y)
  var along: F32 = 0
  for k in 1..path.size {
    length = (path[k] - path[k - 1]).length()
    while along < length {
      wobble = vec2(@between(-0.6, 0.6), @between(-0.6, 0.6)) / @scale.y
      @dot(path[k - 1].mix(path[k], along / length) + wobble, light)
      along += spacing
    }

    along -= length
  }
}

pub fn Sketch.fill(edit self, outline: [Vec2], light: Rgb, density: F32 = 1) {
  (low, high) = bounds(outline)
  size = (high - low) * @scale.y
  for _ in 0..(size.x * size.y * density / fill_area).to_int_clamped() {
    at = vec2(@between(low.x, high.x), @between(low.y, high.y))
    if encloses(outline, at) { @dot(at, light) }
  }
}

// A thing with a bright rim, which hides whatever was drawn behind it.
pub fn Sketch.solid(edit self, outline: [Vec2], light: Rgb, density: F32 = 1) {
  placed = outline.map(point => @origin + point * @scale)
  (low, high) = bounds(placed)
  @grains.retain(grain => {
    is_near = low.x < grain.at.x < high.x and low.y < grain.at.y < high.y
    not (is_near and encloses(placed, grain.at))
  })

  @fill(outline, light * 0.6, density)
  @stroke(outline, light)
}

// A tight knot of bright grains, whose streak is a rope of light.
pub fn Sketch.lamp(edit self, at: Vec2, radius: F32, light: Rgb) {
  for _ in 0..(radius * radius * 4).to_int_clamped() {
    @dot(at + direction(@between(0, tau)) * @between(0, radius), light * 2)
  }
}
