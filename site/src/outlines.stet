// Outlines to draw with. Each is a list of points, and a closed one ends where it began.
import math { tau }
import shading { Vec2, direction, mix, vec2 }

// Straight lines through points that are written as in "0 0, 10 5, 20 0".
pub fn corners(points: Str) -> List<Vec2> {
  points.split(',').list().map(point => {
    [x, y] =
      point.words().list().filter_map(word => word.to_float()) else panic("a point is two numbers")
    vec2(F32(x), F32(y))
  })
}

// The same with its corners rounded off. A point that's written twice stays sharp.
pub fn curve(points: Str) -> List<Vec2> {
  var path = corners(points)
  for _ in 0..3 { path = [path[0]] + cut_corners(path) + [path[path.size - 1]] }
  path
}

// A closed curve.
pub fn blob(points: Str) -> List<Vec2> {
  var path = closed(corners(points))
  for _ in 0..3 { path = closed(cut_corners(path)) }
  path
}

pub fn polygon(points: Str) -> List<Vec2> { closed(corners(points)) }

pub fn circle(x: F32, y: F32, radius: F32) -> List<Vec2> {
  closed(List.filled_by(48, k => vec2(x, y) + direction(F32(k) / 48 * tau) * radius))
}

pub fn box(left: F32, bottom: F32, right: F32, top: F32, rounding: F32 = 0) -> List<Vec2> {
  (low, high) = (vec2(left, bottom) + rounding, vec2(right, top) - rounding)
  var path = List<Vec2>()
  for quarter, center in [high, vec2(low.x, high.y), low, vec2(high.x, low.y)] {
    for k in 0..=4 {
      path.push(center + direction((F32(quarter) + F32(k) / 4) * tau / 4) * rounding)
    }
  }

  closed(path)
}

// The outline of an arm, a leg or a branch, which tapers along a curve.
pub fn limb(points: Str, first_radius: F32, last_radius: F32) -> List<Vec2> {
  spine = curve(points)
  var left = List<Vec2>(), right = List<Vec2>()
  for k, point in spine {
    forward = (spine[min(k + 1, spine.size - 1)] - spine[max(k - 1, 0)]).normalize_or_zero()
    aside = forward.perpendicular() * mix(first_radius, last_radius, F32(k) / F32(spine.size - 1))
    left.push(point + aside)
    right.push(point - aside)
  }

  last = spine.size - 1
  closed(
    left + round_end(spine[last], left[last]) + right.reversed() + round_end(spine[0], right[0])
  )
}

fn round_end(center: Vec2, from: Vec2) -> List<Vec2> {
  List.filled_by(5, k => center + (from - center).rotate(direction(F32(k + 1) / -12 * tau)))
}

// A point is inside if a ray from it crosses the outline an odd number of times.
pub fn encloses(outline: [Vec2], point: Vec2) -> Bool {
  var is_inside = false
  for k in 1..outline.size {
    (from, to) = (outline[k - 1], outline[k])
    if (from.y > point.y) == (to.y > point.y) { continue }
    if point.x < mix(from.x, to.x, (point.y - from.y) / (to.y - from.y)) {
      is_inside = not is_inside
    }
  }

  is_inside
}

// The lower left and upper right corners of the box around an outline.
pub fn bounds(outline: [Vec2]) -> (Vec2, Vec2) {
  var low = outline[0], high = outline[0]
  for point in outline { (low, high) = (low.min(point), high.max(point)) }
  (low, high)
}

fn closed(take path: List<Vec2>) -> List<Vec2> { path + [path[0]] }

fn cut_corners(path: [Vec2]) -> List<Vec2> {
  var cut = List<Vec2>()
  for k in 1..path.size {
    cut.extend([path[k - 1].mix(path[k], 0.25), path[k - 1].mix(path[k], 0.75)])
  }

  cut
}

expect corners("0 1, -2.5 3") == [vec2(0, 1), vec2(-2.5, 3)]
expect encloses(limb("0 0, 40 0", 5, 5), vec2(43, 0))
expect not encloses(box(0, 0, 10, 10, rounding: 4), vec2(0.5, 0.5))
