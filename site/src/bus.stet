// The bus, seen from the side and heading right.
import math { tau }
import shading { Vec2, direction, smoothstep, vec2 }
import ./colors { amber, blue, cream, ice, red, teal }
import ./outlines { blob, box, circle, corners, curve, limb, polygon }
import ./sketch { Sketch }

pub const floor_height = 62.0
pub const rail_height = 274.0

pub fn add_body(edit art: Sketch) {
  art.place(:cabin, 0, 0)
  shell = blob(
    "-500 28, -500 28, -504 120, -500 270, -494 300, -440 302, 400 302, 474 300, 490 260, 506 140, 504 28, 504 28"
  )
  art.stroke(shell, teal * 1.3, density: 1.5)
  art.stroke(box(-330, 302, -130, 316, rounding: 6), teal)
  art.stroke(corners("-498 62, 502 62"), teal * 0.7)
  art.fill(box(-498, 30, 502, 60), teal * 0.6, density: 0.35)
  add_windows(edit art)
  add_lights(edit art)

  art.stroke(
    curve("-250 62, -250 250, -250 274, -226 274, 338 274, 362 274, 362 250, 362 62"),
    amber * 0.7,
  )
  for x in [-232, -108, 22, 62, 102, 262, 322] {
    art.place(:strap, F32(x), rail_height)
    add_strap(edit art, Vec2.zero())
  }
}

fn add_windows(edit art: Sketch) {
  for (left, right) in [(-484, -378), (-366, -262), (-240, -124), (-112, 134), (258, 352)] {
    art.stroke(box(F32(left), 148, F32(right), 262, rounding: 14), blue * 0.8, density: 0.8)
  }

  art.stroke(
    blob("374 148, 374 148, 374 262, 374 262, 468 264, 480 246, 494 150, 494 128, 440 146"),
    blue * 0.8,
  )
  for left in [148, 198] {
    art.stroke(box(F32(left), 66, F32(left) + 46, 262, rounding: 8), blue * 0.6, density: 0.7)
  }
}

fn add_lights(edit art: Sketch) {
  for k in -4..=4 { art.lamp(vec2(F32(k) * 102, 288), 3.5, ice) }
  art.lamp(vec2(-499, 96), 6, red)
  art.lamp(vec2(-499, 116), 4, amber)
  art.lamp(vec2(500, 84), 7, cream)

  // Dust in the headlight's beam.
  for _ in 0..1200 {
    far = art.between(0, 1)
    aim = art.between(-0.14, 0.02) + art.between(-0.14, 0.06)
    art.dot(vec2(504, 84) + direction(aim) * (far * 260), cream * (0.35 * (1 - far).powi(2)))
  }
}

pub fn add_strap(edit art: Sketch, top: Vec2) {
  art.stroke(box(top.x - 1.5, top.y - 27, top.x + 1.5, top.y + 2), amber)
  art.stroke(circle(top.x, top.y - 35, 8), amber * 1.3, density: 3)
}

// A seat for someone who's drawn at the same place.
pub fn add_seat(edit art: Sketch) {
  art.solid(limb("-29 104, -24 50, -22 37, -8 37, 26 39", 4, 4), teal * 0.8)
  art.stroke(polygon("-8 32, -14 0, 14 0, 6 32"), teal * 0.5)
}

pub fn add_wheels(edit art: Sketch) {
  for x in [-318, 300] {
    art.place(:wheel, F32(x), 42)
    art.solid(circle(0, 0, 42), blue, density: 0.6)
    art.solid(circle(0, 0, 26), teal, density: 0)
    for k in 0..5 { art.lamp(direction(F32(k) / 5 * tau) * 17, 2.7, ice) }
  }
}

// How much of the street shows at this place: all of it around the bus, and some through its
// windows.
pub fn clearness_at(at: Vec2) -> F32 {
  covered = smoothstep(520, 490, at.x.abs()) * smoothstep(315, 295, at.y) * smoothstep(15, 30, at.y)
  glass = smoothstep(140, 160, at.y) * smoothstep(270, 250, at.y)
  1 - covered * (1 - glass * 0.22)
}
