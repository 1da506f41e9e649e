// The things that the town is built from. Unless it's given a place, each stands at the sketch's
// origin.
import math { tau }
import shading { Rgb, Vec2, direction, vec2 }
import ./colors { amber, cream, ice, violet }
import ./outlines { box, circle, limb }
import ./sketch { Sketch }

pub fn add_house(edit art: Sketch, height: F32, light: Rgb) {
  art.solid(box(22, height, 34, height + 44), light, density: 0.1)
  walls = [
    vec2(-48, 0),
    vec2(-48, height),
    vec2(0, height + 52),
    vec2(48, height),
    vec2(48, 0),
    vec2(-48, 0),
  ]
  art.solid(walls, light, density: 0.05)
  art.stroke(circle(0, height + 16, 7), light * 2)
  add_windows(edit art, height, 40, amber)
}

pub fn add_tower(edit art: Sketch, height: F32, light: Rgb) {
  art.stroke([vec2(0, height + 22), vec2(0, height + 52)], light)
  art.solid(box(-26, height, 26, height + 22), light, density: 0.1)
  art.solid(box(-46, 0, 46, height), light, density: 0.02)
  add_windows(edit art, height, 24, ice.mix(light * 4, 0.5))
}

// About half of the windows are lit.
fn add_windows(edit art: Sketch, height: F32, story: F32, light: Rgb) {
  for row in 1..(height / story).to_int_clamped() {
    for column in -1..=1 {
      if art.between(0, 1) < 0.5 { continue }
      (x, y) = (F32(column) * 27, height - F32(row) * story)
      art.fill(box(x - 7, y, x + 7, y + story * 0.5), light * 0.7, density: 1.3)
    }
  }
}

// The leaves grow in clumps, at the ends of its branches.
pub fn add_tree(edit art: Sketch, x: F32, size: F32, light: Rgb) {
  art.place(:street, x, 0, size: size)
  art.solid(limb("0 9, 6 90, -2 190", 9, 4), violet * 0.3, density: 0.3)
  for k in 0..16 {
    clump = vec2(0, 250) + direction(F32(k) * 2.4) * vec2(21, 19) * F32(k + 1).sqrt()
    art.stroke([vec2(-2, 170), clump], violet * 0.25, density: 0.3)
    for _ in 0..(size * size * 120).to_int_clamped() {
      leaf = direction(art.between(0, tau)) * art.between(0, 1).pow(0.3)
      art.dot(clump + leaf * vec2(29, 20), light * (0.55 + leaf.y * 0.45))
    }
  }
}

// A string of lanterns, which sags between its ends.
pub fn add_garland(edit art: Sketch, from: Vec2, to: Vec2, lights: [Rgb]) {
  cord = List.filled_by(11, k => from.mix(to, F32(k) / 10) - vec2(0, F32(k * (10 - k)) * 1.4))
  art.stroke(cord, violet * 0.3, density: 0.6)
  for k, point in cord { art.lamp(point - vec2(0, 4), 3, lights[k % lights.size]) }
}

// The moon's shadow is `shadow_offset` from its middle, so it's full at 70 or more.
pub fn add_moon(edit art: Sketch, shadow_offset: F32) {
  for _ in 0..1500 {
    at = direction(art.between(0, tau)) * (art.between(0, 1).sqrt() * 32)
    if (at - direction(0.4) * shadow_offset).length() > 30 { art.dot(at, cream * 0.6) }
  }
}
