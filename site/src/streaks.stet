// Draws grains as a long exposure that's taken from her fingertip. Each grain is drawn along the
// path that it has just taken, so one that kept still is a point.
import graphics { RenderPass }
import shading { Camera2d, Rgb, Rgba, Vec2, Vec4, mix, random, saturate, smoothstep, vec2 }
import ./ride { exposure_steps }

// A grain as her fingertip saw it at one instant.
pub data Spark { at: Vec2, light: Rgb, radius: F32 }

// How many steps ago an instant was.
pub type Age = Int where 0 <= it < exposure_steps

// The part of the picture that shows, with her fingertip at (0, 0), and the size of a pixel in it.
pub data View { camera: Camera2d, pixel: F32 }

// Every grain has a short head, and one in this many also draws a long tail.
const grains_per_tail = 5
const head_corners = 4

// A tail has a pair of corners for every second step.
const tail_corners = exposure_steps

// `across` goes from -1.0 to 1.0 over a stroke's width. `along` is in the same units, and the
// stroke's round end begins where it passes `reach`.
data Corner { light: Rgb, across: F32, along: F32 = 0, reach: F32 = 0 }

// `spark_at` says where a grain was at some age, or gives none if it's out of sight.
pub fn draw(edit pass: RenderPass, view: View, count: Size, spark_at: pure fn(u32, Age) -> Spark?) {
  draw_strips(
    edit pass,
    count,
    head_corners,
    (grain, corner) => trace_head(view, grain, corner, spark_at),
  )
  draw_strips(edit pass, count / grains_per_tail, tail_corners, (tail, corner) => {
    trace_tail(view, tail *% grains_per_tail, corner, spark_at)
  })
}

// Draws grains that move with her finger, and so leave no streaks.
pub fn draw_still(edit pass: RenderPass, view: View, count: Size, spark_of: pure fn(u32) -> Spark) {
  draw_strips(edit pass, count, head_corners, (grain, corner) => {
    spark = spark_of(grain)
    head_corner(view, spark, spark.at, corner)
  })
}

// Many tiny instances are slow, so the strips are joined into one. Each repeats its first and last
// corners, which makes the triangles between them empty.
inline fn draw_strips(
  edit pass: RenderPass,
  count: Size,
  corners: u8,
  corner_at: pure fn(u32, u32) -> (Vec4, Corner)?,
) {
  length = u32(corners) + 2
  pass.draw(
    :triangle_strip,
    count * length,
    1,
    :add,
    (vertex, _) => corner_at(
      u32.wrap(vertex) / length,
      (u32.wrap(vertex) % length).clamp(1, corners) - 1,
    ),
    (_, corner, _) => corner.color(),
  )
}

// Some heads lag behind the rest, so that whatever moves throws off a spray.
fn trace_head(
  view: View,
  grain: u32,
  corner: u32,
  spark_at: pure fn(u32, Age) -> Spark?,
) -> (Vec4, Corner)? {
  lag = chance(grain, 0).powi(3) * 12
  (from, to) = (try spark_at(grain, age_of(lag)), try spark_at(grain, age_of(lag + 3)))
  head_corner(view, from, to.at, corner)
}

fn trace_tail(
  view: View,
  grain: u32,
  corner: u32,
  spark_at: pure fn(u32, Age) -> Spark?,
) -> (Vec4, Corner)? {
  age = F32(corner / 2) * 2
  (now, here) = (try spark_at(grain, 0), try spark_at(grain, age_of(age)))
  earlier = try spark_at(grain, age_of(age + 1))

  fade = saturate(1 - age / (mix(0.5, 0.95, chance(grain, 4)) * exposure_steps))
  glint = 0.5 + chance(grain, 5).powi(5) * 4
  (offset, next_offset) = (fanned(grain, here.at - now.at), fanned(grain, earlier.at - now.at))
  spark = Spark {
    at: now.at + offset,
    light: here.light * (fade * fade * glint),
    radius: here.radius * 0.7,
  }

  tail_corner(view, spark, next_offset - offset, corner)
}

// Each tail is turned and stretched about its head, so that together they fan out. Short tails are
// stretched the most, which lets even a gentle sway show.
fn fanned(grain: u32, offset: Vec2) -> Vec2 {
  stretch = 1 + chance(grain, 1).powi(2) * 3.2 / (1 + offset.length() / 9)
  offset.rotate(vec2(1, (chance(grain, 2) - chance(grain, 3)) * 0.08)) * stretch
}

// One of a grain's own random numbers, from 0.0 to 1.0.
pub fn chance(grain: u32, which: u32) -> F32 { random(u32.wrap(grain) *% 16 +% which) }

fn age_of(steps: F32) -> Age { steps.to_int_clamped(0, exposure_steps - 1) }

// A head's light is spread over its length, so it's brightest when it's still.
fn head_corner(view: View, spark: Spark, to: Vec2, corner: u32) -> (Vec4, Corner) {
  radius = max(spark.radius, view.pixel)
  reach = (to - spark.at).length() / (2 * radius)
  forward = if reach > 0.01 { (to - spark.at) / (2 * reach) } else { vec2(radius, 0) }
  (along, across) = (side_of(corner / 2) * (reach + 1), side_of(corner))
  at = spark.at.mix(to, 0.5) + forward * along + forward.perpendicular() * across
  light = spark.light * ((spark.radius / radius).powi(2) / (1 + reach * 2.6))
  (view.camera.project(at), Corner { light, across, along, reach })
}

// `stride` is how far the grain went in one step, at this part of its tail.
fn tail_corner(view: View, spark: Spark, stride: Vec2, corner: u32) -> (Vec4, Corner) {
  radius = max(spark.radius, view.pixel)
  across = side_of(corner)
  at = spark.at + stride.normalize_or_zero().perpendicular() * (radius * across)
  light = spark.light * (spark.radius / radius * 0.45 / (1 + stride.length() * 1.2))
  (view.camera.project(at), Corner { light, across })
}

fn side_of(corner: u32) -> F32 {
  if corner % 2 == 0 { -1 } else { 1 }
}

fn Corner.color(self) -> Rgba {
  @light.with_alpha(smoothstep(1, 0.1, vec2(max(@along.abs() - @reach, 0), @across).length()))
}
