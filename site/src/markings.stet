// What's marked on the line while her hand is guided: each cell's six positions, and a frame
// around the cell that the caption explains.
import gpu
import graphics { RenderPass }
import math { tau }
import shading { Rgb, Vec2, direction, rgb, vec2 }
import ./colors
import ./line
import ./ride { Instant, Ride }
import ./streaks { Spark, View, chance }

// A position is a small, dim, hollow ring, where a raised dot is a large, bright dome.
const ring_radius = 0.55
const ring_light = rgb(0.12, 0.15, 0.26)
const grains_per_ring = 30

// The frame's sides are the cell's edges.
const frame_corner = vec2(line.cell_pitch / 2, 5.8)
const grains_per_frame = 800

// `at` is its middle.
data Marking { at: Vec2, light: Rgb }

fn rings_of(ride: Ride) -> List<Marking> {
  if not ride.book.is_guided { return [] }
  line.visible_cells(ride).flat_map(cell => {
    line.dot_offsets(0b111111)
      .map(offset => Marking { at: vec2(cell.x, 0) + offset, light: ring_light * cell.shine })
  })
}

// There's at most one.
fn frames_of(ride: Ride) -> List<Marking> {
  line.visible_cells(ride)
    .filter(cell => cell.index == ride.book.captioned())
    .map(cell => Marking { at: vec2(cell.x, 0), light: colors.mint * (cell.shine * 0.3) })
}

// The cell that shows at this place in the picture, which is the one whose frame would enclose it.
pub fn cell_at(ride: Ride, place: Vec2) -> Size? {
  point = line.on_page(place, ride.exposure[0])
  if point.y.abs() > frame_corner.y { return none }

  // Counting cells, unlike trying each frame, leaves no crack between two for a touch to fall in.
  index = try (point.x / line.cell_pitch + ride.under_finger()).floor().to_int()
  line.visible_cells(ride).first_where(cell => cell.index == index and cell.shine > 0)?.index
}

fn on_ring(seed: u32) -> Vec2 { direction(F32(seed) / grains_per_ring * tau) * ring_radius }

fn on_frame(seed: u32) -> Vec2 {
  along = (F32(seed) + 0.5) / grains_per_frame * 2 - 1
  side: F32 = if seed % 2 == 0 { -1 } else { 1 }
  on_square = if seed % 4 < 2 { vec2(along, side) } else { vec2(side, along) }
  on_square * frame_corner + (vec2(chance(seed, 11), chance(seed, 12)) - 0.5) * 0.25
}

fn Marking.spark(self, offset: Vec2, instant: Instant) -> Spark {
  Spark { at: line.seen_at(@at + offset, instant), light: @light, radius: 0.14 }
}

pub fn draw(edit pass: RenderPass, view: View, ride: Ride, exposure: gpu.Buffer<Instant>) {
  (rings, frames) = (gpu.Buffer.of(rings_of(ride)), gpu.Buffer.of(frames_of(ride)))
  streaks.draw(edit pass, view, rings.size * grains_per_ring, (grain, age) => {
    rings.items()[grain / grains_per_ring]
      .spark(on_ring(grain % grains_per_ring), exposure.items()[age])
  })

  streaks.draw(edit pass, view, frames.size * grains_per_frame, (grain, age) => {
    frames.items()[0].spark(on_frame(grain), exposure.items()[age])
  })
}
