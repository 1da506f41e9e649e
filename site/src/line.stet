// The line of braille, enlarged, as it passes under her finger.
import gpu
import graphics { RenderPass }
import shading { Rgb, Vec2, direction, rgb, saturate, smoothstep, vec2 }
import ./ride { Instant, Ride }
import ./signs
import ./streaks { Spark, View }

// These have the proportions of real braille.
pub const cell_pitch = 8.6
const dot_pitch = 3.4
pub const dot_radius = 1.1

const grains_per_dot = 256

// How far the line moves in the picture when the book slips by a centimeter.
const slip_scale = 0.75

// The line fades out by this distance on each side of her finger.
const reach = 60.0

const unread_light = rgb(0.55, 0.8, 1.1)
const read_light = rgb(1.25, 0.7, 0.22)

data Dot { at: Vec2, light: Rgb }

// A cell that's in view, with its middle at `x`. `shine` fades it toward the edges, and as it
// slides.
pub data Shown { index: Size, x: F32, shine: F32 }

// Where each raised dot is, from the middle of its cell.
pub fn dot_offsets(dots: u32) -> List<Vec2> {
  raised = [0, 1, 2, 3, 4, 5].filter(bit => (dots >> bit) & 1 == 1)
  raised.map(bit => vec2(F32(bit / 3) - 0.5, F32(bit % 3) - 1) * dot_pitch)
}

// Where a cell's raised dots are as her finger finishes crossing it. They're repeated to make six,
// since a shader needs a fixed number. A blank cell gives its middle.
pub fn just_crossed(dots: u32) -> [Vec2; 6] {
  offsets = dot_offsets(dots)
  var places = [vec2(-cell_pitch / 2, 0); 6]
  if not offsets.is_empty() {
    for k in 0..6 { places[k] += offsets[k % offsets.size] }
  }

  places
}

// Where the dots that are near her finger are seen now.
pub fn dots_within(ride: Ride, distance: F32) -> List<Vec2> {
  visible_dots(ride)
    .map(dot => seen_at(dot.at, ride.exposure[0]))
    .filter(at => at.length() < distance)
}

pub fn visible_cells(ride: Ride) -> List<Shown> {
  var cells = List<Shown>()
  for index in 0..ride.book.reader().cells.size {
    x = (F32(index) + 0.5 - ride.under_finger()) * cell_pitch
    if x.abs() > reach { continue }
    shine = smoothstep(reach, reach - 22, x.abs()) * (1 - ride.book.slide().powi(2))
    cells.push(Shown { index, x, shine })
  }

  cells
}

fn visible_dots(ride: Ride) -> List<Dot> {
  reader = ride.book.reader()
  var dots = List<Dot>()
  for cell in visible_cells(ride) {
    tint = if cell.index < reader.crossed { read_light } else { unread_light }
    for offset in dot_offsets(signs.bits(reader.cells[cell.index].dots)) {
      dots.push(Dot { at: vec2(cell.x, 0) + offset, light: tint * cell.shine })
    }
  }

  dots
}

// Where a point that's on the page now was seen at this instant.
pub fn seen_at(point: Vec2, instant: Instant) -> Vec2 {
  shifted = point + vec2(instant.cells_since * cell_pitch, -instant.slip.y * slip_scale)
  shifted.rotate(direction(-instant.slip.turn * 2))
}

// The reverse of `seen_at`: the point on the page that was seen there.
pub fn on_page(seen: Vec2, instant: Instant) -> Vec2 {
  (seen - seen_at(Vec2.zero(), instant)).rotate(direction(instant.slip.turn * 2))
}

// A dot's grains lie like the seeds of a sunflower, on a dome that's lit from the upper left.
fn Dot.spark(self, seed: u32, instant: Instant) -> Spark {
  offset = direction(F32(seed) * 2.39996) * ((F32(seed) + 0.5) / grains_per_dot).sqrt()
  shine = 0.4 + saturate(1 - (offset - vec2(-0.3, -0.35)).length()).powi(2) * 2.4
  sparkle = 0.5 + streaks.chance(seed, 6).powi(4) * 4
  Spark {
    at: seen_at(@at + offset * dot_radius, instant),
    light: @light * (shine * sparkle),
    radius: 0.14,
  }
}

fn spark_of(dots: [Dot], grain: u32, instant: Instant) -> Spark {
  dots[grain / grains_per_dot].spark(grain % grains_per_dot, instant)
}

pub fn draw(edit pass: RenderPass, view: View, ride: Ride, exposure: gpu.Buffer<Instant>) {
  dots = gpu.Buffer.of(visible_dots(ride))
  streaks.draw(edit pass, view, dots.size * grains_per_dot, (grain, age) => {
    spark_of(dots.items(), grain, exposure.items()[age])
  })
}
