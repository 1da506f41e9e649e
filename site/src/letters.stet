// The printed letters, whose grains pour from the dots of a cell and settle below the line.
import gpu
import graphics { RenderPass }
import math { pi }
import shading { Rgb, Vec2, mix, rgb, saturate, sin, smoothstep, vec2 }
import ./colors
import ./line
import ./ride { Ride, crossing_seconds }
import ./signs
import ./streaks { Age, Spark, View, chance }
import ./sway { step_seconds }
import ./typeface { Metrics, Typeface, grains_per_letter }

const em = 6.4

// The newest letter ends here, and pushes the others to the left.
const line_end = vec2(-11, 16.5)

// The letters' tails reach down to here, and style.css keeps the title below them. If you change
// `em` or `line_end`, work out the three variables of `.picture` there again.
pub const print_bottom = line_end.y + em * 0.25

// The print fades out over this distance at each side.
const fade_width = 16

const settled_light = rgb(1.1, 0.72, 0.36)
const captioned_light = colors.mint * 2
const falling_light = rgb(1.3, 0.62, 0.14)

// `sources` are the dots that its grains pour from, and `light` is its color once they've settled.
data Letter { character: u8, at: Vec2, sources: [Vec2; 6], age: F32, light: Rgb, shine: F32 }

// Lays out the letters of the cells that she has crossed, newest first, until they reach `left`.
fn set_in_type(ride: Ride, metrics: [Metrics], left: F32) -> List<Letter> {
  (reader, pouring) = (ride.book.reader(), ride.crossings.filter(crossing => crossing.pours))
  usual_light = if ride.book.is_guided { settled_light * 0.4 } else { settled_light }
  var letters = List<Letter>()
  var x = end_of_print(ride, metrics, left) - ride.book.slide().powi(2) * 8
  for newness, cell in reader.cells[..reader.crossed].reversed() {
    character = cell.print else continue
    age = pouring.get(newness)?.age else crossing_seconds
    width = metrics[character].width * em
    at = vec2(x - width, line_end.y)
    if at.x < left { break }
    x -= width * smoothstep(0, 0.35, age)
    if at.x > -left { continue }

    is_captioned = ride.book.captioned() == reader.crossed - 1 - newness
    presence = smoothstep(left, left + fade_width, -at.x.abs()) * (1 - ride.book.slide().abs())
    shine = metrics[character].ink * 8 * presence
    letters.push(Letter {
      character,
      at,
      sources: line.just_crossed(signs.bits(cell.dots)),
      age,
      light: if is_captioned { captioned_light } else { usual_light },
      shine,
    })
  }

  letters
}

// If she has gone far back, the print moves right until the letter behind her place is in full
// view.
fn end_of_print(ride: Ride, metrics: [Metrics], left: F32) -> F32 {
  reader = ride.book.reader()
  var x = left + fade_width
  for newness, cell in reader.cells[..reader.crossed].reversed() {
    character = cell.print else continue
    x += metrics[character].width * em * saturate(ride.cells_back + 1 - F32(newness))
  }

  max(x, line_end.x)
}

// The print, where it has moved out over her finger. `strength` is 0.0 while it's in its usual
// place, and fades with it as a line slides.
pub type Overhang { end: F32, strength: F32 }

pub fn overhang_of(ride: Ride, metrics: [Metrics], view: View) -> Overhang {
  end = end_of_print(ride, metrics, left_of(view))
  Overhang { end, strength: saturate(end - line_end.x) * (1 - ride.book.slide().abs()) }
}

// This is 1.0 behind the letters, from their tops to their tails, and falls to 0.0 around them.
pub fn Overhang.cover_at(self, at: Vec2) -> F32 {
  (top, bottom) = (line_end.y - em * 0.75, print_bottom)
  outside = max(at.x - @end, max(top - at.y, at.y - bottom))
  smoothstep(2, 0, outside) * @strength
}

fn left_of(view: View) -> F32 { max(view.camera.top_left.x, -82) }

// `home` is the grain's place in the letter's shape.
fn Letter.spark(self, seed: u32, home: Vec2, steps_ago: Age) -> Spark {
  // The streaks are kept short, so that a letter can be read as soon as it lands.
  age = @age - F32(steps_ago) * step_seconds * 0.4
  fallen = smoothstep(0, 0.5, age - chance(seed, 7) * 0.2)
  source = @sources[seed % 6] + (vec2(chance(seed, 8), chance(seed, 9)) - 0.5) * line.dot_radius
  swerve = vec2(mix(-1, 2.5, chance(seed, 10)), 1.5) * sin(fallen * pi)
  Spark {
    at: source.mix(@at + home * em, fallen) + swerve,
    light: falling_light.mix(@light, fallen.powi(4)) * (@shine * saturate(fallen * 4)),
    radius: 0.13,
  }
}

pub fn draw(edit pass: RenderPass, view: View, face: Typeface, ride: Ride) {
  letters = gpu.Buffer.of(set_in_type(ride, face.metrics, left_of(view)))
  streaks.draw(edit pass, view, letters.size * grains_per_letter, (grain, age) => {
    (letter, seed) = (letters.items()[grain / grains_per_letter], grain % grains_per_letter)
    letter.spark(seed, face.grains.items()[Int(letter.character) * grains_per_letter + seed], age)
  })
}
