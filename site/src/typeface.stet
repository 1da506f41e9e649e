// The shapes of the printed letters. The browser draws each one once, and its ink becomes grains.
import browser
import gpu
import shading { Vec2, random, vec2 }

pub const grains_per_letter = 320

// Each letter is drawn on a square of this many pixels, with its baseline two thirds down.
const sheet_size = 96
const font_size = 60
const margin = 16
const baseline = 64

// These are in ems. `ink` is the area that the letter covers.
pub data Metrics { width: F32, ink: F32 }

// There's a letter for each ASCII code. Its grains are in ems from the left end of its baseline.
pub type Typeface { pub readonly metrics: List<Metrics>, pub readonly grains: gpu.Buffer<Vec2> }

pub fn Typeface.new() -> Typeface {
  pen = OffscreenCanvas(sheet_size, sheet_size).get_context("2d", will_read_frequently: true)
    else panic("a browser that has WebGPU can draw text")
  pen.font = "{font_size}px Georgia, serif"
  var metrics = List<Metrics>(), grains = List<Vec2>()
  for code in 0..128 {
    letter = "{Char(u8(code))}"
    ink = ink_of(pen, letter)
    metrics.push(Metrics {
      width: F32(pen.measure_text(letter).width) / font_size,
      ink: F32(ink.size) / (font_size * font_size),
    })

    grains.append(List.filled_by(grains_per_letter, k => pick_grain(ink, k)))
  }

  Typeface { metrics, grains: gpu.Buffer.of(grains) }
}

fn ink_of(pen: OffscreenCanvasRenderingContext2D, letter: Str) -> List<Vec2> {
  pen.clear_rect(0, 0, sheet_size, sheet_size)
  pen.fill_text(letter, margin, baseline)
  pixels = pen.get_image_data(0, 0, sheet_size, sheet_size).data.list()
  var ink = List<Vec2>()
  for k in 0..sheet_size * sheet_size {
    if pixels[k * 4 + 3] > 127 {
      ink.push(vec2(F32(k % sheet_size - margin), F32(k / sheet_size - baseline)) / font_size)
    }
  }

  ink
}

// Each grain comes from its own share of the ink, so none of a letter is left bare. A space has no
// ink, and so its grains give no light.
fn pick_grain(ink: [Vec2], k: Int) -> Vec2 {
  if ink.is_empty() { return Vec2.zero() }
  ink[((F32(k) + random(k)) / grains_per_letter * F32(ink.size)).to_int_clamped(0, ink.size - 1)]
}
