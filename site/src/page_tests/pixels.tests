// Finds places in the picture, and reads what's drawn there. Her fingertip is at (0, 0), and y runs
// down. These numbers are the tests' own, and not the program's, so that they check it.
import test_tabs { BoundingBox, BrowserTab, TestColor, css }

// From the middle of one cell to the middle of the next.
pub const cell_pitch = 8.6

// How the picture lies on the canvas, in pixels: her fingertip is at (x, y), and `scale` is the
// size of one of the picture's units.
data Framing { x: F64, y: F64, scale: F64 }

// At least 104 by 112 units show, with her fingertip 76% of the way down. Of any height to spare,
// 65% goes above.
fn framing_of(tab: BrowserTab) -> Framing {
  box = tab.bounding_box(css("canvas"))
  scale = min(box.width / 104.0, box.height / 112.0)
  spare = box.height - 112.0 * scale
  Framing { x: box.width / 2.0, y: spare * 0.65 + 112.0 * scale * 0.76, scale }
}

// Where a place in the picture is on the canvas.
pub fn pixel_of(tab: BrowserTab, x: F64, y: F64) -> (F64, F64) {
  framing = framing_of(tab)
  (framing.x + x * framing.scale, framing.y + y * framing.scale)
}

pub fn box_around_woman(tab: BrowserTab) -> BoundingBox {
  Framing { x, y, scale } = framing_of(tab)
  BoundingBox {
    x: x - 18.0 * scale,
    y: y - 55.0 * scale,
    width: 26.0 * scale,
    height: 55.0 * scale,
  }
}

// The band that has her dots and her print, from one side of the canvas to the other.
pub fn box_around_line(tab: BrowserTab) -> BoundingBox {
  Framing { x, y, scale } = framing_of(tab)
  BoundingBox { x: 0.0, y: y - 7.0 * scale, width: 2.0 * x, height: 26.0 * scale }
}

// Where a place in the bus or the street shows, given in centimeters ahead of her and above the
// road.
pub fn on_arc(ahead: F64, above: F64) -> (F64, F64) {
  (angle, radius) = (ahead / 1120.0, 135.0 * (above / 1120.0).exp())
  (angle.sin() * radius, 116.0 - angle.cos() * radius)
}

pub fn color(tab: BrowserTab, x: F64, y: F64) -> TestColor {
  (across, down) = pixel_of(tab, x, y)
  tab.color_at(css("canvas"), across, down)
}

// The colors at even steps along a stretch of the picture.
pub fn colors_along(tab: BrowserTab, from: (F64, F64), to: (F64, F64)) -> List<TestColor> {
  List.filled_by(25, k => {
    part = F64(k) / 24.0
    color(tab, from.0 + (to.0 - from.0) * part, from.1 + (to.1 - from.1) * part)
  })
}

pub fn brightness(seen: TestColor) -> Int { (seen.r + seen.g + seen.b) / 3 }

pub fn brightest(colors: [TestColor]) -> TestColor { colors.max_by(brightness) else TestColor {} }

// The color of the frame and of the captioned letter.
pub fn is_mint(seen: TestColor) -> Bool { seen.g > 120 and seen.g > seen.r + 30 }

// The numbers of the dots that shine in the cell whose middle is at x.
pub fn dots_at(tab: BrowserTab, x: F64) -> Text {
  [1, 2, 3, 4, 5, 6]
    .filter(dot => {
      brightness(color(tab, if dot <= 3 { x - 1.7 } else { x + 1.7 }, F64((dot - 1) % 3 - 1) * 3.4))
        > 190
    })
    .map(dot => "{dot}")
    .join("")
}

// Looks for the frame's lower side, under the cell whose middle is at x.
pub fn is_framed(tab: BrowserTab, x: F64) -> Bool {
  [5.6, 5.8, 6.0].any(y => is_mint(color(tab, x, y)))
}

// Whether a letter stands out in this stretch of the print.
pub fn stands_out(tab: BrowserTab, from: F64, to: F64) -> Bool {
  colors_along(tab, (from, 15.3), (to, 15.3)).any(is_mint)
}

// A ceiling light burns white when it's sharp and in its place.
pub fn is_ceiling_light_sharp(tab: BrowserTab) -> Bool {
  (x, y) = on_arc(408.0, 288.0)
  brightness(color(tab, x, y)) > 220
}
