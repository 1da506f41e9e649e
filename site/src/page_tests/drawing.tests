// What's drawn, as read from the picture's pixels.
import test_tabs { BrowserTab, TestColor, css, wait }
import ./pixels {
  brightest, brightness, cell_pitch, color, colors_along, dots_at, is_ceiling_light_sharp,
  is_framed, on_arc, stands_out,
}
import ./visitor {
  caption_of, draw, guide_to, hand_over, open_with_gpu, set_sliders, skip, transcript,
}

with test_tabs

// Has her read a message slowly on a smooth road, and stops just as `until` has been printed.
fn read_until(tab: BrowserTab, text: Str, until: Str) {
  set_sliders(tab, 0, 12, 100)
  hand_over(tab, text)
  for _ in 0..600 {
    if transcript(tab) == until { return }
    wait(17ms)
  }

  panic("she never got there")
}

// Names the most vivid color near that place, by its channels from the strongest to the weakest, so
// that "rgb" is orange or gold. The brightest wouldn't do, since a lamp's core burns white.
fn hue_near(tab: BrowserTab, ahead: F64, above: F64) -> Text {
  colors = colors_along(tab, on_arc(ahead - 8.0, above - 8.0), on_arc(ahead + 8.0, above + 8.0))
  seen = colors.max_by(one => (one.r - one.g).abs() + (one.g - one.b).abs() + (one.b - one.r).abs())
    else TestColor {}
  if max(seen.r, max(seen.g, seen.b)) < 130 { return "dark" }
  [(-seen.r, "r"), (-seen.g, "g"), (-seen.b, "b")].sorted().map(channel => channel.1).join("")
}

// A row of cells with five dots each, a third of a second after a pothole.
fn draw_after_pothole(anchor: Int) -> BrowserTab {
  tab = open_with_gpu()
  read_until(tab, "qqqqqqqq", "q")
  tab.type("Hand anchor", "{anchor}")
  tab.click("Hit a pothole")
  wait(300ms)
  draw(tab)
  tab
}

// Between the top row of dots and the road, where only a comet's tail would be.
fn is_lit_above_line(tab: BrowserTab) -> Bool {
  colors_along(tab, (16.0, -6.0), (28.0, -6.0)).count(seen => seen.g > 110) > 12
}

// She has been guided over all of the line, and then back to just past the 4.
fn draw_after_going_back() -> BrowserTab {
  tab = open_with_gpu()
  set_sliders(tab, 0, 120, 100)
  guide_to(tab, "Bus 42a")
  for (key, times) in [("right", 10), ("left", 3)] {
    for _ in 0..times { tab.press(key) }
    wait(1500ms)
  }

  draw(tab)
  tab
}

// Counts the dim, hollow rings in the cell whose middle is at x.
fn rings_at(tab: BrowserTab, x: F64) -> Int {
  [0, 1, 2, 3, 4, 5].count(dot => {
    (column, row) = (if dot < 3 { x - 1.7 } else { x + 1.7 }, F64(dot % 3 - 1) * 3.4)
    rim = brightness(brightest([0.4, 0.55, 0.7].map(radius => color(tab, column, row + radius))))
    brightness(color(tab, column, row)) + 20 < rim < 150
  })
}

// Counts the samples along this height of her finger that have a ridge's full, rosy light.
fn ridges_at(tab: BrowserTab, y: F64) -> Int {
  colors_along(tab, (-4.0, y), (12.0, y)).count(seen => seen.r > seen.g + 40)
}

test "the first picture has the story's first word in braille" {
  set_time_limit(600s)
  tab = open_with_gpu()
  draw(tab)
  expect [-2.0, -1.0, 0.0, 1.0, 2.0, 3.0].map(cell => dots_at(tab, cell * cell_pitch))
    == ["6", "135", "1345", "14", "15", ""]

  // The cell that she has crossed is gold, and the one that she's on is still blue.
  (crossed, current) = (color(tab, -10.0, 3.8), color(tab, -1.4, 3.8))
  expect crossed.r > crossed.b + 20 and current.b > current.r
}

test "a message has its own dots, and a letter settles below once its cell is crossed" {
  set_time_limit(2400s)
  tab = open_with_gpu()
  read_until(tab, "H y", "H")
  draw(tab)
  expect [-1.5, -0.5, 0.5, 1.5].map(cell => dots_at(tab, cell * cell_pitch - 0.4))
    == ["6", "125", "", "13456"]
  expect brightness(brightest(colors_along(tab, (-19.0, 15.5), (-12.0, 15.5)))) < 60
  skip(tab, 750ms)
  draw(tab)

  // Below its bar, an H has two stems.
  inked = colors_along(tab, (-16.5, 15.3), (-10.5, 15.3)).map(seen => brightness(seen) > 150)
  expect List.filled_by(inked.size - 1, k => not inked[k] and inked[k + 1]).count(starts => starts)
    == 2
}

test "her skin has ridges, and a cell sends a ripple across them" {
  set_time_limit(2400s)
  tab = open_with_gpu()
  read_until(tab, "a", "a")

  // The ripple starts from dot 1, at (-6, -3.4), and takes 0.6 seconds to reach this stretch.
  draw(tab)
  calm = colors_along(tab, (0.0, 3.0), (3.0, 7.0))
  expect brightest(calm).r > brightest(calm).b + 40
  expect calm.any(seen => brightness(seen) < brightness(brightest(calm)) - 40)
  skip(tab, 550ms)
  draw(tab)
  expect brightest(colors_along(tab, (0.0, 3.0), (3.0, 7.0))).g > brightest(calm).g + 50
}

test "a pothole scatters the dots under a loose hand into comets" {
  set_time_limit(600s)
  tab = draw_after_pothole(0)
  expect is_lit_above_line(tab) and dots_at(tab, 18.0) != "12345"
}

test "under an anchored hand, the dots and the woman stay sharp while the bus is thrown" {
  set_time_limit(600s)
  tab = draw_after_pothole(100)
  expect not is_lit_above_line(tab) and dots_at(tab, 18.0) == "12345"
  expect hue_near(tab, -70.0, 240.0) == "rgb" and hue_near(tab, 18.0, 143.0) == "bgr"
  expect not is_ceiling_light_sharp(tab)
}

test "the faint positions, the frame and the captioned letter show until she's switched off" {
  set_time_limit(2400s)
  tab = draw_after_going_back()
  (space, four) = (-2.5 * cell_pitch, -0.5 * cell_pitch)
  expect dots_at(tab, space) == "" and rings_at(tab, space) == 6
  expect dots_at(tab, four) == "145" and rings_at(tab, four) == 3
  expect [four - cell_pitch, four, four + cell_pitch].map(x => is_framed(tab, x))
    == [false, true, false]

  // Of "Bus 42a", it's the 4.
  expect stands_out(tab, -21.0, -18.0)
  expect not stands_out(tab, -34.0, -23.5) and not stands_out(tab, -16.0, -11.0)

  tab.type("Reading speed", "12")
  tab.click("Guide her hand")
  draw(tab)

  // She has read on a little while that was drawn.
  moved = -0.3
  expect dots_at(tab, four + moved) == "145" and not is_framed(tab, four + moved)
  expect rings_at(tab, space + moved) == 0
  expect not stands_out(tab, -21.0, -18.0)
}

test "when she's far back in a long line, no bright ridge runs through the print" {
  set_time_limit(600s)
  tab = open_with_gpu()
  set_sliders(tab, 0, 120, 100)
  wait(4500ms)
  tab.click("Guide her hand")
  for _ in 0..40 { tab.press("left") }
  wait(1500ms)
  draw(tab)
  expect caption_of(tab) == "Dots 1-5: letter e"
  expect ridges_at(tab, 8.5) > 3 and ridges_at(tab, 12.5) == 0
}

test "on a smooth road, everything aboard is in its place" {
  set_time_limit(600s)
  tab = open_with_gpu()
  set_sliders(tab, 0, 30, 100)
  skip(tab, 6s)
  draw(tab)
  expect hue_near(tab, 50.0, 302.0) == "bgr"     // The roof.
  expect hue_near(tab, 62.0, 239.0) == "rgb"     // A strap.
  expect hue_near(tab, 300.0, 59.0) == "bgr"     // A wheel.
  expect hue_near(tab, -499.0, 96.0) == "rgb"    // The tail light.
  expect hue_near(tab, -70.0, 240.0) == "rgb"    // Her hair.
  expect hue_near(tab, 18.0, 143.0) == "bgr"     // Her book.
  expect hue_near(tab, 80.0, 136.0) == "rgb"     // Her dog's ear.
  expect hue_near(tab, -182.0, 165.0) == "rbg"   // The student's coat.
  expect hue_near(tab, -330.0, 135.0) == "gbr"   // The child.
  expect hue_near(tab, -130.0, 100.0) == "dark"  // A bare panel.
}

test "a streetlight is a long streak until the bus stops" {
  set_time_limit(2400s)
  tab = open_with_gpu()
  set_sliders(tab, 0, 30, 100)
  skip(tab, 2850ms)
  draw(tab)
  expect [216.0, 290.0].all(ahead => hue_near(tab, ahead, 385.0) == "rgb")

  // At a stop, the same lamp is in the same place.
  skip(tab, 20s)
  draw(tab)
  expect hue_near(tab, 216.0, 385.0) == "rgb" and hue_near(tab, 290.0, 385.0) != "rgb"
}

test "each stop that's announced has its own sights" {
  set_time_limit(2400s)
  tab = open_with_gpu()
  skip(tab, 23s)
  draw(tab)
  expect tab.texts(css("#stop")) == ["Now at Harp Bridge"]
  expect hue_near(tab, 30.0, 390.0) == "rgb"    // The moon.
  expect hue_near(tab, -455.0, 400.0) == "brg"  // The violet cables at a pylon.
  expect hue_near(tab, -270.0, 388.0) != "gbr"
  skip(tab, 25s)
  draw(tab)
  expect tab.texts(css("#stop")) == ["Now at The Fairground"]
  expect hue_near(tab, -270.0, 388.0) == "gbr"  // A firework that has just burst.
  expect hue_near(tab, -612.0, 40.0) == "rgb"   // A tent.
}

test "she reads on while the GPU is away, and the picture comes back" {
  set_time_limit(600s)
  tab = open_with_gpu()
  set_sliders(tab, 0, 30, 100)
  tab.lose_gpu(missing_for: 1s)
  wait(5s)
  draw(tab)
  expect transcript(tab).starts_with("Once there was")
  expect is_ceiling_light_sharp(tab)
}
