import test_tabs { BrowserTab, TestColor, becomes_true, css, open_blank_tab, open_tab, wait }

with test_tabs

// Drawing in software is slow, so it's off until a test calls `draw`.
fn open_with_gpu() -> BrowserTab {
  tab = open_blank_tab()
  tab.add_gpu()
  tab.resize(900, 560)
  tab.set_gpu_drawing(false)
  tab.visit("/")
  tab
}

fn draw(tab: BrowserTab) {
  tab.set_gpu_drawing(true)
  wait(34ms)
}

// The color at a place in the picture, which is 112 high and has her fingertip at (0, 0).
fn color(tab: BrowserTab, x: F64, y: F64) -> TestColor {
  box = tab.bounding_box(css("canvas"))
  scale = box.height / 112.0
  tab.color_at(css("canvas"), box.width / 2.0 + x * scale, box.height * 0.76 + y * scale)
}

fn brightness(seen: TestColor) -> Int { (seen.r + seen.g + seen.b) / 3 }

// The numbers of the dots that shine in the cell whose middle is at x.
fn dots_at(tab: BrowserTab, x: F64) -> Text {
  [1, 2, 3, 4, 5, 6]
    .filter(dot => {
      brightness(color(tab, if dot <= 3 { x - 1.7 } else { x + 1.7 }, F64((dot - 1) % 3 - 1) * 3.4))
        > 190
    })
    .map(dot => "{dot}")
    .join("")
}

test "the first picture has the story's first word in braille" {
  set_time_limit(600s)
  tab = open_with_gpu()
  draw(tab)
  expect [-2.0, -1.0, 0.0, 1.0, 2.0, 3.0].map(cell => dots_at(tab, cell * 8.6))
    == ["6", "135", "1345", "14", "15", ""]

  // The cell that she has crossed is gold, and the one that she's on is still blue.
  (crossed, current) = (color(tab, -10.0, 3.8), color(tab, -1.4, 3.8))
  expect crossed.r > crossed.b + 20 and current.b > current.r
}

test "a browser without WebGPU is told so" {
  expect open_tab("/").is_visible("The picture needs a browser that has WebGPU.")
}

fn transcript(tab: BrowserTab) -> Text { tab.texts(css("#printed")).join("") }

fn set_sliders(tab: BrowserTab, road: Int, speed: Int, anchor: Int) {
  tab.type("Road roughness", "{road}")
  tab.type("Reading speed", "{speed}")
  tab.type("Hand anchor", "{anchor}")
}

fn hand_over(tab: BrowserTab, text: Str) {
  tab.type("Your message", text)
  tab.click("Hand it to her")
}

test "the sliders say where they're set, and set how fast she reads" {
  tab = open_tab("/")
  expect tab.texts(css("label b")) == ["potholed", "30 wpm", "resting"]
  expect transcript(tab) == "O"
  set_sliders(tab, 0, 100, 100)
  expect tab.texts(css("label b")) == ["glass", "100 wpm", "anchored"]
  wait(1s)
  expect transcript(tab).trim() == "Once there"
}

test "she reads a message, and then goes back to her story" {
  tab = open_tab("/")
  set_sliders(tab, 0, 100, 100)
  hand_over(tab, "Bus 42!")
  expect tab.value("Your message") == ""
  wait(2500ms)
  expect transcript(tab) == "Bus 42!"
  wait(2350ms)
  expect transcript(tab).trim() == "Once"
}

test "a second message doesn't cost her the first" {
  tab = open_tab("/")
  set_sliders(tab, 0, 100, 100)
  hand_over(tab, "Dear Oda,")
  wait(each(0ms, 1500ms))
  hand_over(tab, "come home.")
  expect becomes_true(3s, () => transcript(tab) == "Dear Oda,")
  expect becomes_true(4s, () => transcript(tab) == "come home.")
}

test "the page says how many messages are waiting behind the one that she's on" {
  tab = open_tab("/")
  set_sliders(tab, 0, 100, 100)
  for text in ["a", "b", "c"] { hand_over(tab, text) }
  for (text, notice) in [("a", "2 messages waiting"), ("b", "1 message waiting"), ("c", "")] {
    expect becomes_true(3s, () => transcript(tab) == text)
    expect tab.texts(css("#waiting")).join("") == notice
  }
}

test "a message that can't be put into braille is refused, and kept for mending" {
  tab = open_tab("/")
  hand_over(tab, "5 €")
  expect tab.has_text(css(".alert"), "no sign for “€”") and tab.value("Your message") == "5 €"
  tab.type("Your message", "5 euros")
  expect tab.count(css(".alert")) == 0
}

test "a pothole holds up a loose hand, and not an anchored one" {
  tab = open_tab("/")
  anchor = each(0, 100)
  set_sliders(tab, 0, 30, anchor)
  wait(700ms)
  expect transcript(tab) == "Onc"
  tab.click(each("Hit a pothole", css("canvas")))
  wait(700ms)
  expect transcript(tab).trim() == (if anchor == 0 { "Onc" } else { "Once" })
}

test "the stops are announced" {
  tab = open_tab("/")
  tab.set_frame_rate(4)
  expect tab.texts(css("#stop")) == ["Next stop Harp Bridge"]
  wait(21s)
  expect tab.texts(css("#stop")) == ["Now at Harp Bridge"]
  wait(5s)
  expect tab.texts(css("#stop")) == ["Next stop The Fairground"]
}

// The colors at even steps along a stretch of the picture.
fn colors_along(tab: BrowserTab, from: (F64, F64), to: (F64, F64)) -> List<TestColor> {
  List.filled_by(25, k => {
    part = F64(k) / 24.0
    color(tab, from.0 + (to.0 - from.0) * part, from.1 + (to.1 - from.1) * part)
  })
}

fn brightest(colors: [TestColor]) -> TestColor { colors.max_by(brightness) else TestColor {} }

// Has her read a message slowly on a smooth road, and stops just as `until` has been printed.
fn read_until(tab: BrowserTab, text: Str, until: Str) {
  set_sliders(tab, 0, 12, 100)
  hand_over(tab, text)
  for _ in 0..600 {
    if transcript(tab) == until { return }
    wait(17ms)
  }

  panic("she never got there")
}

fn skip(tab: BrowserTab, time: Duration) {
  tab.set_gpu_drawing(false)
  wait(time)
}

test "her skin has ridges, and a cell sends a ripple across them" {
  set_time_limit(600s)
  tab = open_with_gpu()
  read_until(tab, "a", "a")

  // The ripple starts from dot 1, at (-6, -3.4), and takes 0.6 seconds to reach this stretch.
  draw(tab)
  calm = colors_along(tab, (0.0, 3.0), (3.0, 7.0))
  expect brightest(calm).r > brightest(calm).b + 40
  expect calm.any(seen => brightness(seen) < brightness(brightest(calm)) - 40)
  skip(tab, 550ms)
  draw(tab)
  expect brightest(colors_along(tab, (0.0, 3.0), (3.0, 7.0))).g > brightest(calm).g + 50
}

test "a message has its own dots, and a letter settles below once its cell is crossed" {
  set_time_limit(600s)
  tab = open_with_gpu()
  read_until(tab, "H y", "H")
  draw(tab)
  expect [-1.5, -0.5, 0.5, 1.5].map(cell => dots_at(tab, cell * 8.6 - 0.4))
    == ["6", "125", "", "13456"]
  expect brightness(brightest(colors_along(tab, (-19.0, 15.5), (-12.0, 15.5)))) < 60
  skip(tab, 750ms)
  draw(tab)

  // Below its bar, an H has two stems.
  inked = colors_along(tab, (-16.5, 15.3), (-10.5, 15.3)).map(seen => brightness(seen) > 150)
  expect List.filled_by(inked.size - 1, k => not inked[k] and inked[k + 1]).count(starts => starts)
    == 2
}

// Where a place in the bus or the street shows, given in centimeters ahead of her and above the
// road.
fn on_arc(ahead: F64, above: F64) -> (F64, F64) {
  (angle, radius) = (ahead / 1120.0, 135.0 * (above / 1120.0).exp())
  (angle.sin() * radius, 116.0 - angle.cos() * radius)
}

// Names the most vivid color near that place, by its channels from the strongest to the weakest, so
// that "rgb" is orange or gold. The brightest wouldn't do, since a lamp's core burns white.
fn hue_near(tab: BrowserTab, ahead: F64, above: F64) -> Text {
  colors = colors_along(tab, on_arc(ahead - 8.0, above - 8.0), on_arc(ahead + 8.0, above + 8.0))
  seen = colors.max_by(one => (one.r - one.g).abs() + (one.g - one.b).abs() + (one.b - one.r).abs())
    else TestColor {}
  if max(seen.r, max(seen.g, seen.b)) < 130 { return "dark" }
  [(-seen.r, "r"), (-seen.g, "g"), (-seen.b, "b")].sorted().map(channel => channel.1).join("")
}

test "on a smooth road, everything aboard is in its place" {
  set_time_limit(600s)
  tab = open_with_gpu()
  set_sliders(tab, 0, 30, 100)
  skip(tab, 6s)
  draw(tab)
  expect hue_near(tab, 50.0, 302.0) == "bgr"     // The roof.
  expect hue_near(tab, 62.0, 239.0) == "rgb"     // A strap.
  expect hue_near(tab, 300.0, 59.0) == "bgr"     // A wheel.
  expect hue_near(tab, -499.0, 96.0) == "rgb"    // The tail light.
  expect hue_near(tab, -70.0, 240.0) == "rgb"    // Her hair.
  expect hue_near(tab, 18.0, 143.0) == "bgr"     // Her book.
  expect hue_near(tab, 80.0, 136.0) == "rgb"     // Her dog's ear.
  expect hue_near(tab, -182.0, 165.0) == "rbg"   // The student's coat.
  expect hue_near(tab, -330.0, 135.0) == "gbr"   // The child.
  expect hue_near(tab, -130.0, 100.0) == "dark"  // A bare panel.
}

test "a streetlight is a long streak until the bus stops" {
  set_time_limit(600s)
  tab = open_with_gpu()
  set_sliders(tab, 0, 30, 100)
  skip(tab, 2850ms)
  draw(tab)
  expect [216.0, 290.0].all(ahead => hue_near(tab, ahead, 385.0) == "rgb")

  // At a stop, the same lamp is in the same place.
  skip(tab, 20s)
  draw(tab)
  expect hue_near(tab, 216.0, 385.0) == "rgb" and hue_near(tab, 290.0, 385.0) != "rgb"
}

test "each stop that's announced has its own sights" {
  set_time_limit(600s)
  tab = open_with_gpu()
  skip(tab, 23s)
  draw(tab)
  expect tab.texts(css("#stop")) == ["Now at Harp Bridge"]
  expect hue_near(tab, 30.0, 390.0) == "rgb"    // The moon.
  expect hue_near(tab, -455.0, 400.0) == "brg"  // The violet cables at a pylon.
  expect hue_near(tab, -270.0, 388.0) != "gbr"
  skip(tab, 25s)
  draw(tab)
  expect tab.texts(css("#stop")) == ["Now at The Fairground"]
  expect hue_near(tab, -270.0, 388.0) == "gbr"  // A firework that has just burst.
  expect hue_near(tab, -612.0, 40.0) == "rgb"   // A tent.
}

test "someone who has asked for less motion begins on a smooth road" {
  tab = open_blank_tab()
  tab.set_reduced_motion(true)
  tab.visit("/")
  expect tab.texts(css("label b")) == ["glass", "30 wpm", "anchored"]
}

// A row of cells with five dots each, a third of a second after a pothole.
fn draw_after_pothole(anchor: Int) -> BrowserTab {
  tab = open_with_gpu()
  read_until(tab, "qqqqqqqq", "q")
  tab.type("Hand anchor", "{anchor}")
  tab.click("Hit a pothole")
  wait(300ms)
  draw(tab)
  tab
}

// Between the top row of dots and the road, where only a comet's tail would be.
fn is_lit_above_line(tab: BrowserTab) -> Bool {
  colors_along(tab, (16.0, -6.0), (28.0, -6.0)).count(seen => seen.g > 110) > 12
}

// A ceiling light burns white when it's sharp and in its place.
fn is_ceiling_light_sharp(tab: BrowserTab) -> Bool {
  (x, y) = on_arc(408.0, 288.0)
  brightness(color(tab, x, y)) > 220
}

test "a pothole scatters the dots under a loose hand into comets" {
  set_time_limit(600s)
  tab = draw_after_pothole(0)
  expect is_lit_above_line(tab) and dots_at(tab, 18.0) != "12345"
}

test "under an anchored hand, the dots and the woman stay sharp while the bus is thrown" {
  set_time_limit(600s)
  tab = draw_after_pothole(100)
  expect not is_lit_above_line(tab) and dots_at(tab, 18.0) == "12345"
  expect hue_near(tab, -70.0, 240.0) == "rgb" and hue_near(tab, 18.0, 143.0) == "bgr"
  expect not is_ceiling_light_sharp(tab)
}

test "she reads on while the GPU is away, and the picture comes back" {
  set_time_limit(600s)
  tab = open_with_gpu()
  set_sliders(tab, 0, 30, 100)
  tab.lose_gpu(missing_for: 1s)
  wait(5s)
  draw(tab)
  expect transcript(tab).starts_with("Once there was")
  expect is_ceiling_light_sharp(tab)
}

test "the controls fit on a phone" {
  tab = open_tab("/")
  tab.resize(360, 640)
  expect not tab.overflows_horizontally(css("html"))
  button = tab.bounding_box("Hand it to her")
  expect button.y + button.height <= 640.0
}

test "the keyboard can hit a pothole in a narrow window" {
  tab = open_tab("/")
  tab.resize(640, 480)
  set_sliders(tab, 0, 30, 0)
  wait(700ms)
  tab.press_in("Hit a pothole", "enter")
  wait(700ms)
  expect transcript(tab) == "Onc"
}

// From a small phone to a desktop, and on both sides of the width at which the layout changes.
fn open_at_each_size() -> BrowserTab {
  (width, height) = each((320, 568), (740, 340), (760, 500), (761, 500), (1280, 720))
  tab = open_tab("/")
  tab.resize(width, height)
  tab
}

test "in any window, the keyboard reaches every control" {
  set_time_limit(600s)
  tab = open_at_each_size()
  for control in [
    "Road roughness", "Reading speed", "Hand anchor", "Hit a pothole", "Your message",
    "Hand it to her",
  ] {
    tab.press("tab")
    expect tab.is_visible(control) and tab.is_focused(control)
  }
}

test "on a phone, a refusal leaves the sliders clear" {
  tab = open_tab("/")
  tab.resize(360, 640)
  tab.click("Hand it to her")
  expect not tab.bounding_box(css(".alert")).overlaps(tab.bounding_box("Hand anchor"))
}

test "on a phone without WebGPU, a long word stays on the screen" {
  tab = open_tab("/")
  tab.resize(360, 640)
  set_sliders(tab, 0, 120, 100)
  hand_over(tab, "w".repeat(50))
  wait(6s)
  expect transcript(tab).size == 50 and not tab.overflows_horizontally(css("html"))
}

test "in any window, with the page at its fullest, nothing is covered or off the screen" {
  set_time_limit(600s)
  tab = open_at_each_size()
  tab.set_frame_rate(4)
  set_sliders(tab, 100, 120, 100)
  for text in ["w".repeat(200), "next", "\u{200b}"] { hand_over(tab, text) }
  wait(18s)
  expect transcript(tab).size == 200 and not tab.overflows_horizontally(css("html, .no-gpu"))

  window = tab.bounding_box(css("main"))
  boxes = tab.bounding_boxes(css(".no-gpu, #waiting, h1, #stop, label, button, form input, .alert"))
  expect boxes.size == 11
  for k, box in boxes {
    expect box.y >= 0.0 and box.y + box.height <= window.height
    expect boxes[..k].filter(other => other.overlaps(box)) == []
  }
}
