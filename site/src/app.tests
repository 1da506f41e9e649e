import test_tabs { BrowserTab, TestColor, css, open_blank_tab, open_tab, wait }

with test_tabs

// Drawing in software is slow, so it's off until a test calls `draw`.
fn open_with_gpu() -> BrowserTab {
  tab = open_blank_tab()
  tab.add_gpu()
  tab.resize(900, 560)
  tab.visit("/")
  tab.set_gpu_drawing(false)
  tab
}

fn draw(tab: BrowserTab) {
  tab.set_gpu_drawing(true)
  wait(34ms)
}

// The color at a place in the picture, which is 112 high and has her fingertip at (0, 0).
fn color(tab: BrowserTab, x: F64, y: F64) -> TestColor {
  box = tab.bounding_box(css("canvas"))
  scale = box.height / 112.0
  tab.color_at(css("canvas"), box.width / 2.0 + x * scale, box.height * 0.76 + y * scale)
}

fn brightness(seen: TestColor) -> Int { (seen.r + seen.g + seen.b) / 3 }

// The numbers of the dots that shine in the cell whose middle is at x.
fn dots_at(tab: BrowserTab, x: F64) -> Text {
  [1, 2, 3, 4, 5, 6]
    .filter(dot => {
      brightness(color(tab, if dot <= 3 { x - 1.7 } else { x + 1.7 }, F64((dot - 1) % 3 - 1) * 3.4))
        > 190
    })
    .map(dot => "{dot}")
    .join("")
}

test "the first picture has the story's first word in braille" {
  set_time_limit(120s)
  tab = open_with_gpu()
  draw(tab)
  expect [-2.0, -1.0, 0.0, 1.0, 2.0, 3.0].map(cell => dots_at(tab, cell * 8.6))
    == ["6", "135", "1345", "14", "15", ""]
}

test "a browser without WebGPU is told so" {
  expect open_tab("/").is_visible("The picture needs a browser that has WebGPU.")
}

fn transcript(tab: BrowserTab) -> Text { tab.texts(css("#printed")).join("") }

fn set_sliders(tab: BrowserTab, road: Int, speed: Int, anchor: Int) {
  tab.type("Road roughness", "{road}")
  tab.type("Reading speed", "{speed}")
  tab.type("Hand anchor", "{anchor}")
}

fn hand_over(tab: BrowserTab, text: Str) {
  tab.type("Your message", text)
  tab.click("Hand it to her")
}

test "the sliders say where they're set, and set how fast she reads" {
  tab = open_tab("/")
  expect tab.texts(css("label b")) == ["potholed", "30 wpm", "resting"]
  expect transcript(tab) == "O"
  set_sliders(tab, 0, 100, 100)
  expect tab.texts(css("label b")) == ["glass", "100 wpm", "anchored"]
  wait(1s)
  expect transcript(tab).trim() == "Once there"
}

test "she reads a message, and then goes back to her story" {
  tab = open_tab("/")
  set_sliders(tab, 0, 100, 100)
  hand_over(tab, "Bus 42!")
  expect tab.value("Your message") == ""
  wait(2500ms)
  expect transcript(tab) == "Bus 42!"
  wait(2250ms)
  expect transcript(tab).trim() == "Once"
}

test "a message that can't be put into braille is refused, and kept for mending" {
  tab = open_tab("/")
  hand_over(tab, "5 €")
  expect tab.has_text(css(".alert"), "no sign for “€”") and tab.value("Your message") == "5 €"
  tab.type("Your message", "5 euros")
  expect tab.count(css(".alert")) == 0
}

test "a pothole holds up a loose hand, and not an anchored one" {
  tab = open_tab("/")
  anchor = each(0, 100)
  set_sliders(tab, 0, 30, anchor)
  wait(700ms)
  expect transcript(tab) == "Onc"
  tab.click(each("Hit a pothole", css("canvas")))
  wait(700ms)
  expect transcript(tab).trim() == (if anchor == 0 { "Onc" } else { "Once" })
}

test "the stops are announced" {
  tab = open_tab("/")
  tab.set_frame_rate(4)
  expect tab.texts(css("#stop")) == ["Next stop Harp Bridge"]
  wait(21s)
  expect tab.texts(css("#stop")) == ["Now at Harp Bridge"]
  wait(5s)
  expect tab.texts(css("#stop")) == ["Next stop The Fairground"]
}

// The colors at even steps along a stretch of the picture.
fn colors_along(tab: BrowserTab, from: (F64, F64), to: (F64, F64)) -> List<TestColor> {
  List.filled_by(25, k => {
    part = F64(k) / 24.0
    color(tab, from.0 + (to.0 - from.0) * part, from.1 + (to.1 - from.1) * part)
  })
}

fn brightest(colors: [TestColor]) -> TestColor { colors.max_by(brightness) else TestColor {} }

// Has her read a message slowly on a smooth road, and stops just as `until` has been printed.
fn read_until(tab: BrowserTab, text: Str, until: Str) {
  set_sliders(tab, 0, 12, 100)
  hand_over(tab, text)
  for _ in 0..600 {
    if transcript(tab) == until { return }
    wait(17ms)
  }

  panic("she never got there")
}

fn skip(tab: BrowserTab, time: Duration) {
  tab.set_gpu_drawing(false)
  wait(time)
}

test "her skin has ridges, and a cell sends a ripple across them" {
  set_time_limit(120s)
  tab = open_with_gpu()
  read_until(tab, "a", "a")

  // The ripple starts from dot 1, at (-6, -3.4), and takes 0.6 seconds to reach this stretch.
  draw(tab)
  calm = colors_along(tab, (0.0, 3.0), (3.0, 7.0))
  expect brightest(calm).r > brightest(calm).b + 40
  expect calm.any(seen => brightness(seen) < brightness(brightest(calm)) - 40)
  skip(tab, 550ms)
  draw(tab)
  expect brightest(colors_along(tab, (0.0, 3.0), (3.0, 7.0))).g > brightest(calm).g + 50
}

test "a message has its own dots, and a letter settles below once its cell is crossed" {
  set_time_limit(120s)
  tab = open_with_gpu()
  read_until(tab, "H y", "H")
  draw(tab)
  expect [-1.5, -0.5, 0.5, 1.5].map(cell => dots_at(tab, cell * 8.6 - 0.4))
    == ["6", "125", "", "13456"]
  expect brightness(brightest(colors_along(tab, (-19.0, 15.5), (-12.0, 15.5)))) < 60
  skip(tab, 750ms)
  draw(tab)
  expect brightness(brightest(colors_along(tab, (-19.0, 15.5), (-12.0, 15.5)))) > 170
}
