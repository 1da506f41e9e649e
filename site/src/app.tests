import test_tabs { BrowserTab, TestColor, becomes_true, css, open_blank_tab, open_tab, wait }
import ./page_tests/pixels {
  brightest, brightness, cell_pitch, color, colors_along, dots_at, is_ceiling_light_sharp,
  is_framed, on_arc, stands_out,
}
import ./page_tests/visitor {
  caption_of, draw, guide_to, hand_over, open_with_gpu, press_slowly, set_sliders, skip, transcript,
}

with test_tabs

test "the first picture has the story's first word in braille" {
  set_time_limit(600s)
  tab = open_with_gpu()
  draw(tab)
  expect [-2.0, -1.0, 0.0, 1.0, 2.0, 3.0].map(cell => dots_at(tab, cell * cell_pitch))
    == ["6", "135", "1345", "14", "15", ""]

  // The cell that she has crossed is gold, and the one that she's on is still blue.
  (crossed, current) = (color(tab, -10.0, 3.8), color(tab, -1.4, 3.8))
  expect crossed.r > crossed.b + 20 and current.b > current.r
}

test "a browser without WebGPU is told so" {
  expect open_tab("/").is_visible("The picture needs a browser that has WebGPU.")
}

test "the sliders say where they're set, and set how fast she reads" {
  tab = open_tab("/")
  expect tab.texts(css("label b")) == ["potholed", "30 wpm", "resting"]
  expect transcript(tab) == "O"
  set_sliders(tab, 0, 100, 100)
  expect tab.texts(css("label b")) == ["glass", "100 wpm", "anchored"]
  wait(1s)
  expect transcript(tab).trim() == "Once there"
}

test "the road and the hand change their names at the right settings" {
  tab = open_tab("/")
  for (road, name) in [
    (0, "glass"), (1, "patched"), (34, "patched"), (35, "potholed"), (74, "potholed"),
    (75, "dreadful"),
  ] {
    tab.type("Road roughness", "{road}")
    expect tab.texts(css("label b"))[0] == name
  }

  for (anchor, name) in [
    (24, "loose"), (25, "resting"), (64, "resting"), (65, "firm"), (94, "firm"), (95, "anchored"),
  ] {
    tab.type("Hand anchor", "{anchor}")
    expect tab.texts(css("label b"))[2] == name
  }
}

test "the ride waits while its tab is hidden" {
  tab = open_tab("/")
  set_sliders(tab, 0, 12, 100)
  tab.hide()
  wait(1m)
  tab.show()
  wait(100ms)
  expect transcript(tab) == "O" and tab.texts(css("#stop")) == ["Next stop Harp Bridge"]
  wait(5s)
  expect transcript(tab) == "Once th"
}

test "she reads a message, and then goes back to her story" {
  tab = open_tab("/")
  set_sliders(tab, 0, 100, 100)
  hand_over(tab, "Bus 42!")
  expect tab.value("Your message") == ""
  wait(2500ms)
  expect transcript(tab) == "Bus 42!"
  wait(2350ms)
  expect transcript(tab).trim() == "Once"
}

test "a second message doesn't cost her the first" {
  tab = open_tab("/")
  set_sliders(tab, 0, 100, 100)
  hand_over(tab, "Dear Oda,")
  wait(each(0ms, 1500ms))
  hand_over(tab, "come home.")
  expect becomes_true(3s, () => transcript(tab) == "Dear Oda,")
  expect becomes_true(4s, () => transcript(tab) == "come home.")
}

test "the page says how many messages are waiting behind the one that she's on" {
  tab = open_tab("/")
  set_sliders(tab, 0, 100, 100)
  for text in ["a", "b", "c"] { hand_over(tab, text) }
  for (text, notice) in [("a", "2 messages waiting"), ("b", "1 message waiting"), ("c", "")] {
    expect becomes_true(3s, () => transcript(tab) == text)
    expect tab.texts(css("#waiting")).join("") == notice
  }
}

test "a message that can't be put into braille is refused, and kept for mending" {
  tab = open_tab("/")
  hand_over(tab, "5 €")
  expect tab.has_text(css(".alert"), "no sign for “€”") and tab.value("Your message") == "5 €"
  tab.type("Your message", "5 euros")
  expect tab.count(css(".alert")) == 0
}

test "each refusal gives its reason, and the field keeps what was typed" {
  set_time_limit(600s)
  tab = open_tab("/")
  too_long = "a".repeat(201)
  for (typed, reason) in [
    ("", "Type something for her to read."),
    ("   ", "Type something for her to read."),
    ("{too_long}", "Keep it to 200 characters."),
    ("{too_long}é", "This book has no sign for “é”. Try plain letters, digits and punctuation."),
  ] {
    hand_over(tab, typed)
    expect tab.texts(css(".alert")) == [reason] and tab.value("Your message") == typed
  }
}

test "a pothole holds up a loose hand, and not an anchored one" {
  tab = open_tab("/")
  anchor = each(0, 100)
  set_sliders(tab, 0, 30, anchor)
  wait(700ms)
  expect transcript(tab) == "Onc"
  tab.click(each("Hit a pothole", css("canvas")))
  wait(700ms)
  expect transcript(tab).trim() == (if anchor == 0 { "Onc" } else { "Once" })
}

test "the stops are announced" {
  tab = open_tab("/")
  tab.set_frame_rate(4)
  expect tab.texts(css("#stop")) == ["Next stop Harp Bridge"]
  wait(21s)
  expect tab.texts(css("#stop")) == ["Now at Harp Bridge"]
  wait(5s)
  expect tab.texts(css("#stop")) == ["Next stop The Fairground"]
}

// Has her read a message slowly on a smooth road, and stops just as `until` has been printed.
fn read_until(tab: BrowserTab, text: Str, until: Str) {
  set_sliders(tab, 0, 12, 100)
  hand_over(tab, text)
  for _ in 0..600 {
    if transcript(tab) == until { return }
    wait(17ms)
  }

  panic("she never got there")
}

test "her skin has ridges, and a cell sends a ripple across them" {
  set_time_limit(2400s)
  tab = open_with_gpu()
  read_until(tab, "a", "a")

  // The ripple starts from dot 1, at (-6, -3.4), and takes 0.6 seconds to reach this stretch.
  draw(tab)
  calm = colors_along(tab, (0.0, 3.0), (3.0, 7.0))
  expect brightest(calm).r > brightest(calm).b + 40
  expect calm.any(seen => brightness(seen) < brightness(brightest(calm)) - 40)
  skip(tab, 550ms)
  draw(tab)
  expect brightest(colors_along(tab, (0.0, 3.0), (3.0, 7.0))).g > brightest(calm).g + 50
}

test "a message has its own dots, and a letter settles below once its cell is crossed" {
  set_time_limit(2400s)
  tab = open_with_gpu()
  read_until(tab, "H y", "H")
  draw(tab)
  expect [-1.5, -0.5, 0.5, 1.5].map(cell => dots_at(tab, cell * cell_pitch - 0.4))
    == ["6", "125", "", "13456"]
  expect brightness(brightest(colors_along(tab, (-19.0, 15.5), (-12.0, 15.5)))) < 60
  skip(tab, 750ms)
  draw(tab)

  // Below its bar, an H has two stems.
  inked = colors_along(tab, (-16.5, 15.3), (-10.5, 15.3)).map(seen => brightness(seen) > 150)
  expect List.filled_by(inked.size - 1, k => not inked[k] and inked[k + 1]).count(starts => starts)
    == 2
}

// Names the most vivid color near that place, by its channels from the strongest to the weakest, so
// that "rgb" is orange or gold. The brightest wouldn't do, since a lamp's core burns white.
fn hue_near(tab: BrowserTab, ahead: F64, above: F64) -> Text {
  colors = colors_along(tab, on_arc(ahead - 8.0, above - 8.0), on_arc(ahead + 8.0, above + 8.0))
  seen = colors.max_by(one => (one.r - one.g).abs() + (one.g - one.b).abs() + (one.b - one.r).abs())
    else TestColor {}
  if max(seen.r, max(seen.g, seen.b)) < 130 { return "dark" }
  [(-seen.r, "r"), (-seen.g, "g"), (-seen.b, "b")].sorted().map(channel => channel.1).join("")
}

test "on a smooth road, everything aboard is in its place" {
  set_time_limit(600s)
  tab = open_with_gpu()
  set_sliders(tab, 0, 30, 100)
  skip(tab, 6s)
  draw(tab)
  expect hue_near(tab, 50.0, 302.0) == "bgr"     // The roof.
  expect hue_near(tab, 62.0, 239.0) == "rgb"     // A strap.
  expect hue_near(tab, 300.0, 59.0) == "bgr"     // A wheel.
  expect hue_near(tab, -499.0, 96.0) == "rgb"    // The tail light.
  expect hue_near(tab, -70.0, 240.0) == "rgb"    // Her hair.
  expect hue_near(tab, 18.0, 143.0) == "bgr"     // Her book.
  expect hue_near(tab, 80.0, 136.0) == "rgb"     // Her dog's ear.
  expect hue_near(tab, -182.0, 165.0) == "rbg"   // The student's coat.
  expect hue_near(tab, -330.0, 135.0) == "gbr"   // The child.
  expect hue_near(tab, -130.0, 100.0) == "dark"  // A bare panel.
}

test "a streetlight is a long streak until the bus stops" {
  set_time_limit(2400s)
  tab = open_with_gpu()
  set_sliders(tab, 0, 30, 100)
  skip(tab, 2850ms)
  draw(tab)
  expect [216.0, 290.0].all(ahead => hue_near(tab, ahead, 385.0) == "rgb")

  // At a stop, the same lamp is in the same place.
  skip(tab, 20s)
  draw(tab)
  expect hue_near(tab, 216.0, 385.0) == "rgb" and hue_near(tab, 290.0, 385.0) != "rgb"
}

test "each stop that's announced has its own sights" {
  set_time_limit(2400s)
  tab = open_with_gpu()
  skip(tab, 23s)
  draw(tab)
  expect tab.texts(css("#stop")) == ["Now at Harp Bridge"]
  expect hue_near(tab, 30.0, 390.0) == "rgb"    // The moon.
  expect hue_near(tab, -455.0, 400.0) == "brg"  // The violet cables at a pylon.
  expect hue_near(tab, -270.0, 388.0) != "gbr"
  skip(tab, 25s)
  draw(tab)
  expect tab.texts(css("#stop")) == ["Now at The Fairground"]
  expect hue_near(tab, -270.0, 388.0) == "gbr"  // A firework that has just burst.
  expect hue_near(tab, -612.0, 40.0) == "rgb"   // A tent.
}

test "someone who has asked for less motion begins on a smooth road" {
  tab = open_blank_tab()
  tab.set_reduced_motion(true)
  tab.visit("/")
  expect tab.texts(css("label b")) == ["glass", "30 wpm", "anchored"]
}

// A row of cells with five dots each, a third of a second after a pothole.
fn draw_after_pothole(anchor: Int) -> BrowserTab {
  tab = open_with_gpu()
  read_until(tab, "qqqqqqqq", "q")
  tab.type("Hand anchor", "{anchor}")
  tab.click("Hit a pothole")
  wait(300ms)
  draw(tab)
  tab
}

// Between the top row of dots and the road, where only a comet's tail would be.
fn is_lit_above_line(tab: BrowserTab) -> Bool {
  colors_along(tab, (16.0, -6.0), (28.0, -6.0)).count(seen => seen.g > 110) > 12
}

test "a pothole scatters the dots under a loose hand into comets" {
  set_time_limit(600s)
  tab = draw_after_pothole(0)
  expect is_lit_above_line(tab) and dots_at(tab, 18.0) != "12345"
}

test "under an anchored hand, the dots and the woman stay sharp while the bus is thrown" {
  set_time_limit(600s)
  tab = draw_after_pothole(100)
  expect not is_lit_above_line(tab) and dots_at(tab, 18.0) == "12345"
  expect hue_near(tab, -70.0, 240.0) == "rgb" and hue_near(tab, 18.0, 143.0) == "bgr"
  expect not is_ceiling_light_sharp(tab)
}

test "she reads on while the GPU is away, and the picture comes back" {
  set_time_limit(600s)
  tab = open_with_gpu()
  set_sliders(tab, 0, 30, 100)
  tab.lose_gpu(missing_for: 1s)
  wait(5s)
  draw(tab)
  expect transcript(tab).starts_with("Once there was")
  expect is_ceiling_light_sharp(tab)
}

test "a message that's sent by Enter is explained a cell at a time" {
  tab = open_tab("/")
  tab.set_frame_rate(4)
  set_sliders(tab, 0, 30, 100)
  tab.click("Guide her hand")
  tab.type("Your message", "Hi 5")
  tab.press_in("Your message", "enter")
  expect tab.value("Your message") == ""
  wait(2s)
  for (caption, print) in [
    ("Dot 6: capital indicator", ""),
    ("Dots 1-2-5: capital H", "H"),
    ("Dots 2-4: letter i", "Hi"),
    ("No dots: space", "Hi"),
    ("Dots 3-4-5-6: numeric indicator", "Hi"),
    ("Dots 1-5: digit 5", "Hi 5"),
  ] {
    expect press_slowly(tab, "Next cell") == caption and transcript(tab).trim() == print
  }
}

test "guided past the story's last line, she begins it again" {
  set_time_limit(600s)
  tab = open_tab("/")
  tab.set_frame_rate(4)
  set_sliders(tab, 0, 120, 100)
  tab.click("Guide her hand")
  for line in 0..12 {
    if line > 0 { _ = press_slowly(tab, "Next cell") }

    // No line has this many cells, and presses only add up as far as its end.
    for _ in 0..65 { tab.press("right") }
    wait(6s)
  }

  expect transcript(tab) == "The last thread was her own. The kettle was still warm."
  expect press_slowly(tab, "Next cell") == "" and transcript(tab) == ""
  expect press_slowly(tab, "Next cell", times: 2) == "Dots 1-3-5: capital O"
  expect transcript(tab) == "O"
}

test "guided, she waits, explains each cell that she's asked for, and goes back over them" {
  tab = open_tab("/")
  tab.set_frame_rate(4)
  guide_to(tab, "Bus 42a")
  wait(22s)
  expect transcript(tab) == "" and caption_of(tab) == ""
  expect tab.texts(css("#stop")) == ["Next stop The Fairground"]
  for expected in [
    "Dot 6: capital indicator", "Dots 1-2: capital B", "Dots 1-3-6: letter u",
    "Dots 2-3-4: letter s", "No dots: space", "Dots 3-4-5-6: numeric indicator",
    "Dots 1-4-5: digit 4", "Dots 1-2: digit 2", "Dots 5-6: grade 1 indicator", "Dot 1: letter a",
  ] {
    expect press_slowly(tab, "Next cell") == expected
  }

  wait(10s)
  expect transcript(tab) == "Bus 42a"
  expect press_slowly(tab, "Back a cell", times: 3) == "Dots 1-4-5: digit 4"
  expect press_slowly(tab, "Next cell", times: 3) == "Dot 1: letter a"
  for _ in 0..20 { tab.press("left") }
  wait(4s)
  expect transcript(tab) == "Bus 42a" and caption_of(tab) == ""
  expect press_slowly(tab, "Next cell") == "Dot 6: capital indicator"
}

test "a two-cell mark is named and printed by its second press, with or without WebGPU" {
  set_time_limit(600s)
  tab = if each(true, false) { open_with_gpu() } else { open_tab("/") }
  tab.set_frame_rate(4)
  guide_to(tab, "OKs $5")
  expect press_slowly(tab, "Next cell", times: 9) == "Dot 4: first half of a sign"
  expect transcript(tab).trim() == "OKs"
  expect press_slowly(tab, "Next cell") == "Dots 2-3-4: dollar sign" and transcript(tab) == "OKs $"
}

test "potholes cost a guided hand nothing, and switched off she reads on" {
  tab = open_tab("/")
  set_sliders(tab, 55, 12, 0)
  guide_to(tab, "abcdef")
  for _ in 0..3 { tab.click("Next cell") }
  expect becomes_true(4s, () => transcript(tab) == "a")
  tab.click("Hit a pothole")
  wait(10s)
  expect transcript(tab) == "abc" and caption_of(tab) == "Dots 1-4: letter c"
  _ = press_slowly(tab, "Back a cell", times: 2)
  expect press_slowly(tab, "Hit a pothole") == "Dot 1: letter a" and transcript(tab) == "abc"
  tab.click("Guide her hand")
  expect caption_of(tab) == "" and becomes_true(12s, () => transcript(tab) == "abcdef")
}

test "guided, messages break off the story and queue, and she returns to its first unread cell" {
  tab = open_tab("/")
  tab.set_frame_rate(4)
  tab.click("Guide her hand")
  expect press_slowly(tab, "Next cell", times: 6) == "Dots 1-2-5: letter h"
  expect press_slowly(tab, "Back a cell", times: 3) == "Dots 1-5: letter e"
  for text in ["hi", "yo"] { hand_over(tab, text) }
  wait(4s)
  expect transcript(tab) == "" and tab.texts(css("#waiting")) == ["1 message waiting"]
  for _ in 0..5 { tab.click("Next cell") }
  wait(10s)
  expect transcript(tab) == "hi"
  expect press_slowly(tab, "Next cell") == "" and transcript(tab) == ""
  expect press_slowly(tab, "Next cell", times: 2) == "Dots 1-3-5: letter o"
    and transcript(tab) == "yo"
  expect press_slowly(tab, "Next cell") == "Dots 1-2-5: letter h" and transcript(tab) == "Once th"
  expect press_slowly(tab, "Next cell") == "Dots 1-5: letter e" and transcript(tab) == "Once the"
}

test "the switch is off at first, and then neither the buttons nor the arrows do anything" {
  tab = open_tab("/")
  expect not tab.is_checked("Guide her hand") and tab.is_disabled("Next cell")
  set_sliders(tab, 0, 100, 100)
  for _ in 0..2 { tab.press_in("Hit a pothole", "left") }
  wait(1s)
  expect transcript(tab).trim() == "Once there" and caption_of(tab) == ""
}

test "the arrows guide her, except in the message field or on a slider" {
  set_time_limit(600s)
  tab = open_tab("/")
  set_sliders(tab, 0, 30, 100)
  tab.click("Guide her hand")
  tab.type("Your message", "ac")
  for key in ["left", "left", "right", "b"] { tab.press(key) }
  tab.press_in("Road roughness", "right")
  tab.press_in("Reading speed", "right")
  tab.press_in("Hand anchor", "left")
  wait(2s)
  expect caption_of(tab) == "Dots 1-3-5: capital O"
  expect ["Your message", "Road roughness", "Reading speed", "Hand anchor"].map(
    name => tab.value(name)
  ) == ["abc", "1", "31", "99"]

  // After a touch on the picture, nothing has the focus. A key that's held repeats.
  tab.click(css("canvas"))
  tab.key_down("right")
  tab.key_repeat("right")
  tab.key_up("right")
  wait(2s)
  expect caption_of(tab) == "Dots 1-4: letter c"
}

// She has been guided over all of the line, and then back to just past the 4.
fn draw_after_going_back() -> BrowserTab {
  tab = open_with_gpu()
  set_sliders(tab, 0, 120, 100)
  guide_to(tab, "Bus 42a")
  for (key, times) in [("right", 10), ("left", 3)] {
    for _ in 0..times { tab.press(key) }
    wait(1500ms)
  }

  draw(tab)
  tab
}

// Counts the dim, hollow rings in the cell whose middle is at x.
fn rings_at(tab: BrowserTab, x: F64) -> Int {
  [0, 1, 2, 3, 4, 5].count(dot => {
    (column, row) = (if dot < 3 { x - 1.7 } else { x + 1.7 }, F64(dot % 3 - 1) * 3.4)
    rim = brightness(brightest([0.4, 0.55, 0.7].map(radius => color(tab, column, row + radius))))
    brightness(color(tab, column, row)) + 20 < rim < 150
  })
}

test "the faint positions, the frame and the captioned letter show until she's switched off" {
  set_time_limit(2400s)
  tab = draw_after_going_back()
  (space, four) = (-2.5 * cell_pitch, -0.5 * cell_pitch)
  expect dots_at(tab, space) == "" and rings_at(tab, space) == 6
  expect dots_at(tab, four) == "145" and rings_at(tab, four) == 3
  expect [four - cell_pitch, four, four + cell_pitch].map(x => is_framed(tab, x))
    == [false, true, false]

  // Of "Bus 42a", it's the 4.
  expect stands_out(tab, -21.0, -18.0)
  expect not stands_out(tab, -34.0, -23.5) and not stands_out(tab, -16.0, -11.0)

  tab.type("Reading speed", "12")
  tab.click("Guide her hand")
  draw(tab)

  // She has read on a little while that was drawn.
  moved = -0.3
  expect dots_at(tab, four + moved) == "145" and not is_framed(tab, four + moved)
  expect rings_at(tab, space + moved) == 0
  expect not stands_out(tab, -21.0, -18.0)
}

// Counts the samples along this height of her finger that have a ridge's full, rosy light.
fn ridges_at(tab: BrowserTab, y: F64) -> Int {
  colors_along(tab, (-4.0, y), (12.0, y)).count(seen => seen.r > seen.g + 40)
}

test "when she's far back in a long line, no bright ridge runs through the print" {
  set_time_limit(600s)
  tab = open_with_gpu()
  set_sliders(tab, 0, 120, 100)
  wait(4500ms)
  tab.click("Guide her hand")
  for _ in 0..40 { tab.press("left") }
  wait(1500ms)
  draw(tab)
  expect caption_of(tab) == "Dots 1-5: letter e"
  expect ridges_at(tab, 8.5) > 3 and ridges_at(tab, 12.5) == 0
}
