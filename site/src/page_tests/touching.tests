// Clicks and taps in the picture, and the gestures that mustn't count as either.
import test_tabs { BrowserTab, css, open_tab, wait }
import ./pixels { cell_pitch, dots_at, is_ceiling_light_sharp, is_framed, pixel_of, stands_out }
import ./visitor {
  caption_of, draw, guide_quickly_over, hand_over, open_phone, open_window, open_with_gpu,
  press_slowly, set_sliders, transcript,
}

with test_tabs

// What the page may be without when a cell is touched.
type Lack = nothing | switch | web_gpu | lost_gpu

// How the first finger moves while it's down, and how the gesture then ends.
type Travel = still | away | away_and_back
type Release = in_order | in_reverse | cut_off

fn click_at(tab: BrowserTab, x: F64, y: F64) {
  (across, down) = pixel_of(tab, x, y)
  tab.point_at(css(".scene"), across, down)
  tab.pointer_down()
  tab.pointer_up()
}

// Clicks on the line, this many cells ahead of her finger, and returns the caption a second later.
fn ask_about(tab: BrowserTab, cells: F64) -> Text {
  click_at(tab, cells * cell_pitch, 0.0)
  wait(1s)
  caption_of(tab)
}

fn touch_down_at(tab: BrowserTab, x: F64, y: F64, finger: Int = 1) {
  (across, down) = pixel_of(tab, x, y)
  tab.finger_down(css("canvas"), across, down, finger: finger)
}

fn touch_move_to(tab: BrowserTab, x: F64, y: F64, finger: Int = 1) {
  (across, down) = pixel_of(tab, x, y)
  tab.finger_move(css("canvas"), across, down, finger: finger)
}

// Puts one finger at `left` and then another at `right`, spreads them, and lifts them.
fn pinch(tab: BrowserTab, left: F64, right: F64, y: F64) {
  touch_down_at(tab, left, y)
  wait(100ms)
  touch_down_at(tab, right, y, finger: 2)
  touch_move_to(tab, left - 15.0, y)
  touch_move_to(tab, right + 15.0, y, finger: 2)
  for finger in [1, 2] { tab.finger_up(finger: finger) }
}

// She has read the a, and is a tenth of a second into hurrying to the f.
fn hurrying_to_f() -> BrowserTab {
  tab = open_with_gpu()
  set_sliders(tab, 0, 12, 100)
  guide_quickly_over(tab, "abcdefgh", 1)
  click_at(tab, 4.5 * cell_pitch, 0.0)
  wait(100ms)
  tab
}

// Only a pothole keeps a loose hand from crossing its next cell in under a second.
fn is_held_up(tab: BrowserTab) -> Bool {
  before = transcript(tab)
  if tab.is_checked("Guide her hand") { tab.click("Next cell") }
  wait(950ms)
  transcript(tab) == before
}

test "a touch on a cell frames and explains it, with no pothole, and she goes on from there" {
  set_time_limit(2400s)
  tab = open_with_gpu()
  set_sliders(tab, 0, 12, 100)
  guide_quickly_over(tab, "Bus 42a", 10)
  expect ask_about(tab, -4.5) == "Dots 3-4-5-6: numeric indicator" and transcript(tab) == "Bus 42a"
  draw(tab)
  expect dots_at(tab, -0.5 * cell_pitch) == "3456" and is_framed(tab, -0.5 * cell_pitch)
  expect is_ceiling_light_sharp(tab)
  tab.set_gpu_drawing(false)
  expect press_slowly(tab, "Next cell") == "Dots 1-4-5: digit 4"

  expect ask_about(tab, -4.5) == "Dots 1-3-6: letter u"
  draw(tab)
  expect stands_out(tab, -27.5, -25.0) and not stands_out(tab, -23.0, -11.0)
  tab.set_gpu_drawing(false)
  expect ask_about(tab, 1.5) == "No dots: space"
  expect ask_about(tab, 2.5) == "Dots 1-2: digit 2"
  expect ask_about(tab, 1.5) == "Dot 1: letter a"
  expect ask_about(tab, -0.5) == "Dot 1: letter a"
  wait(10s)
  expect transcript(tab) == "Bus 42a" and caption_of(tab) == "Dot 1: letter a"
}

test "a finger just inside a cell's edge is on that cell, in any window, with or without a refusal" {
  set_time_limit(600s)
  (width, height, pixel_ratio) = each((1280, 760, 1.0), (390, 800, 3.0))
  tab = open_window(width, height, has_touch_screen: true, pixel_ratio: pixel_ratio)
  set_sliders(tab, 0, 12, 100)
  guide_quickly_over(tab, "OKs $5", 12)
  if each(false, true) {
    hand_over(tab, "€")
    expect tab.is_visible(css(".alert"))
  }

  // The line has twelve cells. These are the right edge of the ninth, and the left of the sixth.
  for (cells, expected) in [
    (-3.05, "Dot 4: first half of a sign"),
    (-3.95, "Dot 3: capital terminator, 2 of 2"),
  ] {
    touch_down_at(tab, cells * cell_pitch, 5.3)
    tab.finger_up()
    wait(1s)
    expect caption_of(tab) == expected
  }
}

test "a touch on a cell that she hasn't read takes her there too, and no letter is skipped" {
  set_time_limit(600s)
  tab = open_with_gpu()
  set_sliders(tab, 0, 12, 100)
  guide_quickly_over(tab, "Bus 42a", 0)
  expect ask_about(tab, 6.5) == "Dots 1-4-5: digit 4" and transcript(tab) == "Bus 4"
}

test "Back a cell, just after a touch, counts from the touched cell" {
  set_time_limit(600s)
  tab = hurrying_to_f()
  tab.click("Back a cell")
  wait(1s)
  expect caption_of(tab) == "Dots 1-5: letter e" and transcript(tab) == "abcdef"
}

test "the switch goes off at once just after a touch, and she still gets there" {
  set_time_limit(600s)
  tab = hurrying_to_f()
  tab.click("Guide her hand")
  expect not tab.is_checked("Guide her hand") and caption_of(tab) == ""
  wait(900ms)
  expect transcript(tab) == "abcdef"
}

test "a message that only queues doesn't call her away from a touched cell" {
  set_time_limit(600s)
  tab = hurrying_to_f()
  hand_over(tab, "yo")
  wait(3s)
  expect caption_of(tab) == "Dots 1-2-4: letter f" and transcript(tab) == "abcdef"
  expect tab.texts(css("#waiting")) == ["1 message waiting"]
}

test "a touch on the bus, on the print or just past the line hits a pothole, and keeps the caption" {
  set_time_limit(600s)
  tab = open_with_gpu()
  set_sliders(tab, 0, 12, 100)
  guide_quickly_over(tab, "hi", 2)
  (x, y) = each((0.0, -40.0), (-14.5, 15.0), (0.5, 0.0))
  click_at(tab, x, y)
  wait(1s)
  draw(tab)
  expect not is_ceiling_light_sharp(tab) and caption_of(tab) == "Dots 2-4: letter i"
}

test "a touch on a cell that's sliding away does nothing" {
  set_time_limit(600s)
  tab = open_with_gpu()
  set_sliders(tab, 0, 12, 0)
  guide_quickly_over(tab, "hi", 2)
  tab.click("Next cell")
  wait(100ms)
  click_at(tab, -1.5 * cell_pitch, 0.0)

  // A pothole would have held up the slide.
  wait(1100ms)
  expect transcript(tab) == "O" and caption_of(tab) == "Dots 1-3-5: capital O"
}

test "a touch on a cell hits a pothole only if the switch is off or there's no GPU" {
  set_time_limit(600s)
  lack: Lack = each(:nothing, :switch, :web_gpu, :lost_gpu)
  tab = if lack == :web_gpu { open_tab("/") } else { open_with_gpu() }
  set_sliders(tab, 0, 12, 0)
  guide_quickly_over(tab, "abcdef", 2)
  if lack == :switch { tab.click("Guide her hand") }
  if lack == :lost_gpu { tab.lose_gpu() }
  wait(50ms)
  click_at(tab, -0.5 * cell_pitch, 0.0)
  expect is_held_up(tab) == (lack != :nothing)
}

test "a pinch or a drag from the b to the f leaves her at the c, and a tap takes her to the b" {
  set_time_limit(600s)
  tab = open_phone()
  set_sliders(tab, 0, 12, 100)
  guide_quickly_over(tab, "abcdefgh", 3)
  (b, f) = (-1.5 * cell_pitch, 2.5 * cell_pitch)
  pinch(tab, b, f, 0.0)
  wait(1s)
  expect caption_of(tab) == "Dots 1-4: letter c" and transcript(tab) == "abc"

  touch_down_at(tab, b, 0.0)
  touch_move_to(tab, f, 0.0)
  tab.finger_up()
  wait(1s)
  expect caption_of(tab) == "Dots 1-4: letter c" and transcript(tab) == "abc"

  touch_down_at(tab, b, 0.0)
  tab.finger_up()
  expect caption_of(tab) == "Dots 1-2: letter b"
}

test "a pinch on the bus hits no pothole, and a tap does" {
  set_time_limit(600s)
  tab = open_phone()
  set_sliders(tab, 0, 12, 0)
  guide_quickly_over(tab, "abcdefgh", 1)
  tab.click("Guide her hand")
  pinch(tab, -15.0, 15.0, -40.0)
  expect not is_held_up(tab)
  touch_down_at(tab, 0.0, -40.0)
  tab.finger_up()
  expect is_held_up(tab)
}

test "a slow tap asks about the cell that it landed on, unless that line has gone" {
  set_time_limit(600s)
  tab = open_phone()
  set_sliders(tab, 0, 12, 100)
  guide_quickly_over(tab, "abc", 1)
  tab.set_frame_rate(4)

  // She glides on, and takes the a out from under the finger.
  touch_down_at(tab, -0.5 * cell_pitch, 0.0)
  for _ in 0..2 { tab.press_in("Next cell", "right") }
  wait(2s)
  expect caption_of(tab) == "Dots 1-4: letter c"
  tab.finger_up()
  expect caption_of(tab) == "Dot 1: letter a"

  // The next line is too short to have a third cell.
  hand_over(tab, "x")
  for _ in 0..2 { tab.press_in("Next cell", "right") }
  wait(3s)
  touch_down_at(tab, -0.5 * cell_pitch, 0.0)
  tab.press_in("Next cell", "right")
  wait(2s)
  tab.finger_up()
  wait(1s)
  expect transcript(tab) == "" and press_slowly(tab, "Next cell") == "Dots 1-3-4-6: letter x"
}

// Without WebGPU every touch that counts hits a pothole, so that's the one thing to look for.
test "only one finger that lifts where it landed changes the ride, wherever a second one lands" {
  set_time_limit(600s)
  tab = open_phone(has_gpu: false)
  set_sliders(tab, 0, 12, 0)
  guide_quickly_over(tab, "a".repeat(40), 1)
  tab.set_frame_rate(20)
  second: Text? = each(none, ".scene", ".controls")
  fingers: List<Int> = if second is none { [1] } else { [1, 2] }
  for travel in Travel.all {
    for release in Release.all {
      tab.finger_down(css(".scene"), 150.0, 400.0)
      if second is some(target) { tab.finger_down(css(target), 200.0, 3.0, finger: 2) }
      if travel != :still { tab.finger_move(css(".scene"), 100.0, 450.0) }
      if travel == :away_and_back { tab.finger_move(css(".scene"), 150.0, 400.0) }
      match release {
        :in_order => for finger in fingers { tab.finger_up(finger: finger) }
        :in_reverse => for finger in reverse fingers { tab.finger_up(finger: finger) }
        :cut_off => tab.cancel_touch()
      }

      is_tap = second is none and travel == :still and release != :cut_off
      expect is_held_up(tab) == is_tap
      if is_tap { wait(4s) }
    }
  }

  // None of that has left a finger counted as down.
  tab.tap(css(".scene"))
  expect is_held_up(tab)
}
