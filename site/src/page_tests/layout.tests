// Where the controls and the text go, in windows of all sizes. test/layout.mjs also tries large
// text.
import test_tabs { BrowserTab, css, open_tab, wait }
import ./pixels { box_around_line, box_around_woman, is_mint, pixel_of }
import ./visitor {
  caption_of, draw, guide_quickly_over, hand_over, open_phone, open_with_gpu, set_sliders,
  transcript,
}

with test_tabs

// From a small phone to a desktop. 760 and 761 are on each side of style.css's 47.5em, where the
// narrow layout begins. test/layout.mjs tries many more sizes, around its other changes too.
fn open_at_each_size() -> BrowserTab {
  (width, height) =
    each((320, 480), (320, 568), (390, 800), (740, 340), (760, 500), (761, 500), (1280, 720))
  tab = open_tab("/")
  tab.resize(width, height)
  tab
}

fn expect_print_clear(tab: BrowserTab) {
  band = box_around_line(tab)
  boxes = tab.bounding_boxes(css("#caption, h1, #stop, label, button, form input, .alert"))
  expect boxes.filter(box => box.overlaps(band)) == []
}

test "in any window, the keyboard reaches every control" {
  set_time_limit(600s)
  tab = open_at_each_size()
  for control in [
    "Guide her hand", "Back a cell", "Next cell", "Road roughness", "Reading speed", "Hand anchor",
    "Hit a pothole", "Your message", "Hand it to her",
  ] {
    tab.press("tab")
    expect tab.is_visible(control) and tab.is_focused(control)
    if control == "Guide her hand" { tab.press("space") }
  }
}

test "in any window, with the page at its fullest, nothing is covered or off the screen" {
  set_time_limit(600s)
  tab = open_at_each_size()
  tab.set_frame_rate(4)
  set_sliders(tab, 100, 120, 100)
  for text in ["w".repeat(194) + " A B C", "next", "\u{200b}"] { hand_over(tab, text) }
  wait(18500ms)
  expect transcript(tab).size == 200 and not tab.overflows_horizontally(css("html, .no-gpu"))

  tab.click("Guide her hand")
  for _ in 0..7 { tab.press("left") }
  expect caption_of(tab) == "Dot 6: capital passage indicator, 3 of 3"

  window = tab.bounding_box(css("main"))
  boxes = tab.bounding_boxes(
    css(".no-gpu, #waiting, #caption, h1, #stop, label, button, form input, .alert")
  )
  expect boxes.size == 15
  for k, box in boxes {
    expect box.y >= 0.0 and box.y + box.height <= window.height
    expect boxes[..k].filter(other => other.overlaps(box)) == []
  }

  for box in tab.bounding_boxes(css(".guide > *")) {
    expect [box_around_woman(tab), box_around_line(tab)].filter(part => part.overlaps(box)) == []
  }

  // From the longest caption to one of the shortest, and then to none, the buttons don't move.
  buttons = tab.bounding_boxes(css(".guide button"))
  for _ in 0..3 { tab.press("left") }
  expect caption_of(tab) == "No dots: space" and tab.bounding_boxes(css(".guide button")) == buttons
  for _ in 0..2 {
    for _ in 0..11 { tab.press("right") }
    wait(1500ms)
  }

  expect caption_of(tab) == "" and tab.bounding_boxes(css(".guide button")) == buttons
}

test "in a small window, nothing is written over her print, with or without a refusal" {
  set_time_limit(600s)
  tab = open_with_gpu()
  (width, height) = each((320, 480), (568, 320))
  tab.resize(width, height)
  tab.set_frame_rate(4)
  set_sliders(tab, 0, 120, 100)
  tab.click("Guide her hand")
  for _ in 0..47 { tab.press("right") }
  wait(5s)
  expect transcript(tab) == "Once there was a town that would not keep still."
  expect_print_clear(tab)
  hand_over(tab, "café")
  expect tab.is_visible(css(".alert"))
  expect_print_clear(tab)
  for _ in 0..41 { tab.press_in("Back a cell", "enter") }
  wait(2s)
  expect caption_of(tab) == "Dots 1-2-5: letter h"
  expect_print_clear(tab)

  tab.set_frame_rate(60)
  wait(250ms)
  draw(tab)
  (_, y) = pixel_of(tab, 0.0, 15.3)
  expect List.filled_by(width / 2, x => tab.color_at(css("canvas"), F64(x), y)).any(is_mint)
}

test "the keyboard can hit a pothole in a narrow window" {
  tab = open_tab("/")
  tab.resize(640, 480)
  set_sliders(tab, 0, 30, 0)
  wait(700ms)
  tab.press_in("Hit a pothole", "enter")
  wait(700ms)
  expect transcript(tab) == "Onc"
}

test "the controls fit on a phone" {
  tab = open_tab("/")
  tab.resize(360, 640)
  expect not tab.overflows_horizontally(css("html"))
  button = tab.bounding_box("Hand it to her")
  expect button.y + button.height <= 640.0
}

test "on a phone, a refusal leaves the sliders clear" {
  tab = open_tab("/")
  tab.resize(360, 640)
  tab.click("Hand it to her")
  expect not tab.bounding_box(css(".alert")).overlaps(tab.bounding_box("Hand anchor"))
}

test "on a phone without WebGPU, a long word stays on the screen" {
  tab = open_tab("/")
  tab.resize(360, 640)
  set_sliders(tab, 0, 120, 100)
  hand_over(tab, "w".repeat(50))
  wait(6s)
  expect transcript(tab).size == 50 and not tab.overflows_horizontally(css("html"))
}

test "on a narrow phone, the speed stops short of the next label" {
  tab = open_tab("/")
  tab.resize(320, 480)
  set_sliders(tab, 0, 120, 100)
  speed = tab.bounding_box(css("b", text: "120 wpm"))
  expect speed.x + speed.width + 8.0 <= tab.bounding_box(css("label", showing: "Hand ")).x
}

test "on a touch screen, the caption and its backing are clear of both buttons" {
  set_time_limit(600s)
  tab = open_phone()
  set_sliders(tab, 0, 12, 100)
  guide_quickly_over(tab, "abc", 1)

  // Its dark backing spreads beyond its box.
  top = tab.bounding_box(css("#caption b")).y - 8.0
  expect tab.bounding_boxes(css(".guide button")).filter(box => box.y + box.height > top) == []
}
