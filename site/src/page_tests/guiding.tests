// Guiding her hand with the switch, the buttons and the arrows.
import test_tabs { becomes_true, css, open_tab, wait }
import ./visitor {
  caption_of, guide_to, hand_over, open_with_gpu, press_slowly, set_sliders, transcript,
}

with test_tabs

test "the switch is off at first, and then neither the buttons nor the arrows do anything" {
  tab = open_tab("/")
  expect not tab.is_checked("Guide her hand") and tab.is_disabled("Next cell")
  set_sliders(tab, 0, 100, 100)
  for _ in 0..2 { tab.press_in("Hit a pothole", "left") }
  wait(1s)
  expect transcript(tab).trim() == "Once there" and caption_of(tab) == ""
}

test "the example in README.md runs as it's shown" {
  tab = open_tab("/")
  tab.set_frame_rate(4)
  set_sliders(tab, 0, 30, 100)
  tab.click("Guide her hand")
  tab.type("Your message", "Hi 5")
  tab.press_in("Your message", "enter")
  expect tab.value("Your message") == ""
  wait(2s)
  for (caption, print) in [
    ("Dot 6: capital indicator", ""),
    ("Dots 1-2-5: capital H", "H"),
    ("Dots 2-4: letter i", "Hi"),
    ("No dots: space", "Hi"),
    ("Dots 3-4-5-6: numeric indicator", "Hi"),
    ("Dots 1-5: digit 5", "Hi 5"),
  ] {
    expect press_slowly(tab, "Next cell") == caption and transcript(tab).trim() == print
  }

  _ = press_slowly(tab, "Next cell")
  expect transcript(tab) == "O"
}

test "guided, she waits, explains each cell that she's asked for, and goes back over them" {
  tab = open_tab("/")
  tab.set_frame_rate(4)
  guide_to(tab, "Bus 42a")
  wait(22s)
  expect transcript(tab) == "" and caption_of(tab) == ""
  expect tab.texts(css("#stop")) == ["Next stop The Fairground"]
  for expected in [
    "Dot 6: capital indicator", "Dots 1-2: capital B", "Dots 1-3-6: letter u",
    "Dots 2-3-4: letter s", "No dots: space", "Dots 3-4-5-6: numeric indicator",
    "Dots 1-4-5: digit 4", "Dots 1-2: digit 2", "Dots 5-6: grade 1 indicator", "Dot 1: letter a",
  ] {
    expect press_slowly(tab, "Next cell") == expected
  }

  wait(10s)
  expect transcript(tab) == "Bus 42a"
  expect press_slowly(tab, "Back a cell", times: 3) == "Dots 1-4-5: digit 4"
  expect press_slowly(tab, "Next cell", times: 3) == "Dot 1: letter a"
  for _ in 0..20 { tab.press("left") }
  wait(4s)
  expect transcript(tab) == "Bus 42a" and caption_of(tab) == ""
  expect press_slowly(tab, "Next cell") == "Dot 6: capital indicator"
}

test "a two-cell mark is named and printed by its second press, with or without WebGPU" {
  set_time_limit(600s)
  tab = if each(true, false) { open_with_gpu() } else { open_tab("/") }
  tab.set_frame_rate(4)
  guide_to(tab, "OKs $5")
  expect press_slowly(tab, "Next cell", times: 9) == "Dot 4: first half of a sign"
  expect transcript(tab).trim() == "OKs"
  expect press_slowly(tab, "Next cell") == "Dots 2-3-4: dollar sign" and transcript(tab) == "OKs $"
}

test "the arrows guide her, except in the message field or on a slider" {
  set_time_limit(600s)
  tab = open_tab("/")
  set_sliders(tab, 0, 30, 100)
  tab.click("Guide her hand")
  tab.type("Your message", "ac")
  for key in ["left", "left", "right", "b"] { tab.press(key) }
  tab.press_in("Road roughness", "right")
  tab.press_in("Reading speed", "right")
  tab.press_in("Hand anchor", "left")
  wait(2s)
  expect caption_of(tab) == "Dots 1-3-5: capital O"
  expect ["Your message", "Road roughness", "Reading speed", "Hand anchor"].map(
    name => tab.value(name)
  ) == ["abc", "1", "31", "99"]

  // After a touch on the picture, nothing has the focus. A key that's held repeats.
  tab.click(css("canvas"))
  tab.key_down("right")
  tab.key_repeat("right")
  tab.key_up("right")
  wait(2s)
  expect caption_of(tab) == "Dots 1-4: letter c"
}

test "potholes cost a guided hand nothing, and switched off she reads on" {
  tab = open_tab("/")
  set_sliders(tab, 55, 12, 0)
  guide_to(tab, "abcdef")
  for _ in 0..3 { tab.click("Next cell") }
  expect becomes_true(4s, () => transcript(tab) == "a")
  tab.click("Hit a pothole")
  wait(10s)
  expect transcript(tab) == "abc" and caption_of(tab) == "Dots 1-4: letter c"
  _ = press_slowly(tab, "Back a cell", times: 2)
  expect press_slowly(tab, "Hit a pothole") == "Dot 1: letter a" and transcript(tab) == "abc"
  tab.click("Guide her hand")
  expect caption_of(tab) == "" and becomes_true(12s, () => transcript(tab) == "abcdef")
}

test "guided, messages break off the story and queue, and she returns to its first unread cell" {
  tab = open_tab("/")
  tab.set_frame_rate(4)
  tab.click("Guide her hand")
  expect press_slowly(tab, "Next cell", times: 6) == "Dots 1-2-5: letter h"
  expect press_slowly(tab, "Back a cell", times: 3) == "Dots 1-5: letter e"
  for text in ["hi", "yo"] { hand_over(tab, text) }
  wait(4s)
  expect transcript(tab) == "" and tab.texts(css("#waiting")) == ["1 message waiting"]
  for _ in 0..5 { tab.click("Next cell") }
  wait(10s)
  expect transcript(tab) == "hi"
  expect press_slowly(tab, "Next cell") == "" and transcript(tab) == ""
  expect press_slowly(tab, "Next cell", times: 2) == "Dots 1-3-5: letter o"
    and transcript(tab) == "yo"
  expect press_slowly(tab, "Next cell") == "Dots 1-2-5: letter h" and transcript(tab) == "Once th"
  expect press_slowly(tab, "Next cell") == "Dots 1-5: letter e" and transcript(tab) == "Once the"
}

test "guided past the story's last line, she begins it again" {
  set_time_limit(600s)
  tab = open_tab("/")
  tab.set_frame_rate(4)
  set_sliders(tab, 0, 120, 100)
  tab.click("Guide her hand")
  for line in 0..12 {
    if line > 0 { _ = press_slowly(tab, "Next cell") }

    // No line has this many cells, and presses only add up as far as its end.
    for _ in 0..65 { tab.press("right") }
    wait(6s)
  }

  expect transcript(tab) == "The last thread was her own. The kettle was still warm."
  expect press_slowly(tab, "Next cell") == "" and transcript(tab) == ""
  expect press_slowly(tab, "Next cell", times: 2) == "Dots 1-3-5: capital O"
  expect transcript(tab) == "O"
}
