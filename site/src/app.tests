// The sliders, the messages and the page's clock. The page's other tests are in page_tests/.
import test_tabs { becomes_true, css, open_blank_tab, open_tab, wait }
import ./page_tests/visitor { hand_over, set_sliders, transcript }

with test_tabs

test "a browser without WebGPU is told so" {
  expect open_tab("/").is_visible("The picture needs a browser that has WebGPU.")
}

test "someone who has asked for less motion begins on a smooth road" {
  tab = open_blank_tab()
  tab.set_reduced_motion(true)
  tab.visit("/")
  expect tab.texts(css("label b")) == ["glass", "30 wpm", "anchored"]
}

test "the sliders say where they're set, and set how fast she reads" {
  tab = open_tab("/")
  expect tab.texts(css("label b")) == ["potholed", "30 wpm", "resting"]
  expect transcript(tab) == "O"
  set_sliders(tab, 0, 100, 100)
  expect tab.texts(css("label b")) == ["glass", "100 wpm", "anchored"]
  wait(1s)
  expect transcript(tab).trim() == "Once there"
}

test "the road and the hand change their names at the right settings" {
  tab = open_tab("/")
  for (road, name) in [
    (0, "glass"), (1, "patched"), (34, "patched"), (35, "potholed"), (74, "potholed"),
    (75, "dreadful"),
  ] {
    tab.type("Road roughness", "{road}")
    expect tab.texts(css("label b"))[0] == name
  }

  for (anchor, name) in [
    (24, "loose"), (25, "resting"), (64, "resting"), (65, "firm"), (94, "firm"), (95, "anchored"),
  ] {
    tab.type("Hand anchor", "{anchor}")
    expect tab.texts(css("label b"))[2] == name
  }
}

test "a pothole holds up a loose hand, and not an anchored one" {
  tab = open_tab("/")
  anchor = each(0, 100)
  set_sliders(tab, 0, 30, anchor)
  wait(700ms)
  expect transcript(tab) == "Onc"
  tab.click(each("Hit a pothole", css("canvas")))
  wait(700ms)
  expect transcript(tab).trim() == (if anchor == 0 { "Onc" } else { "Once" })
}

test "the stops are announced" {
  tab = open_tab("/")
  tab.set_frame_rate(4)
  expect tab.texts(css("#stop")) == ["Next stop Harp Bridge"]
  wait(21s)
  expect tab.texts(css("#stop")) == ["Now at Harp Bridge"]
  wait(5s)
  expect tab.texts(css("#stop")) == ["Next stop The Fairground"]
}

test "the ride waits while its tab is hidden" {
  tab = open_tab("/")
  set_sliders(tab, 0, 12, 100)
  tab.hide()
  wait(1m)
  tab.show()
  wait(100ms)
  expect transcript(tab) == "O" and tab.texts(css("#stop")) == ["Next stop Harp Bridge"]
  wait(5s)
  expect transcript(tab) == "Once th"
}

test "she reads a message, and then goes back to her story" {
  tab = open_tab("/")
  set_sliders(tab, 0, 100, 100)
  hand_over(tab, "Bus 42!")
  expect tab.value("Your message") == ""
  wait(2500ms)
  expect transcript(tab) == "Bus 42!"
  wait(2350ms)
  expect transcript(tab).trim() == "Once"
}

test "a second message doesn't cost her the first" {
  tab = open_tab("/")
  set_sliders(tab, 0, 100, 100)
  hand_over(tab, "Dear Oda,")
  wait(each(0ms, 1500ms))
  hand_over(tab, "come home.")
  expect becomes_true(3s, () => transcript(tab) == "Dear Oda,")
  expect becomes_true(4s, () => transcript(tab) == "come home.")
}

test "the page says how many messages are waiting behind the one that she's on" {
  tab = open_tab("/")
  set_sliders(tab, 0, 100, 100)
  for text in ["a", "b", "c"] { hand_over(tab, text) }
  for (text, notice) in [("a", "2 messages waiting"), ("b", "1 message waiting"), ("c", "")] {
    expect becomes_true(3s, () => transcript(tab) == text)
    expect tab.texts(css("#waiting")).join("") == notice
  }
}

test "a message that can't be put into braille is refused, and kept for mending" {
  tab = open_tab("/")
  hand_over(tab, "5 €")
  expect tab.has_text(css(".alert"), "no sign for “€”") and tab.value("Your message") == "5 €"
  tab.type("Your message", "5 euros")
  expect tab.count(css(".alert")) == 0
}

test "each refusal gives its reason, and the field keeps what was typed" {
  set_time_limit(600s)
  tab = open_tab("/")
  too_long = "a".repeat(201)
  for (typed, reason) in [
    ("", "Type something for her to read."),
    ("   ", "Type something for her to read."),
    ("{too_long}", "Keep it to 200 characters."),
    ("{too_long}é", "This book has no sign for “é”. Try plain letters, digits and punctuation."),
  ] {
    hand_over(tab, typed)
    expect tab.texts(css(".alert")) == [reason] and tab.value("Your message") == typed
  }
}
