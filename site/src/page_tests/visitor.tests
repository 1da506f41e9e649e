// What the page's tests do as a visitor would: open it, work its controls and read its text.
import test_tabs { BrowserTab, css, open_blank_tab, wait }

// Drawing in software is slow, so it's off until a test calls `draw`.
pub fn open_window(
  width: Int,
  height: Int,
  has_gpu: Bool = true,
  has_touch_screen: Bool = false,
  pixel_ratio: F64 = 1.0,
) -> BrowserTab {
  tab = open_blank_tab()
  if has_gpu { tab.add_gpu() }
  if has_touch_screen { tab.add_touch_screen() }
  tab.resize(width, height, pixel_ratio: pixel_ratio)
  if has_gpu { tab.set_gpu_drawing(false) }
  tab.visit("/")
  tab
}

pub fn open_with_gpu() -> BrowserTab { open_window(900, 602) }

pub fn open_phone(has_gpu: Bool = true) -> BrowserTab {
  open_window(390, 800, has_gpu: has_gpu, has_touch_screen: true)
}

pub fn draw(tab: BrowserTab) {
  tab.set_gpu_drawing(true)
  wait(34ms)
}

// Lets time pass without drawing.
pub fn skip(tab: BrowserTab, time: Duration) {
  tab.set_gpu_drawing(false)
  wait(time)
}

// What she has read of this line.
pub fn transcript(tab: BrowserTab) -> Text { tab.texts(css("#printed")).join("") }

pub fn caption_of(tab: BrowserTab) -> Text { tab.texts(css("#caption[role=status]")).join("") }

pub fn set_sliders(tab: BrowserTab, road: Int, speed: Int, anchor: Int) {
  tab.type("Road roughness", "{road}")
  tab.type("Reading speed", "{speed}")
  tab.type("Hand anchor", "{anchor}")
}

pub fn hand_over(tab: BrowserTab, text: Str) {
  tab.type("Your message", text)
  tab.click("Hand it to her")
}

// Switches on Guide her hand, and has her turn to a message and wait at its start.
pub fn guide_to(tab: BrowserTab, text: Str) {
  tab.click("Guide her hand")
  hand_over(tab, text)
  wait(4s)
}

// Guides her over a message's first cells, and lets her come to rest. To save time, it raises her
// speed and lowers the frame rate, but it puts both back.
pub fn guide_quickly_over(tab: BrowserTab, text: Str, cells: Int) {
  speed = tab.value("Reading speed")
  tab.set_frame_rate(4)
  tab.type("Reading speed", "120")
  guide_to(tab, text)
  for _ in 0..cells { tab.press("right") }
  wait(3s)
  tab.type("Reading speed", speed)
  tab.set_frame_rate(60)
  wait(250ms)
}

// Lets her come to rest after each press, even if a pothole holds her up. Returns the last caption.
pub fn press_slowly(tab: BrowserTab, button: Str, times: Int = 1) -> Text {
  for _ in 0..times {
    tab.click(button)
    wait(4s)
  }

  caption_of(tab)
}
