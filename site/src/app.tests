import test_tabs { BrowserTab, TestColor, css, open_blank_tab, open_tab, wait }

with test_tabs

// Drawing in software is slow, so it's off until a test calls `draw`.
fn open_with_gpu() -> BrowserTab {
  tab = open_blank_tab()
  tab.add_gpu()
  tab.resize(900, 560)
  tab.visit("/")
  tab.set_gpu_drawing(false)
  tab
}

fn draw(tab: BrowserTab) {
  tab.set_gpu_drawing(true)
  wait(34ms)
}

// The color at a place in the picture, which is 112 high and has her fingertip at (0, 0).
fn color(tab: BrowserTab, x: F64, y: F64) -> TestColor {
  box = tab.bounding_box(css("canvas"))
  scale = box.height / 112.0
  tab.color_at(css("canvas"), box.width / 2.0 + x * scale, box.height * 0.76 + y * scale)
}

fn brightness(seen: TestColor) -> Int { (seen.r + seen.g + seen.b) / 3 }

// The numbers of the dots that shine in the cell whose middle is at x.
fn dots_at(tab: BrowserTab, x: F64) -> Text {
  [1, 2, 3, 4, 5, 6]
    .filter(dot => {
      brightness(color(tab, if dot <= 3 { x - 1.7 } else { x + 1.7 }, F64((dot - 1) % 3 - 1) * 3.4))
        > 190
    })
    .map(dot => "{dot}")
    .join("")
}

test "the first picture has the story's first word in braille" {
  set_time_limit(120s)
  tab = open_with_gpu()
  draw(tab)
  expect [-2.0, -1.0, 0.0, 1.0, 2.0, 3.0].map(cell => dots_at(tab, cell * 8.6))
    == ["6", "135", "1345", "14", "15", ""]
}

test "a browser without WebGPU is told so" {
  expect open_tab("/").is_visible("The picture needs a browser that has WebGPU.")
}
