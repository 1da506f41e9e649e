import ./route
import ./town

test "all along the route, there are about a hundred thousand grains" {
  towns = route.Stop.all.map(stop => town.around(stop).size)
  fixed = everything_aboard().size + 2 * street.roadside().size + fingertip.ridges().size

  // The dots and the letters come and go, and this is usual for them.
  on_page = 14_000
  for leg, behind in towns {
    expect 90_000 < fixed + on_page + behind + towns[(leg + 1) % towns.size] < 120_000
  }
}

test "her fingertip and the letters are in view, and nothing is stretched, in any window" {
  (width, height): (F32, F32) = (each(1, 390, 3440), each(1, 700, 1300))
  camera = view_of(width, height).camera
  expect camera.top_left.x < -50
    and camera.top_left.y < -80
    and (camera.top_left + camera.size).y > 25
  expect (camera.size.x / camera.size.y * height / width - 1).abs() < 0.001
}

test "in any window, a touch is on the place that's drawn under it" {
  size = vec2(each(1, 390, 3440), each(1, 700, 1300))
  view = view_of(size.x, size.y)
  for place in [vec2(0, 0), vec2(-50, 5.8), vec2(43, -80)] {
    drawn = view.camera.project(place)
    offset = vec2(1 + drawn.x, 1 - drawn.y) / 2 * size
    expect (place_at(offset, size) - place).length() < view.pixel / 100
  }
}

const style_sheet: [u8] = embed "../style.css"

// The number that style.css gives this variable, without its unit.
fn number_in_style(name: Str, unit: Str = "") -> F32 {
  rest = style_sheet.cut_bytes("{name}: ").1 else panic("style.css sets {name}")
  F32(rest.cut_bytes("{unit};").0.utf8_lossy().to_float() else panic("{name} is a number"))
}

test "in any window, style.css has the print ending just below the letters' tails" {
  size = vec2(each(320, 390, 3440), each(200, 700, 1300))
  if_wide = size.y * number_in_style("--wide-share")
  if_tall = size.y * number_in_style("--tall-share")
    + size.x * number_in_style("--tall-extra", unit: "cqw") / 100
  end = place_at(vec2(0, min(if_wide, if_tall)), size).y
  expect letters.print_bottom < end < letters.print_bottom + 1
}
