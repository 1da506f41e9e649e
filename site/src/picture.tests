import ./route
import ./town

test "all along the route, there are about a hundred thousand grains" {
  towns = route.Stop.all.map(stop => town.around(stop).size)
  fixed = everything_aboard().size + 2 * street.roadside().size + fingertip.ridges().size

  // The dots and the letters come and go, and this is usual for them.
  on_page = 14_000
  for leg, behind in towns {
    expect 90_000 < fixed + on_page + behind + towns[(leg + 1) % towns.size] < 120_000
  }
}

test "her fingertip and the letters are in view, and nothing is stretched, in any window" {
  (width, height): (F32, F32) = (each(1, 390, 3440), each(1, 700, 1300))
  camera = view_of(width, height).camera
  expect camera.top_left.x < -50
    and camera.top_left.y < -80
    and (camera.top_left + camera.size).y > 25
  expect (camera.size.x / camera.size.y * height / width - 1).abs() < 0.001
}

test "in any window, a touch is on the place that's drawn under it" {
  size = vec2(each(1, 390, 3440), each(1, 700, 1300))
  view = view_of(size.x, size.y)
  for place in [vec2(0, 0), vec2(-50, 5.8), vec2(43, -80)] {
    drawn = view.camera.project(place)
    offset = vec2(1 + drawn.x, 1 - drawn.y) / 2 * size
    expect (place_at(offset, size) - place).length() < view.pixel / 100
  }
}
