// The town along the route. Each stop has its own stretch, with the stop at x = 0.
import math { tau }
import shading { Rgb, Vec2, direction, vec2 }
import ./buildings { add_garland, add_house, add_moon, add_tower, add_tree }
import ./colors { amber, blue, coral, cream, gold, green, ice, pink, teal, violet }
import ./outlines { blob, box, circle, corners, polygon }
import ./route { Stop }
import ./scenery { sight }
import ./sketch { Grain, Sketch }

pub fn around(stop: Stop) -> List<Grain> {
  var art = Sketch()
  add_stars(edit art)
  match stop {
    :library => add_library_square(edit art)
    :bridge => add_bridge(edit art)
    :fair => add_fair(edit art)
    :towers => add_towers(edit art)
    :park => add_park(edit art)
    :home => add_her_street(edit art)
  }

  art.grains
}

fn add_stars(edit art: Sketch) {
  art.place(:street, 0, 0)
  for _ in 0..1500 {
    at = vec2(art.between(-sight, sight), art.between(120, 760))
    art.dot(at, violet.mix(ice, art.between(0, 1)) * (0.1 + art.between(0, 1).powi(4)))
  }
}

fn add_library_square(edit art: Sketch) {
  for x in [-840, -730, -620, -510, -400, -290, 440, 550, 660, 770] {
    art.place(:street, F32(x), 0)
    add_house(edit art, art.between(380, 440) - F32(x).abs() * 0.28, violet * 0.3)
  }

  art.place(:street, -30, 300)
  art.solid(blob("-84 40, -84 40, -74 104, 0 120, 74 104, 84 40, 84 40"), teal * 0.6, density: 0.5)
  art.solid(polygon("-9 115, -9 130, 0 142, 9 130, 9 115"), cream * 0.4)
  art.stroke(box(-156, -300, 156, -60), cream * 0.2)
  art.stroke(box(-32, -300, 32, -160, rounding: 20), amber * 0.6)
  art.solid(box(-150, 30, 150, 40), cream * 0.3)
  for k in -5..=5 {
    art.solid(box(F32(k) * 27 - 4, -60, F32(k) * 27 + 4, 30), cream * 0.2, density: 0.2)
  }

  art.place(:street, 330, 300)
  art.solid(polygon("-36 -300, -36 104, 0 164, 36 104, 36 -300"), coral * 0.35, density: 0.15)
  art.solid(circle(0, 70, 25), cream * 0.7, density: 0.5)
  art.stroke(corners("-13 72, 0 70, 8 88"), cream, density: 2)
}

fn add_bridge(edit art: Sketch) {
  art.place(:street, 30, 390)
  add_moon(edit art, 70)
  for x in [-450, 450] {
    art.place(:street, F32(x), 0)
    for k in -9..=9 {
      part = F32(k).abs() / 9
      art.stroke(
        [vec2(0, 250 + part * 200), vec2(F32(k) * 48, 10)],
        pink.mix(blue, part) * 0.6,
        density: 0.9,
      )
    }

    art.solid(polygon("-14 0, -4 466, 4 466, 14 0"), ice * 0.5, density: 0.4)
    art.lamp(vec2(0, 472), 5, coral)
  }
}

fn add_fair(edit art: Sketch) {
  add_big_wheel(edit art, 450, 300)
  for x in [-760, -600, 740] {
    art.place(:street, F32(x), 0)
    for k in -3..3 {
      (left, right) = (F32(k) * 24, F32(k) * 24 + 24)
      stripe = [
        vec2(left, 0),
        vec2(left, 80),
        vec2(0, 160),
        vec2(right, 80),
        vec2(right, 0),
        vec2(left, 0),
      ]
      art.fill(stripe, (if k % 2 == 0 { coral } else { cream }) * 0.35, density: 0.8)
    }
  }

  art.place(:street, 0, 0)
  add_garland(edit art, vec2(-760, 164), vec2(-600, 164), [amber, green, pink])
  add_garland(edit art, vec2(-600, 164), vec2(-540, 330), [amber, green, pink])
  art.stroke(corners("-540 80, -540 330"), ice * 0.4)
  add_firework(edit art, vec2(-400, 410), 84, pink)
  add_firework(edit art, vec2(-270, 370), 48, green)
  add_firework(edit art, vec2(-80, 410), 44, ice)
  add_firework(edit art, vec2(50, 395), 66, amber)
}

fn add_big_wheel(edit art: Sketch, x: F32, y: F32) {
  art.place(:street, x, y)
  art.stroke([vec2(-110, -y), Vec2.zero(), vec2(110, -y)], ice * 0.5)
  art.place(:big_wheel, x, y)
  art.stroke(circle(0, 0, 180), pink * 0.7)
  art.stroke(circle(0, 0, 160), violet * 0.6)
  for k in 0..20 {
    spoke = direction(F32(k) / 20 * tau)
    art.stroke([Vec2.zero(), spoke * 180], violet * 0.5, density: 0.7)
    art.lamp(spoke * 110, 3, ice)
    art.lamp(spoke * 180, 6, [amber, pink, green, coral][k % 4])
  }
}

fn add_firework(edit art: Sketch, center: Vec2, radius: F32, light: Rgb) {
  art.place(:firework, center.x, center.y)
  for k in 0..36 {
    ray = direction(F32(k) * 2.4) * (radius * art.between(0.5, 1))
    for _ in 0..26 {
      far = art.between(0.05, 1).sqrt()
      art.dot(ray * far - vec2(0, far.powi(3) * 12), light * far.powi(3))
    }
  }
}

fn add_towers(edit art: Sketch) {
  for k in -6..=6 {
    art.place(:street, F32(k) * 128, 0)
    height = art.between(340, 430) - max(F32(k).abs() - 4, 0) * 70
    add_tower(edit art, height, [blue, violet, teal][k.floor_mod(3)] * 0.4)
    art.lamp(vec2(0, height + 54), 2.5, coral)
  }
}

fn add_park(edit art: Sketch) {
  for k, size in [0.65, 1.1, 1.35, 1.15, 1.22, 1.4, 1.05, 0.7] {
    add_tree(edit art, (F32(k) - 3.5) * 205, F32(size), [green, teal, pink * 0.8][k % 3])
  }

  art.place(:street, 0, 0)
  for _ in 0..70 {
    art.lamp(vec2(art.between(-sight, sight), art.between(20, 380)), 2, amber.mix(green, 0.4))
  }
}

fn add_her_street(edit art: Sketch) {
  art.place(:street, -380, 440)
  add_moon(edit art, 14)
  for k in -7..=4 {
    x = F32(k) * 112
    art.place(:street, x, 0, size: 0.8)
    add_house(
      edit art,
      art.between(430, 480) - x * x * 0.00056,
      blue.mix(violet, art.between(0, 1)) * 0.5,
    )
  }

  add_tree(edit art, 830, 0.7, green)

  // Her own house is as gold as she is, and someone has left the door open.
  art.place(:street, 690, 0, size: 1.2)
  add_house(edit art, 130, gold * 0.6)
  art.solid(box(-13, 0, 13, 48), gold, density: 3)
}
