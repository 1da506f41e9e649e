// The other people on the bus. Each is drawn facing right, with the floor at y = 0.
import shading { Rgb, Vec2, vec2 }
import ./bus { floor_height, rail_height }
import ./colors { blue, coral, cream, green, ice, pink, teal, violet }
import ./outlines { blob, box, circle, corners, curve, limb }
import ./sketch { Sketch }

pub fn add_all(edit art: Sketch) {
  add_sleeper(edit art, -458)
  add_child(edit art, -338)
  add_student(edit art, -196)
  add_cellist(edit art, 186)
  add_man_with_tulips(edit art, 322)
  add_driver(edit art, 408)
}

// A head in profile.
pub fn head(x: F32, y: F32) -> List<Vec2> {
  profile = blob(
    "-11 0, -9 10, 0 13, 8 11, 10.5 4, 9.5 1.5, 14 -3.5, 13 -4.5, 10 -5, 11.5 -7, 9.5 -8, 10 -13, 3 -12, 3 -18, -6 -17, -5 -8"
  )
  profile.map(point => point + vec2(x, y))
}

fn add_seated_body(edit art: Sketch, light: Rgb) {
  bus.add_seat(edit art)
  art.solid(limb("-2 53, 38 55, 46 50, 42 9", 10, 4.5), light * 0.7)
  art.solid(blob("36 0, 36 10, 47 10, 62 4, 62 0"), light * 0.7)
  art.solid(blob("-16 42, -19 70, -17 100, -6 109, 6 106, 13 92, 12 66, 17 50"), light)
}

// Someone who hangs on to a strap.
fn add_standing_body(edit art: Sketch, light: Rgb) {
  art.solid(limb("-4 88, -6 48, -15 7", 9, 4.5), light * 0.6)
  art.solid(limb("4 88, 13 48, 12 7", 9, 4.5), light * 0.7)
  art.solid(blob("-22 0, -21 9, -11 9, 3 3, 3 0"), light * 0.7)
  art.solid(blob("6 0, 6 9, 17 9, 31 3, 31 0"), light * 0.7)
  art.solid(head(2, 160), light)
  art.solid(
    blob("-21 68, -20 72, -14 110, -16 138, -5 147, 7 144, 15 128, 13 105, 20 72, 20 68"),
    light,
  )
  bus.add_strap(edit art, vec2(33, rail_height - floor_height))
  art.solid(limb("2 133, 31 134, 33 170", 6.5, 3.5), light)
}

fn add_sleeper(edit art: Sketch, x: F32) {
  art.place(:cabin, x, floor_height)
  art.solid(head(7, 116), violet)
  add_seated_body(edit art, violet)
  art.solid(blob("-6 114, -6 128, 6 135, 17 129, 19 120, 6 119"), pink)
  art.solid(circle(1, 137, 4), pink)
  art.solid(limb("-5 96, -4 68, 20 78", 6, 4), violet)
}

// Her seat is over the back wheel, so her feet don't reach the floor.
fn add_child(edit art: Sketch, x: F32) {
  art.place(:cabin, x, floor_height + 22, size: 0.68)
  art.solid(head(0, 122), green)
  add_seated_body(edit art, green)
  art.solid(limb("-9 130, -24 134, -26 114", 5, 2), green)
  art.solid(limb("-2 96, 22 82, 46 104", 6, 4), green)

  // A balloon swings as a strap would, upside down.
  art.place(:strap, x + 31, floor_height + 93)
  art.stroke(curve("0 0, 3 20, -2 40, 0 60"), cream * 0.5)
  art.solid(blob("0 58, -18 76, -17 98, 0 104, 17 98, 18 76"), coral * 1.3, density: 2.5)
}

fn add_student(edit art: Sketch, x: F32) {
  art.place(:stander, x, floor_height)
  art.solid(box(-36, 92, -10, 138, rounding: 10), violet)
  add_standing_body(edit art, pink)
  art.stroke(curve("0 160, -2 170, 1 176"), ice, density: 3)
  art.lamp(vec2(0, 159), 4.5, ice)
}

fn add_cellist(edit art: Sketch, x: F32) {
  art.place(:stander, x, floor_height, size: -1)
  art.solid(
    blob(
      "-22 38, -4 48, -8 84, -18 94, -10 116, -26 132, -26 182, -38 182, -38 132, -54 116, -46 94, -56 84, -60 48, -42 38"
    ),
    coral * 0.8,
  )
  add_standing_body(edit art, violet)
  art.solid(blob("-14 165, -10 176, 6 178, 17 170, 8 167"), coral)
}

fn add_man_with_tulips(edit art: Sketch, x: F32) {
  art.place(:cabin, x, floor_height + 14, size: -0.95)
  art.solid(head(2, 122), ice * 0.7)
  add_seated_body(edit art, ice * 0.6)
  art.solid(blob("-16 128, -16 131, -8 131, -8 143, 11 143, 11 131, 21 131, 21 128"), blue)
  for bloom in corners("24 116, 33 124, 43 120, 49 109, 35 110") {
    art.stroke([vec2(26, 72), bloom], green, density: 0.7)
    art.lamp(bloom, 4.5, pink)
  }

  art.solid(limb("-4 96, 0 66, 28 80", 6, 3.5), ice * 0.6)
}

fn add_driver(edit art: Sketch, x: F32) {
  art.place(:cabin, x, floor_height + 14)
  art.solid(head(1, 122), blue * 1.3)
  add_seated_body(edit art, blue * 1.3)
  art.solid(blob("-11 127, -13 139, 12 141, 12 131, 23 128, 20 126"), teal * 1.4)
  art.stroke(corners("76 0, 58 86"), teal, density: 2)
  art.solid(limb("42 80, 58 88, 72 96", 2, 2), teal * 1.4)
  art.solid(limb("-3 96, 18 74, 50 88", 6, 3.5), blue * 1.3)
}
