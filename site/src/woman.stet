// The woman who is reading, with her book on her lap and her guide dog at her feet.
import shading { sin, vec2 }
import ./bus { floor_height }
import ./colors { amber, coral, cream, gold, ice }
import ./outlines { blob, circle, corners, curve, limb, polygon }
import ./passengers { head }
import ./scenery
import ./sketch { Mount, Sketch }

// She's nearer than the others.
const size = 1.3

// Where her fingertip is in the outlines below.
const fingertip = vec2(41, 66)

pub fn add(edit art: Sketch) {
  place(edit art, :lap)
  bus.add_seat(edit art)
  add_head(edit art)
  add_body(edit art)
  add_book(edit art)
  place(edit art, :hand)
  add_hand(edit art)
  add_dog(edit art, 92)
  add_beam(edit art)
}

// A faint beam widens from her fingertip down to its enlargement, to show that they're the same.
fn add_beam(edit art: Sketch) {
  art.place(:hand, scenery.fingertip.x, scenery.fingertip.y)
  art.stroke(circle(0, 0, 13), coral * 0.8, density: 1.5)
  for _ in 0..1800 {
    (far, side) = (art.between(0.07, 1), sin(art.between(-2, 2)))
    art.dot(vec2(side * 98 - 6, -182 - side * side * 50) * far, coral * (0.22 - far * 0.14))
  }
}

fn place(edit art: Sketch, mount: Mount) {
  art.place(mount, scenery.fingertip.x - fingertip.x * size, floor_height, size: size)
}

// She has no need to look down, so her chin is up and her eyes are closed.
fn add_head(edit art: Sketch) {
  art.solid(head(1, 123), gold, density: 0.5)
  art.solid(circle(-13, 137, 7), amber, density: 3)
  art.solid(blob("10 132, 4 139, -9 137, -14 124, -8 113, -3 120, -1 129"), amber, density: 3)
  art.stroke(curve("4 125, 6 123, 9 124.5"), cream, density: 2)
  art.stroke(circle(-2, 115, 2.2), cream)
}

fn add_body(edit art: Sketch) {
  art.solid(limb("42 40, 40 20, 38 6", 5, 3), gold * 0.8)
  art.solid(blob("33 0, 33 8, 42 8, 56 3, 56 0"), amber, density: 2)
  art.solid(
    blob("-17 42, -14 62, 20 62, 48 59, 51 42, 54 19, 52 18, 40 21, 27 17, 27 20, 28 42"),
    amber * 0.9,
    density: 1.5,
  )
  art.solid(
    blob("-17 50, -15 72, -17 99, -6 108, 5 105, 16 89, 9 76, 11 58"),
    gold * 0.8,
    density: 1.3,
  )
  art.solid(limb("-7 106, -20 102, -23 80", 3, 4), coral, density: 2.5)
  art.solid(limb("-7 108, -1 105, 5 106", 3.5, 3.5), coral, density: 2.5)
  art.solid(limb("-5 96, -4 82, 0 73", 5.5, 4.5), gold)
}

fn add_book(edit art: Sketch) {
  art.solid(polygon("14 60, 60 60, 63 65, 48 66, 38 63, 28 66, 12 65"), ice * 1.2, density: 3)
}

fn add_hand(edit art: Sketch) {
  art.solid(limb("0 73, 12 72, 26 73", 4.5, 2.8), gold)
  art.solid(blob("24 70, 24 76, 33 78, 39 73, 43 66, 40 65, 35 71, 31 68"), gold, density: 2)
  art.lamp(fingertip, 2.6, cream * 2)
}

fn add_dog(edit art: Sketch, x: F32) {
  fur = cream * 0.45
  art.place(:dog_tail, x + 26, floor_height + 10, size: -1.05)
  art.solid(limb("0 0, -20 2, -25 22", 4, 1.5), fur)
  art.place(:cabin, x, floor_height, size: -1.05)
  art.solid(blob("-30 0, -28 26, -6 50, 4 68, 22 62, 25 40, 14 16, 12 0"), fur)
  art.solid(limb("17 38, 19 6, 19 3, 28 3", 5.5, 3), fur)
  art.solid(blob("2 64, 5 81, 20 84, 27 76, 41 74, 41 65, 26 61, 16 58"), fur)
  art.solid(blob("8 80, 16 79, 16 64, 9 60, 5 68"), amber * 0.7, density: 2)
  art.lamp(vec2(24, 75), 1.5, ice)
  art.solid(limb("-4 48, 6 36, 23 42", 1.5, 1.5), coral, density: 3)
  art.stroke(corners("-2 46, -28 62, -32 56, -6 42"), coral)
}
