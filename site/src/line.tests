import ./ride { Settings, run_for }
import ./sample_ride { at_every_step }
import ./sway { Pose }

// The sample ride's lines, transcribed by hand.
fn braille_of(text: [u8]) -> List<Char> {
  line = match text[..3].utf8_lossy() {
    "Onc" => "⠠⠕⠝⠉⠑ ⠞⠓⠑⠗⠑ ⠺⠁⠎ ⠁ ⠞⠕⠺⠝ ⠞⠓⠁⠞ ⠺⠕⠥⠇⠙ ⠝⠕⠞ ⠅⠑⠑⠏ ⠎⠞⠊⠇⠇⠲"
    "Why" => "⠠⠺⠓⠽ ⠐⠣⠝⠕⠞⠐⠜⠦"
    "BUS" => "⠠⠠⠃⠥⠎ ⠼⠙⠰⠃ ⠈⠯ ⠓⠕⠍⠑"
    else => "⠠⠊⠞⠎ ⠎⠞⠗⠑⠑⠞⠎ ⠙⠗⠊⠋⠞⠑⠙ ⠁⠞ ⠝⠊⠛⠓⠞⠂ ⠇⠊⠅⠑ ⠃⠕⠁⠞⠎ ⠕⠝ ⠁ ⠇⠕⠝⠛ ⠗⠕⠏⠑⠲"
  }

  line.replace(" ", "\u{2800}").chars.list()
}

// Dots 1 to 6, from the middle of a cell, with y running down.
const places = [
  vec2(-1.7, -3.4), vec2(-1.7, 0), vec2(-1.7, 3.4), vec2(1.7, -3.4), vec2(1.7, 0), vec2(1.7, 3.4),
]

data Raised { cell: Int, at: Vec2 }

// The dots of the cells that are within 60 of her finger.
fn raised_dots(ride: Ride) -> List<Raised> {
  var raised = List<Raised>()
  for cell, sign in braille_of(ride.book.reader().text) {
    middle = vec2((F32(cell) + 0.5 - ride.under_finger()) * 8.6, 0)
    if middle.x.abs() > 60 { continue }
    for dot, place in places {
      if (u32(sign) >> dot) & 1 == 1 { raised.push(Raised { cell, at: middle + place }) }
    }
  }

  raised
}

fn is_near(one: Vec2, other: Vec2) -> Bool { (one - other).length() < 0.01 }

test "at every step, the dots that are drawn are the line's, in their places under her finger" {
  at_every_step(ride => {
    (drawn, raised) = (visible_dots(ride), raised_dots(ride))
    expect drawn.size == raised.size
    for k, dot in drawn { expect is_near(dot.at, raised[k].at) }

    // A line comes in from the right and leaves to the left, and otherwise lies where she feels it.
    shift = F32(ride.book.reader().finger) / 1000 - ride.under_finger()
    expect (shift > 0, shift < 0) == (ride.book.slide() > 0, ride.book.slide() < 0)
  })
}

test "at every step, the dots near her finger are bright, and gold only once they're crossed" {
  at_every_step(ride => {
    if ride.book.slide().abs() > 0.5 { return }
    raised = raised_dots(ride)
    for k, dot in visible_dots(ride) {
      if dot.at.x.abs() > 40 { continue }
      expect max(dot.light.r, dot.light.b) > 0.7
      expect (dot.light.r > dot.light.b) == (raised[k].cell < ride.book.reader().crossed)
    }
  })
}

test "at every step, a slip moves the dots as one page, and without one they stay put" {
  at_every_step(ride => {
    (raised, seen) = (raised_dots(ride), dots_within(ride, 1000))
    expect seen.size == raised.size
    for k, at in seen {
      expect ((at - seen[0]).length() - (raised[k].at - raised[0].at).length()).abs() < 0.01
      if ride.exposure[0].slip == Pose {} { expect is_near(at, raised[k].at) }
    }
  })
}

test "a ripple or a letter starts from the dots of the cell that she has just crossed" {
  at_every_step(ride => {
    crossing = ride.crossings.first() else return
    if crossing.age > 0.02 { return }
    reader = ride.book.reader()
    overshoot = vec2(F32(reader.finger % 1000) / 1000 * 8.6, 0)
    felt =
      raised_dots(ride).filter(dot => dot.cell == reader.current - 1).map(dot => dot.at + overshoot)
    sources = just_crossed(crossing.dots)
    expect felt.all(dot => sources.any(source => is_near(source, dot)))
    expect felt.is_empty() or sources.all(source => felt.any(dot => is_near(source, dot)))
  })
}

test "under an anchored hand, every grain stays on its own dot for the whole exposure" {
  settings = Settings { roughness: 100, anchor: 100 }
  var ride = Ride(settings)
  ride.hit_pothole(1)
  run_for(edit ride, 20, settings)
  (dots, instant) = (visible_dots(ride), ride.exposure[each(0, 12, 47)])
  for k, raised in raised_dots(ride) {
    var sum = Vec2.zero()
    for seed in 0..grains_per_dot {
      offset = spark_of(dots, u32(k * grains_per_dot + seed), instant).at - raised.at
      expect offset.length() < 1.1
      sum += offset
    }

    expect is_near(sum / grains_per_dot, Vec2.zero())
  }
}
