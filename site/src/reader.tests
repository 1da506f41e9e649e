fn reader_of(text: Str) -> Reader { Reader.of(text) else panic("the test's text has signs") }

fn read_for(edit reader: Reader, steps: Int, pace: Pace) {
  for _ in 0..steps { _ = reader.step(pace) }
}

test "a letter appears at the far edge of its cell, and no sooner" {
  var reader = reader_of("ab")
  read_for(edit reader, 999, 1)
  expect reader.printed == ""
  expect reader.step(1) == Cell { dots: '⠁', print: 'a' }
  expect reader.printed == "a"
}

test "a capital waits for both of its cells" {
  var reader = reader_of("Hi")
  read_for(edit reader, 19, 100)
  expect reader.printed == ""
  read_for(edit reader, 1, 100)
  expect reader.printed == "H"
}

test "after a jolt either way, she's back within 40 steps and feels the whole cell again" {
  var reader = reader_of("abcdef")
  read_for(edit reader, 29, 100)
  reader.skid(each(-9000, -1500, 0, 1500, 9000))
  var steps = 0
  while reader.is_lost {
    expect reader.step(100) is none
    steps += 1
  }

  expect steps <= 40 and reader.finger == 2000
  read_for(edit reader, 9, 100)
  expect reader.printed == "ab"
  read_for(edit reader, 1, 100)
  expect reader.printed == "abc"
}

type Event = glide(Pace) | jolt(i32)

test "whatever the road does, she ends up with the whole text" (events: List<Event>) {
  text = "All 22 bells"
  var reader = reader_of(text)
  for event in events {
    match event {
      :glide(pace) => read_for(edit reader, 8, pace)
      :jolt(distance) => reader.skid(distance)
    }

    expect text.bytes.starts_with(reader.printed)
  }

  read_for(edit reader, 100, 500)
  expect reader.printed == text
}

test "an empty line is finished from the start" {
  var reader = reader_of("")
  expect reader.is_finished() and reader.step(1000) is none
}
