pub fn reader_of(text: Str) -> Reader { Reader.of(text) else panic("the test's text has signs") }

fn read_for(edit reader: Reader, steps: Int, pace: Pace) {
  for _ in 0..steps { _ = reader.step(pace) }
}

test "a letter appears at the far edge of its cell, and no sooner" {
  var reader = reader_of("ab")
  read_for(edit reader, 999, 1)
  expect reader.printed == ""
  expect reader.step(1) == Cell { dots: '⠁', print: 'a' }
  expect reader.printed == "a"
}

test "a capital waits for both of its cells" {
  var reader = reader_of("Hi")
  read_for(edit reader, 19, 100)
  expect reader.printed == ""
  read_for(edit reader, 1, 100)
  expect reader.printed == "H"
}

test "after a jolt either way, she's back within 40 steps and feels the whole cell again" {
  var reader = reader_of("abcdef")
  read_for(edit reader, 29, 100)
  reader.skid(each(-9000, -1500, 0, 1500, 9000))
  var steps = 0
  while reader.is_seeking {
    expect reader.step(100) is none
    steps += 1
  }

  expect steps <= 40 and reader.finger == 2000
  read_for(edit reader, 9, 100)
  expect reader.printed == "ab"
  read_for(edit reader, 1, 100)
  expect reader.printed == "abc"
}

fn find_place(edit reader: Reader) {
  while reader.is_seeking { expect reader.step(100) is none }
}

fn go_back(edit reader: Reader) { reader.lift_to(max(reader.current - 1, 0)) }

test "she goes back to the cell before hers, and crosses it again without printing it" {
  var reader = reader_of("abcd")
  read_for(edit reader, each(20, 25), 100)
  go_back(edit reader)
  if each(false, true) { reader.skid(1500) }
  find_place(edit reader)
  expect reader.finger == 1000 and reader.printed == "ab"
  expect reader.step(1000)?.print == 'b' and reader.printed == "ab"
  expect reader.step(1000)?.print == 'c' and reader.printed == "abc"
}

test "going back stops at the line's start, and her finger doesn't jump on the way" {
  var reader = reader_of("abcdef")
  read_for(edit reader, 6, 1000)
  for _ in 0..20 { go_back(edit reader) }
  reader.skid(-100)
  expect reader.finger == 5900
  find_place(edit reader)
  expect reader.finger == 0 and reader.is_finished() and not reader.is_at_end()
}

test "she lifts her finger on over cells that she has read, and it doesn't jump on the way" {
  var reader = reader_of("abcdefg")
  read_for(edit reader, 6, 1000)
  reader.lift_to(1)
  find_place(edit reader)
  reader.lift_to(6)
  reader.skid(100)
  expect reader.finger == 1100
  find_place(edit reader)
  expect reader.finger == 6000 and reader.printed == "abcdef"
  expect reader.step(1000)?.print == 'g' and reader.printed == "abcdefg"
}

test "a line that was set aside goes on from its first unread cell" {
  var reader = reader_of("abcdef")
  read_for(edit reader, 45, 100)
  for _ in 0..each(0, 1, 4) { go_back(edit reader) }
  find_place(edit reader)
  reader.set_aside()
  find_place(edit reader)
  expect reader.finger == 4000 and reader.printed == "abcd"
}

type Event = glide(Pace) | jolt(i32) | back | lift(u8)

test "whatever the road does, she ends up with the whole text" (events: List<Event>) {
  text = "All 22 bells"
  var reader = reader_of(text)
  for event in events {
    match event {
      :glide(pace) => read_for(edit reader, 8, pace)
      :jolt(distance) => reader.skid(distance)
      :back => go_back(edit reader)
      :lift(index) => reader.lift_to(index % (reader.crossed + 1))
    }

    expect text.bytes.starts_with(reader.printed)
  }

  read_for(edit reader, 100, 500)
  expect reader.printed == text
}

test "an empty line is finished from the start" {
  var reader = reader_of("")
  expect reader.is_finished() and reader.step(1000) is none
}
