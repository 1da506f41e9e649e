import ./sample_ride { at_every_step }

fn middle_of(ride: Ride, cell: Int) -> Vec2 {
  vec2((F32(cell) + 0.5 - ride.under_finger()) * 8.6, 0)
}

test "at every step, each cell in view has six faint positions if she's guided, and else none" {
  at_every_step(ride => {
    var places = List<Vec2>()
    for cell in 0..ride.book.reader().cells.size {
      middle = middle_of(ride, cell)
      if not ride.book.is_guided or middle.x.abs() > 60 { continue }
      for column in [-1, 1] {
        for row in -1..=1 {
          places.push(middle + vec2(F32(column) * 1.7, F32(row) * 3.4))
        }
      }
    }

    rings = rings_of(ride)
    expect rings.size == places.size
    for k, ring in rings {
      expect (ring.at - places[k]).length() < 0.01 and ring.light.b < 0.3
    }
  })
}

test "at every step, the cell behind her place is framed if there's a caption, and no other is" {
  at_every_step(ride => {
    frames = frames_of(ride)
    expect frames.size == (if ride.book.caption() == "" { 0 } else { 1 })
    for frame in frames {
      expect (frame.at - middle_of(ride, ride.book.reader().current - 1)).length() < 0.01
    }
  })
}

test "at every step, a cell that shows covers just what its frame would enclose" {
  at_every_step(ride => {
    (count, is_faded) = (ride.book.reader().cells.size, ride.book.slide().abs() == 1)
    for cell in -1..=count {
      frame = Marking { at: middle_of(ride, cell), light: ring_light }
      shows = 0 <= cell < count and frame.at.x.abs() < 60 and not is_faded
      for corner in [vec2(-1, -1), vec2(-1, 1), vec2(1, -1), vec2(1, 1)] {
        inside = frame.spark(corner * vec2(4.29, 5.79), ride.exposure[0]).at
        outside = frame.spark(corner * vec2(4.29, 5.81), ride.exposure[0]).at
        expect cell_at(ride, inside) == (if shows { Size.of(cell) } else { none })
        expect cell_at(ride, outside) is none
      }
    }
  })
}

test "at every step, a touch on the edge between two cells is on one of them" {
  at_every_step(ride => {
    for cell in 1..ride.book.reader().cells.size {
      edge = middle_of(ride, cell) - vec2(4.3, 0)
      if edge.x.abs() > 55 or ride.book.slide().abs() == 1 { continue }
      touched = cell_at(ride, line.seen_at(edge, ride.exposure[0]))
      expect touched == cell - 1 or touched == cell
    }
  })
}
