import ./helpers { at, line }

fn with_fence(fence: Segment) -> Layout { Layout { width: 10, depth: 12, fences: [fence] } }

test "a fence has to be on the grid, inside the site, and have a length" {
  expect with_fence(line(0, 0, 10, 12)).is_sound()
  for fence in [line(0, 0, 10.5, 0), line(0, -0.5, 0, 3), line(0, 0, 0.2, 1), line(2, 2, 2, 2)] {
    expect not with_fence(fence).is_sound()
  }
}

test "a gate has to be at the station" {
  expect Layout { gates: [line(2, 0, 4, 0)] }.is_sound()
  expect not Layout { gates: [line(2, 0, 4, 1)] }.is_sound()
}

test "no two entrances have the same sign" {
  first = Entrance { sign: :a, line: line(0, 5, 2, 5) }
  expect not Layout { entrances: [first, first] }.is_sound()
  expect Layout { entrances: [first, Entrance { ..first, sign: :c }] }.free_sign() == Sign.b
}

test "the station is a wall wherever it has no gate" {
  layout = Layout { width: 10, gates: [line(8, 0, 6, 0), line(0, 0, 2, 0), line(6.5, 0, 7, 0)] }
  expect layout.station_walls() == [line(-0.5, 0, 0, 0), line(2, 0, 6, 0), line(8, 0, 10.5, 0)]
}

test "gates that overlap join in the first one's place, and others stay as they were drawn" {
  gates = [(9.0, 8.0), (4.0, 3.0), (6.0, 8.0), (0.0, 2.0), (1.5, 3.5)].map(
    ((from, to)) => line(from, 0, to, 0)
  )
  expect Layout { gates }.with_gates_joined().gates
    == [line(9, 0, 8, 0), line(0, 0, 4, 0), line(6, 0, 8, 0)]
}

test "an end that two lines share is listed once" {
  layout = Layout { fences: [line(2, 0, 2, 5)], gates: [line(2, 0, 4, 0)] }
  expect layout.ends() == [at(2, 0), at(2, 5), at(4, 0)]
}
