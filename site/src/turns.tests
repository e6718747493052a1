expect share(2400, []) == []
expect share(2400, [900, 900]) == [900, 900]
expect share(2400, [2000, 5000]) == [1200, 1200]
expect share(2400, [900, 1800]) == [900, 1500]
expect share(2400, [0, 300, 2000, 2000]) == [0, 300, 1050, 1050]
expect share(2000, [900, 900, 900]) == [667, 667, 666]

test "it matches dealing the places out one at a time" (supply: u8, people: List<u8>) {
  wanted = people.map(count => Size(count))
  var sent = List.filled(wanted.size, Size(0))
  var left = Int(supply)
  for _ in 0..supply {
    for lane in 0..wanted.size {
      if left == 0 or sent[lane] == wanted[lane] { continue }
      sent[lane] += 1
      left -= 1
    }
  }

  expect share(supply, wanted) == sent
}

expect deal(2400, [], []) == []
expect deal(2400, [3000, 900], [[0], [0], [0], [0], [1]]) == [1920, 480]
expect deal(2400, [0, 4000, 4000], [[0], [0, 1], [2]]) == [0, 1200, 1200]

test "with a gate for each lane, the lift is like a merge" (supply: u8, people: List<u8>) {
  wanted = people.map(count => Size(count))
  gates: List<List<Size>> = List.filled_by(wanted.size, lane => List.filled(1, Size(lane)))
  expect deal(supply, wanted, gates) == share(supply, wanted)
}
