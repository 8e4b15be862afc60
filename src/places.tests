fn allot(queue: [Size], choices: [Choices], places: [Size]) -> Seating {
  var week = Allotment(choices.size, places)
  week.allot(queue, List.filled(choices.size, true), choices, List<Size>.filled(places.size, 0))
  week.seating
}

test "a reserved place waits for a later round, and a seat is never taken back" {
  var week = Allotment(3, places: [2, 1])
  week.allot([0, 1, 2], is_asking: [false, true, true], choices: [[0], [0], [0]], reserved: [1, 0])
  expect week.seating == [none, 0, none]
  week.allot([1, 2, 0], is_asking: [true; 3], choices: [[0], [1], [0]], reserved: [0, 0])
  expect week.seating == [none, 0, 0]
}
