import ./places { new_queue }

// Every turn lasts a week.
fn settle_week(queues: [List<Size>], choices: [Choices], places: [Size]) -> Seating {
  ends = List.filled(places.size, List<Size>.filled(choices.size, 1))
  weekly = places.map(count => List<Size>.filled(1, count))
  settle(Contest { week: 0, choices, queues, ends, places: weekly })
}

test "each department goes by its own queue" {
  expect settle_week(queues: [[0, 1, 2, 3], [3, 2, 1, 0]], choices: [[0], [1], [0], [1]], places: [
    1, 1,
  ]) == [0, none, none, 1]
}

test "someone who is turned away takes their next choice from whoever is behind them there" {
  expect settle_week(
    queues: [[0, 1, 2], [1, 2, 0], [0, 1, 2]],
    choices: [[0], [0, 1], [1, 0, 2]],
    places: [1, 1, 1],
  ) == [0, 1, 2]
}

test "being ahead for a second choice costs nobody their first" {
  expect settle_week(queues: [[1, 0], [0, 1]], choices: [[0, 1], [1, 0]], places: [1, 1]) == [0, 1]
}

test "a department with no places turns everyone away" {
  expect settle_week(queues: [[0, 1, 2], [0, 1, 2]], choices: [[0, 1], [0], []], places: [0, 5])
    == [1, none, none]
}

// Everyone asks for the same department, and they're in its queue in their own order.
fn settle_one(take ends: List<Size>, take places: List<Size>) -> Seating {
  choices = List<Choices>.filled(ends.size, [0])
  queues: List<List<Size>> = [new_queue(ends.size)]
  (all_ends, all_places) = (List.filled(1, ends), List.filled(1, places))
  settle(Contest { week: 0, choices, queues, ends: all_ends, places: all_places })
}

test "a turn needs a place in each of its weeks, beside the turns of those ahead" {
  expect settle_one(ends: [3, 2, 1, 1], places: [2, 1, 2]) == [0, none, 0, none]
}

test "a turn that doesn't fit keeps nobody else out" {
  expect settle_one(ends: [2, 1], places: [1, 0]) == [none, 0]
}
