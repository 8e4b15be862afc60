test "each department goes by its own queue" {
  expect settle(queues: [[0, 1, 2, 3], [3, 2, 1, 0]], choices: [[0], [1], [0], [1]], places: [1, 1])
    == [0, none, none, 1]
}

test "someone who is turned away takes their next choice from whoever is behind them there" {
  expect settle(
    queues: [[0, 1, 2], [1, 2, 0], [0, 1, 2]],
    choices: [[0], [0, 1], [1, 0, 2]],
    places: [1, 1, 1],
  ) == [0, 1, 2]
}

test "being ahead for a second choice costs nobody their first" {
  expect settle(queues: [[1, 0], [0, 1]], choices: [[0, 1], [1, 0]], places: [1, 1]) == [0, 1]
}

test "a department with no places turns everyone away" {
  expect settle(queues: [[0, 1, 2], [0, 1, 2]], choices: [[0, 1], [0], []], places: [0, 5])
    == [1, none, none]
}
