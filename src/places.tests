test "the head of the queue gets a contested place" {
  expect allot([0, 1], choices: [[0], [0]], places: [1]) == [0, none]
  expect allot([1, 0], choices: [[0], [0]], places: [1]) == [none, 0]
}

test "each apprentice gets their first choice that has room" {
  wanted: Choices = [2, 1, 0]
  expect allot(new_queue(4), choices: [wanted, wanted, wanted, []], places: [5, 2, 0])
    == [1, 1, 0, none]
}
