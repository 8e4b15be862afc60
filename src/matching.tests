import ./places { Allotment, new_queue }

test "a chain of moves makes room" {
  expect match_up(
    [0, 1, 2],
    choices: [[0, 1], [1, 2], [0]],
    places: [1, 1, 1],
    may_displace: [true; 3],
  ) == [1, 2, 0]
}

test "nobody is unseated for someone further down the queue" {
  expect match_up([1, 0], choices: [[0], [0]], places: [1], may_displace: [true; 2]) == [none, 0]
}

test "an apprentice who may not displace anyone still gets a free place" {
  expect match_up(
    [0, 1, 2],
    choices: [[0, 1], [0], [0, 2]],
    places: [1, 1, 1],
    may_displace: [false; 3],
  ) == [0, none, 2]
}

// Tries every way to seat these apprentices.
fn can_all_sit(choices: [Choices], free: [Size]) -> Bool {
  first = choices.first() else return true
  first.any(department => {
    if free[department] == 0 { return false }
    var left = copy free
    left[department] -= 1
    can_all_sit(choices[1..], left)
  })
}

type Few = Int where 0 <= it <= 2

test "an apprentice is seated if there's any way to, after those ahead" (
  wanted: [[Bool; 4]; 6],
  limits: [Few; 4],
) {
  choices = wanted.map(wants => new_queue(4).filter(department => wants[department]))
  capacity = limits.map(limit => Size(limit))
  proposal = match_up(new_queue(6), choices, capacity, may_displace: [true; 6])
  var seated = List<Choices>()
  for apprentice, seat in proposal {
    expect (seat is not none) == can_all_sit(seated + [choices[apprentice]], capacity)
    if seat is not none { seated.push(choices[apprentice]) }
  }

  // With the proposal as everyone's first choice, `allot` follows it.
  reordered = List.filled_by(6, at => choices[at].sorted_by(choice => proposal[at] != choice))
  var week = Allotment(6, capacity)
  week.allot(new_queue(6), is_asking: [true; 6], choices: reordered, reserved: [0; 4])
  expect week.seating == proposal
}
