import ./places { new_queue }

fn holder(
  department: Size,
  is_at_work: Bool = true,
  has_no_time_to_spare: Bool = false,
) -> Standing {
  Standing { hold: department, is_at_work, time_to_spare: if has_no_time_to_spare { 0 } else { 1 } }
}

fn newcomer(has_no_time_to_spare: Bool = false) -> Standing {
  Standing { hold: none, is_at_work: true, time_to_spare: if has_no_time_to_spare { 0 } else { 1 } }
}

test "a department's places go to its six groups in order, whatever the queue" {
  standings = [
    newcomer(),
    holder(0, is_at_work: false),
    holder(0),
    newcomer(has_no_time_to_spare: true),
    holder(0, is_at_work: false, has_no_time_to_spare: true),
    holder(0, has_no_time_to_spare: true),
  ]

  choices: List<Choices> = standings[..].map(it => if it.is_at_work { [0] } else { [] })
  count = Size(each(0..=6))
  expect hand_out(new_queue(6), standings, choices, places: [count])
    == Seating.filled(6 - count, none) + Seating.filled(count, 0)
}

test "someone with no time to spare only takes a held place if they can't get another" {
  standings = [newcomer(has_no_time_to_spare: true), holder(0)]
  expect hand_out([0, 1], standings, choices: [[0, 1], [0]], places: [1, 1]) == [1, 0]
  expect hand_out([0, 1], standings, choices: [[0, 1], [0]], places: [1, 0]) == [0, none]
}

test "others are moved so that no held place is taken, but never into one" {
  standings = [
    newcomer(has_no_time_to_spare: true),
    newcomer(has_no_time_to_spare: true),
    holder(2),
  ]
  expect propose(
    [0, 1, 2],
    standings,
    [[0, 1], [2, 0], [2]],
    [1, 1, 1],
    may_displace: [each(true, false); 3],
  ) == [1, 0, 2]
  expect propose([0, 1, 2], standings, [[0, 2], [0], [2]], [1, 1, 1], may_displace: [true; 3])
    == [0, none, 2]
}

test "a holder stays where they are, and may train elsewhere once they've lost their place" {
  expect hand_out([0], [holder(0)], choices: [[1, 0]], places: [1, 1]) == [0]

  standings = [
    holder(0, has_no_time_to_spare: true),
    holder(0, has_no_time_to_spare: each(true, false)),
  ]
  expect hand_out([0, 1], standings, choices: [[0], [0, 1]], places: [1, 1]) == [0, 1]
}
