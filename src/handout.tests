import ./lineups { holder, line_up, newcomer }

test "a department's places go to its six groups in order, whatever the queue" {
  standings = [
    newcomer(),
    holder(0, is_at_work: false),
    holder(0),
    newcomer(time_to_spare: 0),
    holder(0, time_to_spare: 0, is_at_work: false),
    holder(0, time_to_spare: 0),
  ]

  choices: List<places.Choices> = standings[..].map(it => if it.is_at_work { [0] } else { [] })
  count = Size(each(0..=6))
  expect hand_out(line_up(standings, choices, places: [count]))
    == Seating.filled(6 - count, none) + Seating.filled(count, 0)
}

test "someone with no time to spare only takes a held place if they can't get another" {
  standings = [newcomer(time_to_spare: 0), holder(0)]
  expect hand_out(line_up(standings, choices: [[0, 1], [0]], places: [1, 1])) == [1, 0]
  expect hand_out(line_up(standings, choices: [[0, 1], [0]], places: [1, 0])) == [0, none]
}

test "a holder stays where they are, and may train elsewhere once they've lost their place" {
  expect hand_out(line_up([holder(0)], choices: [[1, 0]], places: [1, 1])) == [0]

  standings = [holder(0, time_to_spare: 0), holder(0, time_to_spare: each(0, 1))]
  expect hand_out(line_up(standings, choices: [[0], [0, 1]], places: [1, 1])) == [0, 1]
}
