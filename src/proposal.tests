import ./lineups { holder, line_up, newcomer }

test "others are moved so that no held place is taken, but never into one" {
  standings = [newcomer(time_to_spare: 0), newcomer(time_to_spare: 0), holder(2)]
  may_displace = each(true, false)
  expect propose(line_up(standings, [[0, 1], [2, 0], [2]], [1, 1, 1], may_displace)) == [1, 0, 2]
  expect propose(line_up(standings, [[0, 2], [0], [2]], [1, 1, 1])) == [0, none, 2]
}
