import ./entries
import ./outcomes { advice, chart, no_place_helps, one_more_place }
import ./samples { apprentice, department, entered }

fn keen(name: Str, weeks: u32, school_weeks: [Int] = []) -> entries.Apprentice {
  apprentice(name, 7, school_weeks: school_weeks, wishes: [("Robotics", weeks)])
}

test "a contested elective goes round, until each wish is met" {
  expect chart(
    entered([department("Robotics", 1, 0)], [keen("Ada", 9), keen("Ben", 1), keen("Cem", 9)])
  ) == ["r..r.r.", ".r.....", "..r.r.r"]
  expect chart(
    entered([department("Robotics", 2, 0)], [keen("Ada", 2), keen("Ben", 2), keen("Cem", 2)])
  ) == ["rr.....", "r.r....", ".rr...."]
}

test "an apprentice who is away keeps their place in the rotation" {
  expect chart(
    entered(
      [department("Robotics", 1, 0)],
      [keen("Ada", 9), keen("Ben", 9, school_weeks: [1, 2]), keen("Cem", 9)],
    )
  ) == ["r.r..r.", "...r..r", ".r..r.."]
}

test "a required turn from before the start is no part of an elective turn" {
  ada = apprentice(
    "Ada",
    5,
    [("Robotics", 2)],
    wishes: [("Robotics", 4)],
    current_turn: ("Robotics", 2),
  )
  ben = apprentice("Ben", 5, [("Robotics", 2)], wishes: [("Robotics", 1)])
  expect chart(entered([department("Robotics", 1, 2, shortest_turn: 3)], [ada, ben]))
    == ["rrr.r", "...r."]
}

test "wishes are tried in their order" {
  wishes: List<(Text, u32)> = [("Robotics", 1), ("Drawing", 1)]
  expect chart(
    entered(
      [department("Drawing", 1, 0), department("Robotics", 1, 0)],
      [apprentice("Ada", 3, wishes: wishes), apprentice("Ben", 3, wishes: wishes)],
    )
  ) == ["rd.", "dr."]
}

test "an elective waits for its prerequisites, and for the apprentice's own required turns" {
  expect chart(
    entered(
      [department("Bench", 1, 2), department("Robotics", 1, 0, after: ["Bench"])],
      [keen("Ada", 1), apprentice("Ben", 2)],
    )
  ) == ["..BBr..", "BB....."]
}

test "required weeks in a department don't count as having had it" {
  expect chart(
    entered(
      [department("Robotics", 1, 1)],
      [
        keen("Ada", 1),
        apprentice("Ben", 7, completed: [("Robotics", 1)], wishes: [("Robotics", 1)]),
      ],
    )
  ) == ["Rr.....", "..r...."]
}

test "a wish yields to a requirement, even when its exam is much nearer" {
  expect chart(
    entered(
      [department("Welding", 1, 2)],
      [
        apprentice("Ada", 3, completed: [("Welding", 2)], wishes: [("Welding", 3)]),
        apprentice("Ben", 6),
      ],
    )
  ) == ["..w...", "WW...."]
}

test "a place is kept for someone who is busy elsewhere only if they'll miss a requirement" {
  departments = [department("Turning", 1, 2), department("Welding", 1, 1)]
  ben = apprentice("Ben", 4, completed: [("Turning", 2), ("Welding", 1)], wishes: [
    ("Turning", 1),
    ("Welding", 1),
  ])

  expect chart(entered(departments, [apprentice("Ada", 3), ben])) == ["TTW.", "w.t."]
  expect chart(entered(departments, [apprentice("Ada", 2), ben])) == ["WT..", ".wt."]
}

test "an apprentice who is behind doesn't close their department to electives" {
  ben = apprentice("Ben", 4, completed: [("Turning", 6)], wishes: [("Turning", 3)])
  given = entered([department("Turning", 5, 6)], [apprentice("Ada", 4), ben])
  expect chart(given) == ["TTTT", "ttt."]
  expect advice(given) == no_place_helps(missed_weeks: 2)
}

test "no place is kept for those who only miss a closed department" {
  di = apprentice("Di", 4, [("Turning", 4), ("Welding", 4), ("Forge", 1)], wishes: [("Welding", 4)])
  given = entered(
    [department("Turning", 2, 4), department("Welding", 2, 4), department("Forge", 0, 1)],
    [apprentice("Ann", 12), apprentice("Bob", 12), di],
  )

  expect chart(given) == ["TTTTWWWW....", "TTTTWWWW....", "wwww........"]
  expect advice(given) == one_more_place("Forge", prevented_weeks: 2)
}

test "a week missed for a closed prerequisite keeps no place, but any other missed week does" {
  departments: List<entries.Department> = [
    department("Turning", 2, 2),
    department("Welding", 2, 2),
    department("Forge", 0, 1),
    department("Hardening", 1, 1, after: ["Forge"]),
  ]
  done = departments.map(each => (each.name, each.required_weeks))
  given = entered(departments, [
    apprentice("Ann", 8),
    apprentice("Bob", 3, [("Forge", 1), ("Hardening", 1)]),
    apprentice("Di", 2, done, wishes: [("Welding", 2)]),
    apprentice("Eva", 2, done, wishes: [("Welding", 2)]),
  ])

  expect chart(given) == ["TTWW....", "TTW.....", "w.......", ".w......"]
  expect advice(given) == one_more_place("Forge", prevented_weeks: 2, unpreventable_weeks: 1)
}

// Someone who has completed the three required weeks of each department.
fn finished(name: Str, wishes: [(Text, u32)]) -> entries.Apprentice {
  apprentice(name, 4, completed: [("Turning", 3), ("Welding", 3)], wishes: wishes)
}

fn turning_and_welding(turning_places: u32, welding_places: u32) -> List<entries.Department> {
  [department("Turning", turning_places, 3), department("Welding", welding_places, 3)]
}

test "no second place is kept for someone who is already in the department" {
  expect chart(entered(turning_and_welding(1, 2), [
    apprentice("Ada", 4),
    finished("Ben", [("Welding", 4)]),
    finished("Cem", [("Welding", 4)]),
  ])) == ["WWWT", "w.ww", ".w.w"]
}

test "one place is kept for each apprentice who is behind, until their exam" {
  expect chart(entered(turning_and_welding(4, 3), [
    apprentice("Ada", 2),
    apprentice("Ben", 2),
    finished("Cem", [("Welding", 4)]),
    finished("Dora", [("Welding", 4)]),
  ])) == ["TT..", "TT..", "w.ww", ".www"]
}

test "a department keeps all its empty places if it has none to spare" {
  ben = finished("Ben", [("Turning", 2), ("Welding", 2)])
  expect chart(entered(turning_and_welding(1, 1), [apprentice("Ada", 3), ben])) == ["TTT.", "...t"]
}

test "no place is kept for someone who is at trade school" {
  expect chart(entered(turning_and_welding(2, 2), [
    apprentice("Ada", 4, school_weeks: [1]),
    finished("Ben", [("Welding", 4)]),
    finished("Cem", [("Welding", 4)]),
  ])) == ["T.TT", "ww.w", ".ww."]
}

test "those who miss weeks for lack of places elsewhere leave the spare places to electives" {
  expect chart(entered(turning_and_welding(3, 1), [
    apprentice("Ada", 4, completed: [("Turning", 2)]),
    apprentice("Ben", 4, completed: [("Turning", 2)]),
    finished("Cem", [("Turning", 4)]),
  ])) == ["WTW.", "TW.W", "tttt"]
}

test "someone who could use several departments has one place kept in each" {
  keen_on_both = ["Ben", "Cem", "Dora"].map(
    name => apprentice(
      name,
      2,
      completed: [("Turning", 3), ("Welding", 3), ("Milling", 3)],
      wishes: [("Turning", 2), ("Welding", 2)],
    )
  )

  expect chart(
    entered(
      turning_and_welding(2, 2) + [department("Milling", 2, 3)],
      [apprentice("Ada", 2)] + keen_on_both,
    )
  ) == ["TT", "tw", "w.", ".t"]
}

fn robotics_and_drawing(drawing_places: u32) -> List<entries.Department> {
  [department("Robotics", 1, 0), department("Drawing", drawing_places, 0)]
}

// Someone who wishes to spend all their weeks in Robotics, or else in Drawing.
fn keen_on_either(name: Str, weeks: u32, school_weeks: [Int] = []) -> entries.Apprentice {
  wishes: List<(Text, u32)> = [("Robotics", weeks), ("Drawing", weeks)]
  apprentice(name, weeks, school_weeks: school_weeks, wishes: wishes)
}

test "a second wish doesn't cost an apprentice their turn at the first" {
  expect chart(
    entered(robotics_and_drawing(3), ["Ada", "Ben", "Cem"].map(name => keen_on_either(name, 8)))
  ) == ["rddrddrd", "drddrddr", "ddrddrdd"]
}

test "the rotation breaks a tie between those who have gone as long without" {
  expect chart(entered(robotics_and_drawing(2), [
    keen_on_either("Ada", 6),
    keen_on_either("Ben", 6),
    apprentice("Cem", 6, wishes: [("Robotics", 6)]),
  ])) == ["rddrdd", "ddrddr", ".r..r."]
}

test "two apprentices with different favorites aren't made to swap" {
  expect chart(entered(robotics_and_drawing(1), [
    keen_on_either("Ada", 4),
    apprentice("Ben", 4, wishes: [("Drawing", 4), ("Robotics", 4)]),
  ])) == ["rrrr", "dddd"]
}

test "someone who is back from trade school has gone longest without" {
  expect chart(entered(robotics_and_drawing(3), [
    keen_on_either("Ada", 5),
    keen_on_either("Ben", 5, school_weeks: [1, 2]),
    apprentice("Cem", 5, wishes: [("Robotics", 1), ("Drawing", 5)]),
  ])) == ["rdrdr", "d..rd", "drddd"]
}

fn robotics(places: u32, shortest_turn: u32) -> entries.Department {
  department("Robotics", places, 0, shortest_turn: shortest_turn)
}

test "an elective lasts the shortest turn or the rest of the wish, and keeps its place during school" {
  wishes: List<(Text, u32)> = [("Robotics", 4)]
  expect chart(
    entered(
      [robotics(1, shortest_turn: 3)],
      [
        apprentice("Ada", 9, school_weeks: [1], wishes: wishes),
        apprentice("Ben", 9, wishes: wishes),
      ],
    )
  ) == ["r.rr...r.", "....rrr.r"]
}

test "a wish that doesn't fit before the exam, or a required turn, is passed over for the next" {
  done: List<(Text, u32)> = [("Welding", 2)]
  expect chart(
    entered(
      [department("Welding", 1, 2, shortest_turn: 2), department("Drawing", 1, 0)],
      [
        apprentice("Ada", 5, school_weeks: [0]),
        apprentice("Ben", 4, done, wishes: [("Welding", 2)]),
        apprentice("Cem", 6, done, wishes: [("Welding", 2), ("Drawing", 1)]),
      ],
    )
  ) == [".WW...", "......", "d..ww."]
}

test "an elective isn't begun if the apprentice's own required turn would break it" {
  expect chart(
    entered(
      [department("Welding", 1, 1), robotics(1, shortest_turn: 2)],
      [apprentice("Ada", 4, wishes: [("Robotics", 2)]), apprentice("Ben", 1)],
    )
  ) == [".Wrr", "W..."]
}

test "an elective isn't broken for a higher wish" {
  expect chart(
    entered(
      [department("Drawing", 1, 0), robotics(1, shortest_turn: 3)],
      [
        apprentice("Ada", 5, wishes: [("Drawing", 1)]),
        apprentice("Ben", 5, wishes: [("Drawing", 1), ("Robotics", 6)]),
      ],
    )
  ) == ["d....", "rrrd."]
}

test "a place that's held for someone at school isn't one for electives" {
  expect chart(
    entered(
      [department("Welding", 1, 3, shortest_turn: 3)],
      [
        apprentice("Ada", 6, school_weeks: [1, 2]),
        apprentice("Ben", 9),
        apprentice("Cem", 9, completed: [("Welding", 3)], wishes: [("Welding", 1)]),
      ],
    )
  ) == ["W..WW....", ".....WWW.", "........w"]
}
