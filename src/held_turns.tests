// How holders keep their places, in whole plans.
import ./entries
import ./outcomes { advice, chart, no_place_helps, one_more_place }
import ./samples { apprentice, department, entered }

// Welding, with its places, its required weeks and its shortest turn.
fn welding(places: u32, weeks: u32, shortest_turn: u32) -> entries.Department {
  department("Welding", places, weeks, shortest_turn: shortest_turn)
}

test "a place is held for the shortest turn, and so that no short rest is left" {
  rivals: List<entries.Apprentice> = [apprentice("Ada", 14), apprentice("Ben", 14)]
  expect chart(entered([welding(1, 6, shortest_turn: 3)], rivals))
    == ["WWW......WWW..", "...WWWWWW....."]
  expect chart(entered([welding(1, 5, shortest_turn: 3)], rivals))
    == ["WWWWW.........", ".....WWWWW...."]
}

test "a held place stays empty during trade school, which doesn't count towards the turn" {
  expect chart(
    entered(
      [welding(1, 3, shortest_turn: 3)],
      [apprentice("Ada", 6, school_weeks: [1, 2]), apprentice("Ben", 9)],
    )
  ) == ["W..WW....", ".....WWW."]
}

test "a shortest turn can cost required weeks" {
  rivals: List<entries.Apprentice> = [
    apprentice("Ada", 4, school_weeks: [1, 2]),
    apprentice("Ben", 3, school_weeks: [0]),
  ]
  expect chart(entered([welding(1, 2, shortest_turn: 1)], rivals)) == ["W..W", ".WW."]
  expect chart(entered([welding(1, 2, shortest_turn: 2)], rivals)) == ["W..W", "...."]
}

test "a hold ends with the last week at work" {
  expect chart(
    entered(
      [welding(1, 2, shortest_turn: 2)],
      [apprentice("Ada", 4, school_weeks: [1, 2, 3]), apprentice("Ben", 6)],
    )
  ) == ["W.....", ".WW..."]
}

test "someone with no time to spare breaks a turn, and completed weeks are no part of one" {
  expect chart(
    entered(
      [welding(1, 4, shortest_turn: 4)],
      [apprentice("Ada", 5, [("Welding", 1)], school_weeks: [0]), apprentice("Ben", 9)],
    )
  ) == ["..WWW....", "WW...WW.."]
}

test "a holder with no time to spare keeps their place from someone who has even less" {
  given = entered([welding(1, 4, shortest_turn: 6)], [apprentice("Ada", 4), apprentice("Ben", 5)])
  expect chart(given) == ["WWWW.", "....W"]
  expect advice(given) == one_more_place("Welding", prevented_weeks: 3)
}

test "someone with no time to spare leaves a held place alone if they can get another" {
  expect chart(
    entered(
      [welding(1, 3, shortest_turn: 3), department("Turning", 1, 2, shortest_turn: 2)],
      [apprentice("Ada", 6, school_weeks: [0]), apprentice("Ben", 8, [("Turning", 2)])],
    )
  ) == [".TTWWW..", "WWW....."]
}

test "a holder at school loses their place before one at work, and is a holder on their return" {
  expect chart(
    entered(
      [welding(2, 3, shortest_turn: 3)],
      [
        apprentice("Ada", 3, [("Welding", 1)], school_weeks: [0]),
        apprentice("Ben", 6, school_weeks: [1]),
        apprentice("Cem", 8),
      ],
    )
  ) == [".WW.....", "W.WW....", "WW.W...."]
}

test "a held place isn't taken where a move frees an open one" {
  departments: List<entries.Department> = [
    department("Turning", 2, 3, shortest_turn: 2),
    department("Welding", 1, 2),
    department("Inspection", 2, 3),
  ]
  done: List<(Text, u32)> = [("Turning", 2), ("Welding", 1), ("Inspection", 3)]
  given = entered(departments, [
    apprentice("Ada", 5, [("Turning", 2), ("Welding", 1)]),
    apprentice("Ben", 5, [("Inspection", 3)]),
    apprentice("Cem", 1, [("Turning", 3), ("Welding", 1), ("Inspection", 2)]),
    apprentice("Dee", 6, done, current_turn: ("Turning", 1)),
    apprentice("Eva", 2, [("Turning", 3), ("Inspection", 3)]),
  ])

  expect chart(given) == ["ITWII.", "TTTWW.", "I.....", "T....W", "WW...."]
  expect advice(given) == no_place_helps(missed_weeks: 1)
}

test "a held place isn't taken where moves reach an open one that went to someone less urgent" {
  departments: List<entries.Department> = [
    department("Turning", 1, 4, shortest_turn: 3),
    welding(1, 4, shortest_turn: 2),
    department("Inspection", 1, 5),
    department("Milling", 1, 2, shortest_turn: 2),
    department("Grinding", 1, 3, shortest_turn: 3),
  ]
  done: List<(Text, u32)> = [
    ("Turning", 3),
    ("Welding", 2),
    ("Inspection", 1),
    ("Milling", 1),
    ("Grinding", 3),
  ]
  given = entered(departments, [
    apprentice("Ada", 7, [("Turning", 4), ("Inspection", 4), ("Milling", 1), ("Grinding", 1)]),
    apprentice("Ben", 6, [("Welding", 3), ("Inspection", 5), ("Milling", 1), ("Grinding", 3)]),
    apprentice("Cem", 2, [
      ("Turning", 3),
      ("Welding", 4),
      ("Inspection", 4),
      ("Milling", 2),
      ("Grinding", 2),
    ]),
    apprentice("Dee", 27, done, current_turn: ("Welding", 1)),
    apprentice("Eva", 3, [("Turning", 3), ("Welding", 4), ("Inspection", 5), ("Grinding", 3)]),
    apprentice("Fay", 104, [("Turning", 4), ("Welding", 4), ("Inspection", 5), ("Milling", 2)]),
  ])

  expect chart(given).map(weeks => weeks.first_bytes(1)).join("") == "GMIWT."
}

// Someone whose completed weeks all belong to a turn in Welding that's under way.
fn welder(name: Str, exam_week: Int, weeks: u32, school_weeks: [Int] = []) -> entries.Apprentice {
  apprentice(name, exam_week, [("Welding", weeks)], school_weeks, current_turn: ("Welding", weeks))
}

test "a current turn is held until it has lasted the shortest turn" {
  expect chart(
    entered([welding(1, 6, shortest_turn: 3)], [welder("Ann", 12, weeks: 1), apprentice("Ben", 10)])
  ) == ["WW......WWW.", "..WWWWWW...."]
}

test "a current turn is held so that no short rest is left, unless nothing is owed there" {
  expect chart(
    entered(
      [welding(2, 6, shortest_turn: 3)],
      [
        welder("Ann", 10, weeks: 4),
        apprentice("Ben", 9),
        apprentice("Cem", 9),
        apprentice("Dora", 4, [("Welding", 6)], current_turn: ("Welding", 2)),
      ],
    )
  ) == ["WW........", "WWWWWW....", "..WWWWWW..", ".........."]
}

test "a current turn isn't held by someone who has no week at work left" {
  ann = welder("Ann", each(0, 2), weeks: 1, school_weeks: [0, 1])
  expect chart(entered([welding(1, 3, shortest_turn: 3)], [ann, apprentice("Ben", 5)]))
    == [".....", "WWW.."]
}

test "someone with no time to spare breaks a current turn" {
  expect chart(
    entered([welding(1, 3, shortest_turn: 3)], [welder("Ann", 9, weeks: 1), apprentice("Ben", 4)])
  ) == ["W...W....", ".WWW....."]
}

test "a current turn with no time to spare is held against someone who has even less" {
  given = entered([welding(1, 3, shortest_turn: 3)], [apprentice("Ben", 2), welder("Ann", 2, 1)])
  expect chart(given) == ["..", "WW"]
  expect advice(given) == one_more_place("Welding", prevented_weeks: 2, unpreventable_weeks: 1)
}

test "two holders with no time to spare take turns in one place" {
  ann = welder("Ann", 6, weeks: 1, school_weeks: [0, 1, 2])
  ben = welder("Ben", 6, weeks: 1, school_weeks: [3, 4, 5])
  expect chart(entered([welding(1, 4, shortest_turn: 4)], [ann, ben])) == ["...WWW", "WWW..."]
}

test "a current turn that goes on is counted from its entered weeks" {
  ben = apprentice("Ben", 6, [("Welding", 4)], school_weeks: [0])
  expect chart(entered([welding(1, 7, shortest_turn: 3)], [welder("Ann", 9, weeks: 3), ben]))
    == ["W...WWW..", ".WWW....."]
}

test "once a current turn is broken, the next turn is counted from its own first week" {
  ben = apprentice("Ben", 1, [("Welding", 8)])
  cem = apprentice("Cem", 7, [("Welding", 7)], school_weeks: [0, 1])
  expect chart(entered([welding(1, 9, shortest_turn: 3)], [welder("Ann", 12, weeks: 2), ben, cem]))
    == [".WWW..WWWW..", "W...........", "....WW......"]
}

test "a current turn wins no tie, and doesn't choose the department, unless it's held" {
  rivals: List<entries.Apprentice> = [apprentice("Ben", 2, [("Welding", 1)]), welder("Ann", 2, 1)]
  expect chart(entered([welding(1, 2, shortest_turn: 1)], rivals)) == ["W.", ".W"]
  expect chart(entered([welding(1, 2, shortest_turn: 2)], rivals)) == [".W", "W."]

  turning = department("Turning", 1, 2)
  expect chart(entered([turning, welding(1, 2, shortest_turn: 1)], [welder("Ann", 3, 1)]))
    == ["TTW"]
  expect chart(entered([turning, welding(1, 2, shortest_turn: 2)], [welder("Ann", 3, 1)]))
    == ["WTT"]
}

test "more holders than places don't overfill a department" {
  rivals: List<entries.Apprentice> = [welder("Ann", 6, weeks: 1), welder("Ben", 5, weeks: 1)]
  expect chart(entered([welding(1, 3, shortest_turn: 3)], rivals)) == ["..WW..", "WW...."]
  expect chart(entered([welding(0, 3, shortest_turn: 3)], rivals)) == ["......", "......"]
}

test "someone who still owes a prerequisite holds nothing, at work or at school" {
  departments: List<entries.Department> = [
    department("Bench", 1, 2),
    department("Welding", 1, 2, after: ["Bench"], shortest_turn: 2),
  ]
  ben = apprentice("Ben", 5, [("Bench", 2)])
  expect chart(entered(departments, [welder("Ann", 5, weeks: 1), ben])) == ["BBW..", "WW..."]
  expect chart(entered(departments, [welder("Ann", 5, weeks: 1, school_weeks: [0]), ben]))
    == [".BBW.", "WW..."]
}

fn bench_then_turning() -> List<entries.Department> {
  [department("Bench", 1, 4), department("Turning", 1, 4, after: ["Bench"])]
}

test "the longer holds send apprentices through a chain of prerequisites one after the other" {
  expect chart(entered(bench_then_turning(), [apprentice("Ann", 12), apprentice("Bob", 12)]))
    == ["BBBBTTTT....", "....BBBBTTTT"]
}

test "with the longer holds, electives keep their shortest turns, and get no held place" {
  done: List<(Text, u32)> = [("Bench", 4), ("Turning", 4)]
  expect chart(entered(bench_then_turning(), [
    apprentice("Ann", 13, school_weeks: [2]),
    apprentice("Bob", 13),
    apprentice("Cem", 4, done, wishes: [("Turning", 2)]),
    apprentice("Dee", 4, done, wishes: [("Turning", 2)]),
    apprentice("Eva", 4, done, wishes: [("Bench", 1)]),
  ])) == ["BB.BBTTTT....", ".....BBBBTTTT", "t.t..........", ".t.t.........", "............."]
}

test "the advice asks for no place that the longer holds make up for" {
  given = entered(bench_then_turning() + [department("Welding", 1, 2)], [
    apprentice("Ann", 12, [("Welding", 2)]),
    apprentice("Bob", 12, [("Welding", 2)]),
    apprentice("Cem", 2, [("Bench", 4), ("Turning", 4)]),
    apprentice("Dee", 2, [("Bench", 4), ("Turning", 4)]),
  ])

  expect chart(given) == ["BBBBTTTT....", "....BBBBTTTT", "WW..........", "............"]
  expect advice(given) == one_more_place("Welding", prevented_weeks: 2)
}

test "with the longer holds every current turn is held, so one that's still short may end" {
  departments = [welding(1, 6, shortest_turn: 2), department("Turning", 1, 4, after: ["Welding"])]
  given = entered(departments, [welder("Ann", 13, weeks: 1), welder("Ben", 12, weeks: 2)])
  expect chart(given) == ["....WWWWWTTTT", "WWWWTTTT....."]
}
