import ./samples { apprentice, day, department, entered }

fn refusal(given: Entries) -> Text {
  _ = Workshop(given) catch mistake { return mistake.message() }
  "accepted"
}

fn weeks_at_work(from: Int, to: Int, exam: Int) -> List<Int> {
  school: List<entries.Absence> = [entries.Absence { from: day(from), to: day(to) }]
  shop = Workshop(entered([], [entries.Apprentice { name: "Ada", exam: day(exam), school }]))
  [0, 1, 2, 3, 4].filter(week => shop.apprentices[0].is_at_work(week))
}

test "one day of trade school takes its whole week" {
  expect weeks_at_work(from: 7, to: 13, exam: 99) == [0, 2, 3, 4]
  expect weeks_at_work(from: 9, to: 9, exam: 99) == [0, 2, 3, 4]
  expect weeks_at_work(from: 6, to: 14, exam: 99) == [3, 4]
}

test "trade school may begin or end before the start" {
  expect weeks_at_work(from: -20, to: 0, exam: 99) == [1, 2, 3, 4]
  expect weeks_at_work(from: -20, to: -1, exam: 99) == [0, 1, 2, 3, 4]
}

test "the week of the exam isn't one at work, whichever day it's on" {
  expect weeks_at_work(from: -1, to: -1, exam: each(14..21)) == [0, 1]
  expect weeks_at_work(from: -1, to: -1, exam: 0).is_empty()
}

test "completed weeks come off the required ones, and names match in any case" {
  shop = Workshop(
    entered(
      [department("Turning", 1, 5), department("Welding", 1, 3), department("Stores", 1, 2)],
      [apprentice("Ada", 9, completed: [("welding ", 7), ("TURNING", 1)]), apprentice("Ben", 12)],
    )
  )

  expect shop.apprentices[0].owed == [4, 0, 2] and shop.apprentices[1].owed == [5, 3, 2]
  expect shop.week_count() == 12
}

test "a prerequisite may be entered after the department that needs it" {
  shop = Workshop(entered([department("B", 1, 1, after: ["A"]), department("A", 1, 1)], []))
  expect shop.teaching_order == [1, 0] and shop.departments[0].prerequisites == [1]
}

test "mistakes in the departments" {
  a = department("A", 1, 1)
  expect refusal(Entries { ..entered([], []), start: day(1) })
    == "the start, 2027-01-05, isn't a Monday"
  expect refusal(entered([department(" ", 1, 1)], []))
    == "a department or an apprentice has a blank name"
  expect refusal(entered([a, department("a", 1, 1)], [])) == "the name a is used twice"
  expect refusal(entered([department("A", 1, 1, ["B"])], [])) == "A: there's no department B"
  expect refusal(entered([a, department("B", 1, 1, ["A", "A"])], [])) == "B: A is listed twice"
  expect refusal(entered([department("A", 1, 0), department("B", 1, 1, ["A"])], []))
    == "B: its prerequisite A has no required weeks to complete"
  expect refusal(entered([department("A", 1, 1, ["A"])], []))
    == "the prerequisites go in a circle: A needs A"
  expect refusal(
    entered(
      [department("A", 1, 1, ["B"]), department("B", 1, 1, ["C"]), department("C", 1, 1, ["A"])],
      [],
    )
  ) == "the prerequisites go in a circle: A needs B needs C needs A"
}

test "a shortest turn may be anything but 0, even more than the required weeks" {
  expect refusal(entered([department("A", 1, 2, shortest_turn: 0)], []))
    == "A: its shortest turn has to be at least 1 week"

  weeks: u32 = each(1, 3, u32.max_value())
  shop = Workshop(entered([department("A", 1, 2, shortest_turn: weeks)], []))
  expect shop.departments[0].shortest_turn == weeks
}

test "a department's name may contain the words for an activity, and an apprentice's may be them" {
  near = each(
    "Trade school workshop",
    "Old trade school",
    "No placements",
    "(elective) Welding",
    "Elective",
  )
  exact = each("trade school", "no placement", "Welding (elective)")
  expect refusal(entered([department(near, 1, 1)], [apprentice(exact, 1)])) == "accepted"
}

// These two days have no Monday before them, so `Date.monday` gives the Saturday.
test "the calendar's first weekend isn't taken for a Monday" {
  start = Date { year: 0, month: 1, day: each(1, 2) }
  expect refusal(Entries { ..entered([], []), start }) == "the start, {start}, isn't a Monday"
}

fn refusal_of(take apprentices: List<entries.Apprentice>) -> Text {
  refusal(entered([department("A", 1, 1)], apprentices))
}

test "mistakes in the apprentices" {
  expect refusal_of([apprentice("Ada", 1), apprentice("ada", 2)]) == "the name ada is used twice"
  expect refusal_of([entries.Apprentice { name: "Ada", exam: day(-1) }])
    == "Ada: the exam is before the start"
  expect refusal_of([apprentice("Ada", 519), apprentice("Ben", 520)])
    == "Ben: the exam is 520 weeks or more after the start"
  expect refusal_of([apprentice("Ada", 1, completed: [("B", 1)])]) == "Ada: there's no department B"
  expect refusal_of([apprentice("Ada", 1, wishes: [("B", 1)])]) == "Ada: there's no department B"
  expect refusal_of([apprentice("Ada", 1, completed: [("A", 1), ("a", 1)])])
    == "Ada: a is listed twice"
  expect refusal_of([apprentice("Ada", 1, wishes: [("A", 1), ("A", 2)])])
    == "Ada: A is listed twice"

  backward = entries.Absence { from: day(1), to: day(0) }
  expect refusal_of([entries.Apprentice { name: "Ada", exam: day(9), school: [backward] }])
    == "Ada: the trade school from 2027-01-05 ends before it begins"
}

test "a current turn's weeks come off the required ones only once, and its name matches in any case" {
  shop = Workshop(
    entered(
      [department("Turning", 1, 5), department("Welding", 1, 6)],
      [
        apprentice("Ada", 9, [("welding ", 3)], current_turn: (" WELDING", 2)),
        apprentice("Ben", 9),
      ],
    )
  )

  expect shop.apprentices[0].owed == [5, 3]
  expect shop.apprentices.map(each => each.current_turn)
    == [RequiredTurn { department: 1, weeks: 2 }, none]
}

// Ada has completed three weeks of A, where only one is required, and none of B.
fn refusal_of_turn(name: Str, weeks: u32) -> Text {
  ada = apprentice("Ada", 1, completed: [("A", 3)], current_turn: (name, weeks))
  refusal(entered([department("A", 1, 1), department("B", 1, 1)], [ada]))
}

test "a current turn has from 1 to all of the weeks completed in its department" {
  expect refusal_of_turn("A", each(1, 3)) == "accepted"
  expect refusal_of_turn("C", 1) == "Ada: there's no department C"
  expect refusal_of_turn("A", 0) == "Ada: the current turn has to have lasted at least 1 week"
  expect refusal_of_turn("a", 4) == "Ada: the current turn has more weeks than are completed in A"
  expect refusal_of_turn("B", 1) == "Ada: the current turn has more weeks than are completed in B"
}

test "prerequisites are refused exactly if they go in a circle" (needs: [[Bool; 4]; 4]) {
  names: List<Text> = ["A", "B", "C", "D"]
  departments = List.filled_by(4, later => {
    department(
      names[later],
      1,
      1,
      after: [0, 1, 2, 3].filter(at => needs[later][at]).map(at => names[at]),
    )
  })

  // Without a circle, each round lets an apprentice complete at least one more department.
  var completed = List<Text>()
  for _ in names {
    completed = departments
      .filter(each => each.prerequisites.all(name => completed.has(name)))
      .map(each => each.name)
  }

  verdict = refusal(entered(departments, []))
  if completed == names {
    expect verdict == "accepted"
  } else {
    expect verdict.starts_with("the prerequisites go in a circle: ")
  }
}
