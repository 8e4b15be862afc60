import ./audit
import ./entries { Entries }
import ./outcomes { advice, chart, helps, more }
import ./plan { Plan }
import ./samples { apprentice, department, entered }

fn class_of(count: Size, exam_week: Int) -> List<entries.Apprentice> {
  List.filled_by(count, number => apprentice("P{number}", exam_week))
}

fn with_exams_in(exam_weeks: [Int]) -> List<entries.Apprentice> {
  List.filled_by(exam_weeks.size, number => apprentice("P{number}", exam_weeks[number]))
}

test "nothing is suggested when nothing is missed" {
  expect find(Workshop(entered([department("Welding", 1, 2)], class_of(2, exam_week: 4))))
    == Shortages { missed_weeks: 0, unpreventable_weeks: 0, bottlenecks: [], remedy: [] }
}

test "places don't help an apprentice who has too few weeks" {
  expect find(Workshop(entered([department("Welding", 1, 5)], class_of(1, exam_week: 3))))
    == Shortages { missed_weeks: 2, unpreventable_weeks: 2, bottlenecks: [], remedy: [] }
}

test "one place helps, and the remedy has all that are needed" {
  given = entered([department("Welding", 1, 3)], class_of(3, exam_week: 2))
  expect chart(given) == ["W.", ".W", ".."]
  expect advice(given) == Shortages {
    missed_weeks: 7,
    unpreventable_weeks: 3,
    bottlenecks: [helps("Welding", 1, prevented_weeks: 2)],
    remedy: [more("Welding", 2)],
  }
}

test "the shortage may be in a prerequisite of the department that's missed" {
  shop = Workshop(
    entered(
      [department("Bench", 1, 1), department("Welding", 2, 1, after: ["Bench"])],
      class_of(2, exam_week: 2),
    )
  )

  expect Plan(shop).missed == [[0, 0], [0, 1]]
  expect find(shop).bottlenecks == [helps("Bench", 1, prevented_weeks: 1)]
  expect find(shop).remedy == [more("Bench", 1)]
}

test "two departments that only help together are both in the remedy" {
  var given = entered(
    [department("Bench", 1, 1), department("Welding", 1, 1, after: ["Bench"])],
    class_of(2, exam_week: 2),
  )

  // A department that nobody needs makes no difference.
  if each(false, true) { given.departments.push(department("Stores", 0, 0)) }
  expect chart(given) == ["BW", ".B"]
  expect advice(given) == Shortages {
    missed_weeks: 1,
    unpreventable_weeks: 0,
    bottlenecks: [],
    remedy: [more("Bench", 1), more("Welding", 1)],
  }
}

test "departments that would each do are both named" {
  found = find(
    Workshop(
      entered([department("Turning", 1, 1), department("Welding", 1, 1)], class_of(3, exam_week: 1))
    )
  )

  expect found.bottlenecks == [helps("Turning", 1, 1), helps("Welding", 1, 1)]
  expect found.remedy == [more("Welding", 1)]
}

// Edits the entries as the manager would, and makes a whole new plan.
fn plan_with(given: Entries, additions: [Addition]) -> Plan {
  var edited = given
  for each in additions {
    for edit entry in edited.departments {
      if entry.name == each.department { entry.places += u32(each.places) }
    }
  }

  Plan(Workshop(edited))
}

fn missed_in(planned: Plan) -> Int {
  planned.individual_plans().sum(each => each.missed.sum(missed => missed.weeks))
}

// Each of the added places has someone in it for a required turn in some week.
fn fills_all(planned: Plan, additions: [Addition]) -> Bool {
  for number, each in planned.shop.departments {
    if not additions.any(added => added.department == each.name and added.places > 0) { continue }
    if not planned.required.any(week => week.count(seat => seat == number) == each.places) {
      return false
    }
  }

  true
}

// Tries every number of places in every department.
fn slow_bottlenecks(given: Entries) -> List<Bottleneck> {
  var found = List<Bottleneck>()
  missed = missed_in(plan_with(given, []))
  for count in 1..=given.apprentices.size {
    for at, entry in given.departments {
      if found.any(each => each.addition.department == entry.name) { continue }
      planned = plan_with(given, [more(entry.name, count)])
      prevented = missed - missed_in(planned)
      if prevented > 0 and audit.most_filled(given, planned, at) >= entry.places + count {
        found.push(helps(entry.name, count, prevented))
      }
    }
  }

  found
}

test "a department is named exactly if more places there would be filled and would help" (
  seed: u64,
) {
  expect_bottlenecks(samples.random_entries(seed))
}

fn expect_bottlenecks(given: Entries) {
  named = advice(given).bottlenecks
  expected = slow_bottlenecks(given)
  expect named == expected.sorted_by(each => (each.addition.places, -each.prevented_weeks))
}

test "places that would stay empty aren't suggested, even if they help by chance" {
  given = entered(
    [
      department("Bench", 1, 3),
      department("Turning", 1, 1),
      department("Welding", 2, 1),
      department("Stores", 2, 2),
    ],
    [apprentice("Ada", 6), apprentice("Ben", 7), apprentice("Cem", 5)],
  )

  found = advice(given)
  expect missed_in(plan_with(given, [more("Stores", 1)])) < found.missed_weeks
  expect not found.bottlenecks.any(each => each.addition.department == "Stores")
}

test "the remedy doesn't ask for a place that nobody would ever be in" {
  // A third place in Stores would do as well, by chance, but would stay empty.
  given = entered(
    [
      department("Bench", 2, 2),
      department("Turning", 1, 2),
      department("Stores", 2, 2, ["Bench", "Turning"]),
    ],
    class_of(2, exam_week: 5),
  )

  found = advice(given)
  expect missed_in(plan_with(given, [more("Stores", 1)])) == found.unpreventable_weeks
  expect found.remedy == [more("Turning", 1)]
}

test "an empty place isn't suggested where the longer holds do as much" {
  (ada_exam, missed_weeks) = each((8, 2), (9, 1))
  given = entered(
    [department("Bench", 1, 3), department("Turning", 1, 3, ["Bench"]), department("Stores", 1, 2)],
    [apprentice("Ada", ada_exam), apprentice("Ben", 7)],
  )

  found = advice(given)
  expect found.missed_weeks == missed_weeks
  expect not found.bottlenecks.any(each => each.addition.department == "Stores")
  expect not found.remedy.any(each => each.department == "Stores")
}

test "the remedy doesn't ask for two places where the advice says that one would do" {
  given = entered(
    [
      department("Welding", 1, 2),
      department("Bench", 1, 1),
      department("Turning", 1, 2, ["Bench"]),
    ],
    class_of(3, exam_week: 3),
  )

  found = advice(given)
  expect found.missed_weeks - found.unpreventable_weeks == 1
  expect found.bottlenecks == [helps("Welding", 1, 1)] and found.remedy == [more("Welding", 1)]
}

test "the remedy has no line that can be left out" {
  // In Welding, two more places would do, and so would none, but one wouldn't.
  given = entered(
    [
      department("Bench", 1, 2),
      department("Turning", 1, 1, ["Bench"]),
      department("Milling", 1, 1, ["Turning"]),
      department("Grinding", 1, 3, ["Turning"]),
      department("Welding", 3, 3),
      department("Drawing", 1, 1, ["Bench"]),
    ],
    [
      apprentice("Ada", 4),
      apprentice("Ben", 8),
      apprentice("Cem", 5),
      apprentice("Dora", 13),
      apprentice("Emil", 5),
      apprentice("Finn", 3, completed: [("Bench", 1), ("Turning", 1)]),
      apprentice("Gus", 12),
      apprentice("Hana", 5, completed: [("Turning", 1)]),
    ],
  )

  expect advice(given).remedy == [more("Bench", 1), more("Grinding", 1)]
}

test "the remedy does all that places can, and none of it can be left out" (seed: u64) {
  expect_remedy(samples.random_entries(seed))
}

fn expect_remedy(given: Entries) {
  found = advice(given)
  plenty = given.departments.map(each => more(each.name, 100))
  expect missed_in(plan_with(given, [])) == found.missed_weeks
  expect missed_in(plan_with(given, plenty)) == found.unpreventable_weeks
  expect missed_in(plan_with(given, found.remedy)) == found.unpreventable_weeks
  for at in 0..found.remedy.size {
    var smaller = copy found.remedy
    smaller[at].places -= 1
    expect missed_in(plan_with(given, smaller)) > found.unpreventable_weeks
  }
}

// A place that helps by chance turns up about once in a thousand workshops, so this tries many.
test "every place in the remedy is used, and no number in it can be lowered" {
  set_time_limit(120s)
  for seed in 0..5000 {
    given = samples.random_squeeze(u64(seed))
    found = advice(given)
    expect fills_all(plan_with(given, found.remedy), found.remedy)
    for at, each in found.remedy {
      for fewer in 0..each.places {
        var smaller = copy found.remedy
        smaller[at].places = fewer
        expect missed_in(plan_with(given, smaller)) > found.unpreventable_weeks
      }
    }
  }
}

test "the remedy prefers a department that helps alone to a place that would stay empty" {
  given = entered(
    [
      department("Bench", 2, 3),
      department("Turning", 2, 3),
      department("Welding", 1, 2, ["Bench"]),
    ],
    with_exams_in([3, 11, 9, 9, 11, 5]),
  )

  // The search alone ends with a place in Welding that would stay empty.
  shop = Workshop(given)
  expect department_with_empty_place(shop, remedy(shop, shop.weeks_that_cannot_fit())) == 2
  expect find(shop).remedy == [more("Bench", 1)]
}

// README.md gives this rare case as a limit.
test "the remedy keeps an empty place if no department helps alone, and still works" {
  given = entered(
    [
      department("Bench", 1, 3),
      department("Turning", 2, 2, ["Bench"]),
      department("Welding", 1, 2),
      department("Milling", 2, 3),
      department("Stores", 2, 2),
    ],
    with_exams_in([3, 11, 5, 10, 9]),
  )

  expect not fills_all(plan_with(given, [more("Bench", 1)]), [more("Bench", 1)])
  expect advice(given).remedy == [more("Bench", 1)]
  expect_remedy(given)
}

test "the advice is right for whole classes" (seed: u64) {
  set_time_limit(120s)
  given = samples.random_classes(seed)
  expect_bottlenecks(given)
  expect_remedy(given)
}

test "a place that's held for someone at school counts as filled" {
  // With two places, only one apprentice is ever in Welding at a time.
  shop = Workshop(
    entered(
      [department("Welding", 1, 2, shortest_turn: 2)],
      [apprentice("Ada", 4, school_weeks: [1, 2]), apprentice("Ben", 3, school_weeks: [0])],
    )
  )

  expect find(shop) == Shortages {
    missed_weeks: 2,
    unpreventable_weeks: 0,
    bottlenecks: [helps("Welding", 1, prevented_weeks: 2)],
    remedy: [more("Welding", 1)],
  }
}

test "the advice is right with shortest turns" (seed: u64) {
  set_time_limit(120s)
  given = samples.random_turns(seed)
  expect_bottlenecks(given)
  expect_remedy(given)
}

test "the advice is right with current turns" (seed: u64) {
  set_time_limit(120s)
  given = samples.with_current_turns(samples.random_turns(seed), seed)
  expect_bottlenecks(given)
  expect_remedy(given)
}

test "the advice is right in a chain of prerequisites, where added places may change the holds" (
  seed: u64,
) {
  set_time_limit(120s)
  given = samples.random_chain(seed)
  expect_bottlenecks(given)
  expect_remedy(given)
}
