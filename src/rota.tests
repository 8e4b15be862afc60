import random
import ./entries { Entries }
import ./method { Moves, Tactic }
import ./outcomes { advice, chart, no_place_helps }
import ./samples { apprentice, day, department, entered }

test "a nearer exam gets the place, wherever it's listed" {
  expect chart(entered([department("Welding", 1, 2)], [apprentice("Ada", 6), apprentice("Ben", 2)]))
    == ["..WW..", "WW...."]
}

test "trade school counts against the time to spare" {
  expect chart(
    entered(
      [department("Welding", 1, 1)],
      [apprentice("Ada", 2), apprentice("Ben", 4, school_weeks: [1, 2, 3])],
    )
  ) == [".W..", "W..."]
}

test "weeks that are owed elsewhere count against the time to spare" {
  expect chart(
    entered(
      [department("Bench", 1, 1), department("Turning", 1, 3, after: ["Bench"])],
      [apprentice("Ada", 2, completed: [("Turning", 3)]), apprentice("Ben", 4)],
    )
  ) == [".B..", "BTTT"]
}

test "a tie goes to the earlier exam, then to who had a turn, then to who was entered first" {
  welding = department("Welding", 1, 1)
  later_that_week = entries.Apprentice { name: "Ada", exam: day(18) }
  expect chart(entered([welding], [later_that_week, apprentice("Ben", 2)])) == [".W", "W."]
  expect chart(entered([department("Welding", 1, 4)], [apprentice("Ada", 8), apprentice("Ben", 8)]))
    == ["W..WW..W", ".WW..WW."]
}

test "a prerequisite is completed first, even across trade school" {
  expect chart(
    entered(
      [department("Turning", 1, 1, after: ["Bench"]), department("Bench", 1, 2)],
      [apprentice("Ada", 5, school_weeks: [1])],
    )
  ) == ["B.BT."]
}

test "what doesn't fit before the exam isn't planned after it" {
  expect chart(entered([department("Welding", 2, 3)], [apprentice("Ada", 2), apprentice("Ben", 4)]))
    == ["WW..", "WWW."]
}

test "a department without places also closes those that come after it" {
  expect chart(
    entered(
      [department("Bench", 0, 1), department("Turning", 1, 1, after: ["Bench"])],
      [apprentice("Ada", 2)],
    )
  ) == [".."]
}

test "an urgent apprentice who has a choice leaves the other's only department free" {
  expect chart(
    entered(
      [department("Turning", 1, 1), department("Welding", 1, 1)],
      [apprentice("Ada", 2), apprentice("Ben", 2, completed: [("Welding", 1)], school_weeks: [1])],
    )
  ) == ["WT", "T."]
}

test "nobody misses a week for having made room for someone with a later exam" {
  expect chart(
    entered(
      [department("Welding", 1, 1), department("Turning", 2, 1)],
      [apprentice("Ada", 2), apprentice("Ben", 2), apprentice("Cem", 5, [("Turning", 1)])],
    )
  ) == ["WT...", "TW...", "..W.."]
}

test "someone with the next exam doesn't wait where a move makes room" {
  given = entered(
    [department("Turning", 2, 2), department("Welding", 2, 4), department("Inspection", 1, 2)],
    [
      apprentice("Ada", 6, [("Turning", 2), ("Welding", 2), ("Inspection", 2)]),
      apprentice("Ben", 4, [("Turning", 2), ("Inspection", 2)]),
      apprentice("Cem", 4, [("Welding", 1), ("Inspection", 2)]),
      apprentice("Dee", 4, [("Turning", 1), ("Welding", 2)]),
      apprentice("Eva", 5, [("Turning", 1), ("Welding", 1)]),
    ],
  )

  expect chart(given) == ["....WW", "WWWW..", "WWTT..", "TIWI..", "ITIWW."]
  expect advice(given) == no_place_helps(missed_weeks: 3)
}

test "an apprentice stays in a department until it's completed" {
  expect chart(
    entered([department("Turning", 1, 3), department("Welding", 1, 3)], [apprentice("Ada", 7)])
  ) == ["TTTWWW."]
}

test "a bottleneck is used before others come back from school and need it" {
  expect chart(
    entered(
      [department("Turning", 1, 1), department("Welding", 1, 1)],
      [apprentice("Ada", 2), apprentice("Ben", 2, completed: [("Turning", 1)], school_weeks: [0])],
    )
  ) == ["WT", ".W"]
}

test "a bottleneck's prerequisite is taken before other departments" {
  expect chart(
    entered(
      [
        department("Stores", 1, 1),
        department("Bench", 1, 1),
        department("Welding", 1, 1, ["Bench"]),
      ],
      [
        apprentice("Ada", 3),
        apprentice("Ben", 3, completed: [("Stores", 1), ("Bench", 1)], school_weeks: [0, 1]),
      ],
    )
  ) == ["BWS", "..W"]
}

test "a turn is broken off if staying on would miss a requirement" {
  // Ben has welding to himself in the first week, and Cem needs it in the last.
  expect chart(
    entered(
      [department("Turning", 1, 2), department("Welding", 1, 1)],
      [
        apprentice("Ada", 3),
        apprentice("Ben", 1, completed: [("Turning", 2)]),
        apprentice("Cem", 3, completed: [("Turning", 2)], school_weeks: [0, 1]),
      ],
    )
  ) == ["TWT", "W..", "..W"]
}

test "the rota stops early, however far off the exam is" {
  shop = Workshop(
    entered([department("Turning", 1, 2), department("Welding", 0, 1)], [apprentice("Ada", 519)])
  )

  rota = best_rota(shop)
  expect rota.weeks.size == 2 and rota.owed_weeks() == 1
}

test "an apprentice who can't finish anyway leaves the bottleneck to those who can" {
  expect chart(
    entered(
      [department("Turning", 1, 1), department("Welding", 1, 2)],
      [
        apprentice("Ada", 1),
        apprentice("Ben", 2, completed: [("Welding", 1)]),
        apprentice("Cem", 2, completed: [("Turning", 1), ("Welding", 1)], school_weeks: [0]),
      ],
    )
  ) == ["T.", "WT", ".W"]
}

test "a whole class gets through a chain of prerequisites in pairs" {
  departments: List<entries.Department> = [
    department("Bench", 2, 12),
    department("Turning", 2, 12, after: ["Bench"]),
    department("Milling", 2, 12, after: ["Turning"]),
    department("Inspection", 2, 12, after: ["Milling"]),
  ]
  class = List.filled_by(12, number => apprentice("P{number}", 156))
  rota = best_rota(Workshop(entered(departments, class)))
  expect rota.owed_weeks() == 0 and rota.weeks.size == 108
}

fn varied_workshops(seed: u64) -> List<Entries> {
  [
    samples.random_chain(seed),
    samples.with_current_turns(samples.random_chain(seed), seed),
    samples.with_current_turns(samples.random_turns(seed), seed),
    samples.random_entries(seed),
    samples.random_squeeze(seed),
  ]
}

test "no plan misses more weeks than it would with the shortest turns raised" (seed: u64) {
  for given in varied_workshops(seed) {
    raised = samples.with_raised_turns(given)
    expect best_rota(Workshop(given)).owed_weeks() <= best_rota(Workshop(raised)).owed_weeks()
  }
}

// Tries each way of moving and choosing. The first wins a tie.
fn best_with_usual_holds(shop: Workshop) -> Rota {
  var rotas = List<Rota>()
  for moves in [Moves.for_anyone, :for_next_exam] {
    for tactic in [Tactic.stay_on, :bottleneck_first] {
      rotas.push(settled_rota(shop, Method { holds: :usual, moves, tactic }))
    }
  }

  rotas.min_by(rota => rota.owed_weeks()) else panic("there are four rotas")
}

test "the plan with raised shortest turns is used exactly if it misses fewer weeks" (seed: u64) {
  for given in varied_workshops(seed) {
    usual = best_with_usual_holds(Workshop(given))
    raised = best_with_usual_holds(Workshop(samples.with_raised_turns(given)))
    expect best_rota(Workshop(given)).weeks
      == if raised.owed_weeks() < usual.owed_weeks() { raised.weeks } else { usual.weeks }
  }
}

// What the manager would enter once these weeks have gone as planned. Exams that are over are moved
// to the new start, so that everyone keeps their number.
fn entered_after(take given: Entries, past: [Seating]) -> Entries {
  shop = Workshop(given)
  given.start = day(7 * past.size)
  for number, edit entry in given.apprentices {
    if entry.exam < given.start { entry.exam = given.start }
    for week, seating in past {
      if not shop.apprentices[number].is_at_work(week) { continue }
      before = entry.current_turn.take()
      name = given.departments[seating[number] else continue].name
      so_far = if before is some(turn) and turn.department == name { turn.weeks } else { 0 }
      entry.current_turn = entries.RequiredTurn { department: name, weeks: so_far + 1 }
      entry.completed.get_or_insert(name, 0) += 1
    }
  }

  given
}

test "planning again from any week finds the same holders, and the same weeks owed" (seed: u64) {
  given = samples.random_turns(seed)
  way = Method { holds: each(Holds.all), moves: :for_anyone, tactic: :stay_on }
  var first = Rota(Workshop(given), way)
  for _ in 0..first.shop.week_count() {
    first.add_week()
    again = Rota(Workshop(entered_after(given, first.weeks)), way)
    expect again.owed == first.owed
    for number in 0..given.apprentices.size {
      expect again.standing(number) == first.standing(number)
    }
  }
}

test "moves are only kept for the next exam if that misses fewer weeks" (seed: u64) {
  shop = Workshop(samples.random_classes(seed))
  rota = best_rota(shop)
  generous =
    settled_rota(shop, Method { holds: :usual, moves: :for_anyone, tactic: each(Tactic.all) })
  expect rota.method.moves is :for_anyone or rota.owed_weeks() < generous.owed_weeks()
}

// Gives everyone the same exam, and adds juniors who have time to wait until it's over. They can
// cost the class what it gains by the longer holds, since they then hold places too.
test "juniors with time to wait cost a class no more than it gains by the longer holds" (
  seed: u64,
) {
  set_time_limit(120s)
  var given = samples.random_classes(seed), rng = random.new(seed)
  exam = day(rng.below(120))
  for edit each in given.apprentices { each.exam = exam }
  missed_alone = best_with_usual_holds(Workshop(given)).owed_weeks()

  for number in 0..1 + rng.below(6) {
    completed = given.departments.filter(_ => rng.below(2) == 0).map(each => (each.name, u32(9)))
    junior = apprentice("Junior {number}", 200, completed)
    given.apprentices.insert(rng.below(given.apprentices.size + 1), junior)
  }

  expect best_rota(Workshop(given)).owed_weeks() <= missed_alone
}

// A tight workshop that's known to have a complete plan. It books random turns, and then requires
// exactly those.
fn solvable_entries(seed: u64) -> Entries {
  var rng = random.new(seed), departments = List<entries.Department>()
  for name in ["A", "B", "C", "D"] {
    after = departments.filter(_ => rng.below(4) == 0).map(each => each.name)
    departments.push(department(name, u32(1 + rng.below(3)), 24, after))
  }

  var free = List.filled(24, departments.map(each => each.places))
  apprentices = List.filled_by(10, number => {
    exam_week = 8 * (1 + rng.below(3))
    first_school_week = rng.below(4)
    school_weeks = List.filled_by(6, term => first_school_week + 4 * term)
    var made = apprentice("P{number}", exam_week, school_weeks: school_weeks), week = 0
    for at, each in departments {
      var booked: u32 = 0
      end = min(week + 1 + rng.below(exam_week / 2), exam_week)
      for turn in week..end {
        if school_weeks.has(turn) or free[turn][at] == 0 { continue }
        free[turn][at] -= 1
        booked += 1
      }

      made.completed[each.name] = each.required_weeks - booked
      week = end
    }

    made
  })

  entered(departments, apprentices)
}

// The planner doesn't try every plan. This records how much that costs, so that a change shows up.
test "nearly all tight workshops that have a complete plan get one" {
  missed =
    List.filled_by(500, seed => best_rota(Workshop(solvable_entries(u64(seed)))).owed_weeks())
  expect missed.count(weeks => weeks > 0) == 5
  expect missed.max() == 2
}
