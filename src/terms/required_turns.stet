// What the rules for required turns speak of, as terms for claims. They share no helper with the
// planner.
//
// `past` holds the required turns of every week before the one in question, so its size is that
// week's number.
import time
import ../method { Holds }
import ../places { Seating }
import ../workshop { Apprentice, Workshop }

pub spec fn is_present(apprentice: Apprentice, week: Int) -> Bool {
  week < apprentice.exam_week
    and every block in apprentice.school { week < block.first or block.last < week }
}

pub spec fn present_weeks_from(apprentice: Apprentice, first: Int) -> Int {
  range_list(first, apprentice.exam_week).count(week => is_present(apprentice, week))
}

pub spec fn weeks_spent(weeks: [Seating], apprentice: Size, department: Size) -> Int {
  weeks.count(seating => apprentice < seating.size and seating[apprentice] == department)
}

pub spec fn occupied(seating: Seating, department: Size) -> Int {
  seating.count(seat => seat == department)
}

pub spec fn still_owed(shop: Workshop, past: [Seating], apprentice: Size, department: Size) -> Int {
  if apprentice >= shop.apprentices.size or department >= shop.departments.size { return 0 }
  shop.apprentices[apprentice].owed[department] - weeks_spent(past, apprentice, department)
}

// The weeks in a table that has a row for each apprentice.
pub spec fn total_weeks(rows: [List<u32>]) -> Int { rows.sum(row => row.sum()) }

// The apprentice is at work this week, and completed the prerequisites in earlier weeks.
pub spec fn may_enter(shop: Workshop, past: [Seating], apprentice: Size, department: Size) -> Bool {
  apprentice < shop.apprentices.size
    and is_present(shop.apprentices[apprentice], past.size)
    and has_prerequisites(shop, past, apprentice, department)
}

pub spec fn has_prerequisites(
  shop: Workshop,
  past: [Seating],
  apprentice: Size,
  department: Size,
) -> Bool {
  department < shop.departments.size
    and every earlier in shop.departments[department].prerequisites {
      still_owed(shop, past, apprentice, earlier) <= 0
    }
}

// A place in the department this week would cover one of the apprentice's required weeks.
pub spec fn could_use(shop: Workshop, past: [Seating], apprentice: Size, department: Size) -> Bool {
  may_enter(shop, past, apprentice, department)
    and still_owed(shop, past, apprentice, department) > 0
}

// The weeks at work before the exam, less the weeks that are still required.
pub spec fn time_to_spare(shop: Workshop, past: [Seating], apprentice: Size) -> Int {
  if apprentice >= shop.apprentices.size { return 0 }
  present_weeks_from(shop.apprentices[apprentice], past.size)
    - range_list(0, shop.departments.size).sum(each => still_owed(shop, past, apprentice, each))
}

// The weeks that the apprentice owes beyond those that they have at work. No places can help with
// those.
pub spec fn excess_weeks(apprentice: Apprentice) -> Int {
  max(apprentice.owed.sum() - present_weeks_from(apprentice, 0), 0)
}

// Whether `one` has a better claim to a contested place than `other`.
pub spec fn is_more_urgent(shop: Workshop, past: [Seating], one: Size, other: Size) -> Bool {
  if one >= shop.apprentices.size or other >= shop.apprentices.size { return false }
  (spare, other_spare) = (time_to_spare(shop, past, one), time_to_spare(shop, past, other))
  if spare != other_spare { return spare < other_spare }
  (exam, other_exam) =
    (time.epoch_day(shop.apprentices[one].exam), time.epoch_day(shop.apprentices[other].exam))
  if exam != other_exam { return exam < other_exam }
  if was_just_placed(past, one) != was_just_placed(past, other) {
    return was_just_placed(past, one)
  }

  one < other
}

// The apprentice had a place in the last of these weeks.
pub spec fn was_just_placed(weeks: [Seating], apprentice: Size) -> Bool {
  weeks.last() is some(seating) and apprentice < seating.size and seating[apprentice] is not none
}

// The weeks that the apprentice's required turn in the department has lasted so far, or 0 if they
// aren't in one. One that was under way at the start is counted on from its entered weeks.
pub spec fn turn_length(
  shop: Workshop,
  past: [Seating],
  apprentice: Size,
  department: Size,
) -> Int {
  run_length(shop, past, apprentice, department, entered_weeks(shop, apprentice, department))
}

// The weeks of the apprentice's current turn, if they were entered with one in the department.
pub spec fn entered_weeks(shop: Workshop, apprentice: Size, department: Size) -> Size {
  if apprentice >= shop.apprentices.size { return 0 }
  turn = shop.apprentices[apprentice].current_turn else return 0
  if turn.department == department { turn.weeks } else { 0 }
}

// The apprentice's run of weeks in the department at the end of these, if it was `at_start` weeks
// long before them. Trade school neither ends a run nor counts towards it.
pub spec fn run_length(
  shop: Workshop,
  past: [Seating],
  apprentice: Size,
  department: Size,
  at_start: Size,
) -> Int {
  claim result >= 0

  seating = past.last() else return at_start
  if apprentice >= shop.apprentices.size or apprentice >= seating.size { return 0 }
  before = run_length(shop, past[..past.size - 1], apprentice, department, at_start)
  if not is_present(shop.apprentices[apprentice], past.size - 1) { return before }
  if seating[apprentice] == department { before + 1 } else { 0 }
}

// The turn is still too short, would leave a short rest or has one of the longer holds, and the
// apprentice can go on with it.
pub spec fn holds_place(
  shop: Workshop,
  holds: Holds,
  past: [Seating],
  apprentice: Size,
  department: Size,
) -> Bool {
  if apprentice >= shop.apprentices.size or department >= shop.departments.size { return false }
  length = turn_length(shop, past, apprentice, department)
  owed = still_owed(shop, past, apprentice, department)
  shortest = shop.departments[department].shortest_turn
  length > 0
    and (length < shortest or owed < shortest or holds is :longer)
    and owed > 0
    and present_weeks_from(shop.apprentices[apprentice], past.size) > 0
    and has_prerequisites(shop, past, apprentice, department)
}

pub spec fn holds_from_school(
  shop: Workshop,
  holds: Holds,
  past: [Seating],
  apprentice: Size,
  department: Size,
) -> Bool {
  holds_place(shop, holds, past, apprentice, department)
    and not is_present(shop.apprentices[apprentice], past.size)
}

pub spec fn holders_at_school(
  shop: Workshop,
  holds: Holds,
  past: [Seating],
  department: Size,
) -> Int {
  range_list(0, shop.apprentices.size)
    .count(each => holds_from_school(shop, holds, past, each, department))
}

// Which of the six groups the apprentice is in, for the department's places.
pub spec fn priority_group(
  shop: Workshop,
  holds: Holds,
  past: [Seating],
  apprentice: Size,
  department: Size,
) -> Int {
  is_holder = holds_place(shop, holds, past, apprentice, department)
  is_away = holds_from_school(shop, holds, past, apprentice, department)
  if time_to_spare(shop, past, apprentice) <= 0 {
    return if is_away { 2 } else if is_holder { 1 } else { 3 }
  }

  if is_away { 5 } else if is_holder { 4 } else { 6 }
}

// Whether `one` comes before `other` for the department's places.
pub spec fn comes_before(
  shop: Workshop,
  holds: Holds,
  past: [Seating],
  department: Size,
  one: Size,
  other: Size,
) -> Bool {
  group = priority_group(shop, holds, past, one, department)
  other_group = priority_group(shop, holds, past, other, department)
  if group != other_group { group < other_group } else { is_more_urgent(shop, past, one, other) }
}

// The department's places, less one for each holder at school who comes before the apprentice.
pub spec fn places_within_reach(
  shop: Workshop,
  holds: Holds,
  past: [Seating],
  apprentice: Size,
  department: Size,
) -> Int {
  if department >= shop.departments.size { return 0 }
  shop.departments[department].places - range_list(0, shop.apprentices.size).count(each => {
    holds_from_school(shop, holds, past, each, department)
      and comes_before(shop, holds, past, department, each, apprentice)
  })
}

// Rules 1 to 4 and 12, for one week's required turns.
pub spec fn is_fair_week(shop: Workshop, holds: Holds, past: [Seating], seating: Seating) -> Bool {
  seating.size == shop.apprentices.size
    and (every number, department in shop.departments {
      occupied(seating, number) <= department.places
    })
    and (every apprentice, seat in seating {
      if seat is some(department) { could_use(shop, past, apprentice, department) }
    })
    and keeps_order(shop, holds, past, seating)
    and takes_held_places_last(shop, holds, past, seating)
    and overlooks_no_move(shop, holds, past, seating)
}

// Nobody gets a place that's held for someone at school who comes before them. And nobody at work
// loses the place that they hold, or goes without any that they could use, unless they're
// outranked.
pub spec fn keeps_order(shop: Workshop, holds: Holds, past: [Seating], seating: Seating) -> Bool {
  opaque
  every apprentice, seat in seating {
    every department in 0..shop.departments.size {
      if seat == department {
        occupied(seating, department)
          <= places_within_reach(shop, holds, past, apprentice, department)
      } else if could_use(shop, past, apprentice, department)
          and (seat is none or holds_place(shop, holds, past, apprentice, department)) {
        is_outranked(shop, holds, past, seating, apprentice, department)
      } else {
        true
      }
    }
  }
}

// Each of the department's places went to someone who comes before the apprentice, at work or at
// school.
pub spec fn is_outranked(
  shop: Workshop,
  holds: Holds,
  past: [Seating],
  seating: Seating,
  apprentice: Size,
  department: Size,
) -> Bool {
  occupied(seating, department) >= places_within_reach(shop, holds, past, apprentice, department)
    and every other, seat in seating {
      if seat == department {
        comes_before(shop, holds, past, department, other, apprentice)
      }
    }
}

// The department has a place that nobody holds, and that didn't go to someone more urgent.
pub spec fn has_open_place(
  shop: Workshop,
  holds: Holds,
  past: [Seating],
  seating: Seating,
  apprentice: Size,
  department: Size,
) -> Bool {
  if seating.size != shop.apprentices.size or department >= shop.departments.size { return false }
  everyone = range_list(0, seating.size)
  holders = everyone.count(each => holds_place(shop, holds, past, each, department))
  newcomers = everyone.count(each => {
    seating[each] == department
      and not holds_place(shop, holds, past, each, department)
      and is_more_urgent(shop, past, each, apprentice)
  })

  holders + newcomers < shop.departments[department].places
}

// Someone only gets a place that another holds if no department that they could use has an open
// one.
pub spec fn takes_held_places_last(
  shop: Workshop,
  holds: Holds,
  past: [Seating],
  seating: Seating,
) -> Bool {
  opaque
  every apprentice, seat in seating {
    if seat is some(taken)
        and not holds_place(shop, holds, past, apprentice, taken)
        and not has_open_place(shop, holds, past, seating, apprentice, taken) {
      every department in 0..shop.departments.size {
        if could_use(shop, past, apprentice, department) {
          not has_open_place(shop, holds, past, seating, apprentice, department)
        }
      }
    }
  }
}

// Nobody who could have a required turn this week has their exam in an earlier week.
pub spec fn has_next_exam(shop: Workshop, past: [Seating], apprentice: Size) -> Bool {
  apprentice < shop.apprentices.size and every number, other in shop.apprentices {
    every department in 0..shop.departments.size {
      if could_use(shop, past, number, department) {
        shop.apprentices[apprentice].exam_week <= other.exam_week
      }
    }
  }
}

// A place in the department would let the apprentice train, if this many others moved. Each of
// those leaves an open place for the one before, and none is a holder.
pub spec fn is_moves_away(
  shop: Workshop,
  holds: Holds,
  past: [Seating],
  seating: Seating,
  apprentice: Size,
  department: Size,
  moves: Size,
) -> Bool {
  decreases moves

  if moves == 0 { return could_use(shop, past, apprentice, department) }
  any mover, seat in seating {
    seat is some(left)
      and not holds_place(shop, holds, past, mover, left)
      and has_open_place(shop, holds, past, seating, mover, left)
      and could_use(shop, past, mover, department)
      and is_moves_away(shop, holds, past, seating, apprentice, left, moves - 1)
  }
}

// The apprentice waits although they have the next exam, or has taken a place that another holds.
pub spec fn needs_open_place(
  shop: Workshop,
  holds: Holds,
  past: [Seating],
  seating: Seating,
  apprentice: Size,
) -> Bool {
  if apprentice >= seating.size { return false }
  taken = seating[apprentice] else return has_next_exam(shop, past, apprentice)
  not holds_place(shop, holds, past, apprentice, taken)
    and not has_open_place(shop, holds, past, seating, apprentice, taken)
}

// Rule 12. No moves lead from someone who needs an open place to one that's empty, or that went to
// someone less urgent.
pub spec fn overlooks_no_move(
  shop: Workshop,
  holds: Holds,
  past: [Seating],
  seating: Seating,
) -> Bool {
  opaque
  every apprentice in 0..seating.size {
    every department in 0..shop.departments.size {
      every moves: Size {
        if needs_open_place(shop, holds, past, seating, apprentice)
            and is_moves_away(shop, holds, past, seating, apprentice, department, moves) {
          not has_open_place(shop, holds, past, seating, apprentice, department)
        }
      }
    }
  }
}
