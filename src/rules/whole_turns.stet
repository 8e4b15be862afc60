// Rules 10 and 11 of NOTES.md: no turn is cut short.
part proofs/whole_turns

import ../method { Holds }
import ../places { Seating }
import ../plan { Plan }
import ../terms/elective_turns { booked_until, keeps_turns_whole, wish_left }
import ../terms/required_turns {
  comes_before, could_use, entered_weeks, has_prerequisites, holds_from_school, holds_place,
  is_fair_week, is_outranked, is_present, occupied, places_within_reach, present_weeks_from,
  run_length, still_owed, time_to_spare, turn_length, weeks_spent,
}
import ../workshop { RequiredTurn, Workshop }

// Rule 10. A required turn that's still too short goes on in the next week at work, unless it has
// completed the requirement, or someone else with no time to spare has a place there. Only a
// current turn can also end because the entries left no way to carry it on.
pub proof fn no_required_turn_is_cut_short(
  plan: Plan,
  week: Size,
  apprentice: Size,
  department: Size,
) {
  require week < plan.required.size,
    apprentice < plan.shop.apprentices.size,
    department < plan.shop.departments.size

  spec past = plan.required[..week]

  require 0
    < turn_length(plan.shop, past, apprentice, department)
    < plan.shop.departments[department].shortest_turn
  require is_present(plan.shop.apprentices[apprentice], week)

  claim plan.required[week][apprentice] == department
    or still_owed(plan.shop, past, apprentice, department) <= 0
    or is_needed_by_another(plan, week, apprentice, department)
    or (is_from_before_start(plan.shop, past, apprentice, department)
      and not is_possible_turn(plan.shop, plan.holds, apprentice, department))

  if plan.required[week][apprentice] != department
      and still_owed(plan.shop, past, apprentice, department) > 0
      and (not is_from_before_start(plan.shop, past, apprentice, department)
        or is_possible_turn(plan.shop, plan.holds, apprentice, department)) {
    turn_was_allowed(plan.shop, plan.holds, past, apprentice, department)
    holders_with_time_to_spare_fit(plan.shop, plan.holds, past, department)
    holders_only_yield_to_no_time_to_spare(
      plan.shop,
      plan.holds,
      past,
      plan.required[week],
      apprentice,
      department,
    )
  }
}

// Someone else, with no time to spare, has a place there that week or holds one from school.
pub spec fn is_needed_by_another(
  plan: Plan,
  week: Size,
  apprentice: Size,
  department: Size,
) -> Bool {
  week < plan.required.size and any other, seat in plan.required[week] {
    other != apprentice
      and time_to_spare(plan.shop, plan.required[..week], other) <= 0
      and (seat == department
        or holds_from_school(plan.shop, plan.holds, plan.required[..week], other, department))
  }
}

// The apprentice's turn has lasted longer than all their planned weeks there.
pub spec fn is_from_before_start(
  shop: Workshop,
  past: [Seating],
  apprentice: Size,
  department: Size,
) -> Bool {
  turn_length(shop, past, apprentice, department) > weeks_spent(past, apprentice, department)
}

// At the start, the apprentice has completed the department's prerequisites, and it has a place for
// each of its holders. Otherwise rule 1 or rule 3 may end the turn.
pub spec fn is_possible_turn(
  shop: Workshop,
  holds: Holds,
  apprentice: Size,
  department: Size,
) -> Bool {
  has_prerequisites(shop, [], apprentice, department)
    and shop.departments[department].places > 0
    and holders_at_start(shop, holds, department) <= shop.departments[department].places
}

pub spec fn holders_at_start(shop: Workshop, holds: Holds, department: Size) -> Int {
  range_list(0, shop.apprentices.size).count(each => holds_place(shop, holds, [], each, department))
}

// Rule 10, for a current turn. One that's too short, or would leave a short rest, goes on in the
// first week at work, unless someone else with no time to spare has a place there.
pub proof fn the_current_turn_is_carried_on(
  plan: Plan,
  week: Size,
  apprentice: Size,
  turn: RequiredTurn,
) {
  require apprentice < plan.shop.apprentices.size

  spec entry = plan.shop.apprentices[apprentice]

  require entry.current_turn == turn,
    is_possible_turn(plan.shop, plan.holds, apprentice, turn.department)
  require entry.owed[turn.department] > 0
  require min(turn.weeks, entry.owed[turn.department])
    < plan.shop.departments[turn.department].shortest_turn
  require is_present(entry, week), every earlier in 0..week { not is_present(entry, earlier) }

  claim plan.required[week][apprentice] == turn.department
    or is_needed_by_another(plan, week, apprentice, turn.department)

  spec past = plan.required[..week]
  school_changes_nothing(plan.shop, plan.holds, past, apprentice, turn.department)
  if plan.required[week][apprentice] != turn.department {
    turn_was_allowed(plan.shop, plan.holds, past, apprentice, turn.department)
    holders_with_time_to_spare_fit(plan.shop, plan.holds, past, turn.department)
    holders_only_yield_to_no_time_to_spare(
      plan.shop,
      plan.holds,
      past,
      plan.required[week],
      apprentice,
      turn.department,
    )
  }
}

// Rule 11. An elective turn that's still too short, and hasn't completed the wish, has a week
// at work left before the exam, and goes on in the next one.
pub proof fn no_elective_turn_is_cut_short(
  plan: Plan,
  week: Size,
  apprentice: Size,
  department: Size,
) {
  require week <= plan.elective.size,
    apprentice < plan.shop.apprentices.size,
    department < plan.shop.departments.size

  spec past = plan.elective[..week]

  require 0
    < run_length(plan.shop, past, apprentice, department, at_start: 0)
    < plan.shop.departments[department].shortest_turn
  require wish_left(plan.shop, past, apprentice, department) > 0

  claim present_weeks_from(plan.shop.apprentices[apprentice], week) > 0
  claim if is_present(plan.shop.apprentices[apprentice], week) {
    plan.elective[week][apprentice] == department
  }

  enough_is_booked(plan, week, apprentice, department)
}
