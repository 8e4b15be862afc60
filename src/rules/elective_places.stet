// Rules 5 and 8 of NOTES.md: which places go to electives, and who gets them.
part proofs/elective_places

import ../method { Holds }
import ../places { Seating }
import ../plan { Plan }
import ../terms/elective_turns {
  booked_until, could_begin, elective_end, falls_behind, is_crowded_out, is_passed_over,
  last_week_in, needs_kept_place, new_turns_over, unbooked_places,
}
import ../terms/required_turns {
  could_use, holders_at_school, is_fair_week, is_outranked, occupied, still_owed,
}
import ../workshop { Workshop }
import ./weekly_tables { is_in }

spec fn empty_places(plan: Plan, week: Size, department: Size) -> Int {
  if week >= plan.required.size or department >= plan.shop.departments.size { return 0 }
  plan.shop.departments[department].places
    - occupied(plan.required[week], department)
    - occupied(plan.elective[week], department)
}

// The apprentice falls behind, and could cover a required week in the department, but isn't in it.
spec fn is_left_out(plan: Plan, apprentice: Size, week: Size, department: Size) -> Bool {
  week < plan.required.size
    and falls_behind(plan.shop, plan.required, apprentice)
    and could_use(plan.shop, plan.required[..week], apprentice, department)
    and not is_in(plan, apprentice, week, department)
}

// Anyone who could have used an elective's place is covering a requirement that week. The
// department also has an empty place for each of them who is elsewhere and falls behind, and for
// each of its holders who is at school.
pub proof fn no_elective_takes_a_needed_place(
  plan: Plan,
  week: Size,
  department: Size,
  other: Size,
) {
  require week < plan.elective.size, plan.elective[week].has(department)
  require could_use(plan.shop, plan.required[..week], other, department)
  claim plan.required[week][other] is not none
  claim empty_places(plan, week, department)
    >= holders_at_school(plan.shop, plan.holds, plan.required[..week], department)
      + range_list(0, plan.shop.apprentices.size)
        .count(each => is_left_out(plan, each, week, department))

  places_are_kept_for_those_left_out(plan, week, department)
  if plan.required[week][other] is none {
    the_outranked_leave_no_place(
      plan.shop,
      plan.holds,
      plan.required[..week],
      plan.required[week],
      other,
      department,
    )
  }
}

// Whatever else is closed, an empty place is kept for anyone who could have used an elective's
// place, and goes on to miss a week in that very department.
pub proof fn a_place_is_kept_where_a_week_is_missed(
  plan: Plan,
  week: Size,
  department: Size,
  other: Size,
) {
  require week < plan.elective.size, plan.elective[week].has(department)
  require could_use(plan.shop, plan.required[..week], other, department)
  require still_owed(plan.shop, plan.required, other, department) > 0
  claim plan.required[week][other] == department
    or empty_places(plan, week, department)
      > holders_at_school(plan.shop, plan.holds, plan.required[..week], department)

  prove every earlier in plan.shop.departments[department].prerequisites {
    still_owed(plan.shop, plan.required, other, earlier) <= 0
  }

  if plan.required[week][other] != department {
    prove needs_kept_place(plan.shop, plan.required, week, other, department)
    count_range(
      range_list(0, plan.shop.apprentices.size),
      each => needs_kept_place(plan.shop, plan.required, week, each, department),
    )
    prove range_list(0, plan.shop.apprentices.size)[other] == other
  }
}

// If a free apprentice goes without a department where they could begin a turn, then in some week
// of that turn each of its places is in a required turn, held for someone at school, booked for an
// elective turn, or kept for a different apprentice who is left out.
pub proof fn no_wish_waits_beside_a_spare_place(
  plan: Plan,
  week: Size,
  department: Size,
  waiting: Size,
) {
  require week < plan.elective.size
  require could_begin(plan.shop, plan.required, plan.elective[..week], waiting, department)
  require plan.elective[week][waiting] is none
  claim any full in week..elective_end(plan.shop, plan.elective[..week], waiting, department) {
    is_spoken_for(plan, full, department, week, waiting)
  }

  spec past = plan.elective[..week]
  prove is_crowded_out(
    plan.shop,
    plan.holds,
    plan.required,
    past,
    plan.elective[week],
    waiting,
    department,
  )
  prove every full in week..elective_end(plan.shop, past, waiting, department) {
    if new_turns_over(plan.shop, past, plan.elective[week], full, department)
        == unbooked_places(plan.shop, plan.holds, plan.required, past, full, department) {
      is_spoken_for(plan, full, department, week, waiting)
    }
  } by {
    places_are_kept_for_those_left_out(plan, full, department)
    if is_left_out(plan, waiting, full, department) {
      the_outranked_leave_no_place(
        plan.shop,
        plan.holds,
        plan.required[..full],
        plan.required[full],
        waiting,
        department,
      )
    } else {
      count_same(
        range_list(0, plan.shop.apprentices.size),
        other => is_left_out(plan, other, full, department),
        other => other != waiting and is_left_out(plan, other, full, department),
      )
    }
  }
}

// None of the department's places that week is left for `waiting`, after the electives that began
// up to the week `now`.
spec fn is_spoken_for(plan: Plan, week: Size, department: Size, now: Size, waiting: Size) -> Bool {
  if not now <= week < plan.required.size or department >= plan.shop.departments.size {
    return false
  }

  everyone = range_list(0, plan.shop.apprentices.size)
  plan.shop.departments[department].places
    <= occupied(plan.required[week], department)
      + holders_at_school(plan.shop, plan.holds, plan.required[..week], department)
      + everyone.count(
        each => week < booked_until(plan.shop, plan.elective[..now], each, department)
      )
      + new_turns_over(plan.shop, plan.elective[..now], plan.elective[now], week, department)
      + everyone.count(each => each != waiting and is_left_out(plan, each, week, department))
}

// Nobody begins a second elective turn in a department while a free apprentice is waiting for it,
// whatever electives either of them has had elsewhere, unless it ends before theirs would. To be
// waiting is to get a lower wish than the one at `at`, or none.
pub proof fn nobody_is_served_twice_while_another_waits(
  plan: Plan,
  week: Size,
  served: Size,
  served_week: Size,
  waiting: Size,
  at: Size,
) {
  require served_week < week < plan.elective.size
  require served < plan.shop.apprentices.size, waiting < plan.shop.apprentices.size
  require is_passed_over(plan.shop.apprentices[waiting].wishes, at, plan.elective[week][waiting])

  spec wish = plan.shop.apprentices[waiting].wishes[at]
  spec past = plan.elective[..week]

  require could_begin(plan.shop, plan.required, past, waiting, wish.department)
  require plan.elective[served_week][served] == wish.department
  require every since in served_week..week { plan.elective[since][waiting] != wish.department }

  claim plan.elective[week][served] != wish.department
    or week < booked_until(plan.shop, past, served, wish.department)
    or elective_end(plan.shop, past, served, wish.department)
      < elective_end(plan.shop, past, waiting, wish.department)

  the_served_stay_behind(past, wish.department, served, served_week, waiting)
  prove is_crowded_out(
    plan.shop,
    plan.holds,
    plan.required,
    past,
    plan.elective[week],
    waiting,
    wish.department,
  )
}
