// The lemmas behind the rules in whole_turns.stet.
part of whole_turns

spec fn are_fair(shop: Workshop, holds: Holds, past: [Seating]) -> Bool {
  every week, seating in past { is_fair_week(shop, holds, past[..week], seating) }
}

proof fn turn_was_allowed(
  shop: Workshop,
  holds: Holds,
  past: [Seating],
  apprentice: Size,
  department: Size,
) {
  require are_fair(shop, holds, past), department < shop.departments.size
  claim if turn_length(shop, past, apprentice, department) > 0
      and (not is_from_before_start(shop, past, apprentice, department)
        or is_possible_turn(shop, holds, apprentice, department)) {
    shop.departments[department].places > 0
      and has_prerequisites(shop, past, apprentice, department)
  }

  if not past.is_empty() {
    turn_was_allowed(shop, holds, past[..past.size - 1], apprentice, department)
  }
}

proof fn school_changes_nothing(
  shop: Workshop,
  holds: Holds,
  past: [Seating],
  apprentice: Size,
  department: Size,
) {
  require are_fair(shop, holds, past), apprentice < shop.apprentices.size
  require every week in 0..past.size { not is_present(shop.apprentices[apprentice], week) }
  claim turn_length(shop, past, apprentice, department)
    == entered_weeks(shop, apprentice, department)
  claim weeks_spent(past, apprentice, department) == 0

  if not past.is_empty() {
    school_changes_nothing(shop, holds, past[..past.size - 1], apprentice, department)
  }
}

spec fn is_holder_with_time_to_spare(
  shop: Workshop,
  holds: Holds,
  past: [Seating],
  apprentice: Size,
  department: Size,
) -> Bool {
  holds_place(shop, holds, past, apprentice, department)
    and time_to_spare(shop, past, apprentice) > 0
}

spec fn holders_with_time_to_spare(
  shop: Workshop,
  holds: Holds,
  past: [Seating],
  department: Size,
) -> Int {
  range_list(0, shop.apprentices.size)
    .count(each => is_holder_with_time_to_spare(shop, holds, past, each, department))
}

// A department can have more holders than places, but not counting only those with time to spare,
// unless too many were entered and no other has joined them.
spec fn do_holders_fit(shop: Workshop, holds: Holds, past: [Seating], department: Size) -> Bool {
  if department >= shop.departments.size { return false }
  places = shop.departments[department].places
  holders_with_time_to_spare(shop, holds, past, department) <= places
    or (holders_at_start(shop, holds, department) > places
      and every each in 0..shop.apprentices.size {
        if is_holder_with_time_to_spare(shop, holds, past, each, department) {
          is_from_before_start(shop, past, each, department)
        }
      })
}

proof fn holders_with_time_to_spare_fit(
  shop: Workshop,
  holds: Holds,
  past: [Seating],
  department: Size,
) {
  require are_fair(shop, holds, past), department < shop.departments.size
  claim do_holders_fit(shop, holds, past, department)

  if past.last() is some(seating) {
    holders_with_time_to_spare_fit(shop, holds, past[..past.size - 1], department)
    they_still_fit(shop, holds, past[..past.size - 1], seating, department)
  }
}

// Someone with time to spare only joins them once all the holders have a place.
proof fn they_still_fit(
  shop: Workshop,
  holds: Holds,
  past: [Seating],
  seating: Seating,
  department: Size,
) {
  require is_fair_week(shop, holds, past, seating), department < shop.departments.size
  require do_holders_fit(shop, holds, past, department)

  spec later = past + [seating]
  claim do_holders_fit(shop, holds, later, department)

  spec everyone = range_list(0, shop.apprentices.size)
  prove every each in 0..seating.size {
    if is_holder_with_time_to_spare(shop, holds, later, each, department) {
      time_to_spare(shop, past, each) > 0
        and (seating[each] == department or holds_from_school(shop, holds, past, each, department))
        and is_from_before_start(shop, later, each, department)
          == is_from_before_start(shop, past, each, department)
    }
  } by {
    a_week_later(shop, past, seating, each, department, entered_weeks(shop, each, department))
    spare_time_never_grows(shop, holds, past, seating, each)
  }

  if everyone.find_where(
    each => is_holder_with_time_to_spare(shop, holds, later, each, department)
      and not holds_place(shop, holds, past, each, department)
  ) is some(newcomer) {
    prove occupied(seating, department)
      <= places_within_reach(shop, holds, past, newcomer, department)
    prove every each in 0..seating.size {
      if is_holder_with_time_to_spare(shop, holds, later, each, department) {
        seating[each] == department
          or (holds_from_school(shop, holds, past, each, department)
            and comes_before(shop, holds, past, department, each, newcomer))
      }
    }

    prove holders_with_time_to_spare(shop, holds, later, department)
      <= occupied(seating, department) + everyone.count(
        each => holds_from_school(shop, holds, past, each, department)
          and comes_before(shop, holds, past, department, each, newcomer)
      )
  } else {
    prove every each in 0..seating.size {
      if is_holder_with_time_to_spare(shop, holds, later, each, department) {
        is_holder_with_time_to_spare(shop, holds, past, each, department)
      }
    }
  }
}

proof fn a_week_later(
  shop: Workshop,
  past: [Seating],
  seating: Seating,
  apprentice: Size,
  department: Size,
  at_start: Size,
) {
  require apprentice < seating.size, apprentice < shop.apprentices.size

  spec length = run_length(shop, past, apprentice, department, at_start)
  spec is_there = seating[apprentice] == department
  spec is_at_work = is_present(shop.apprentices[apprentice], past.size)
  claim run_length(shop, past + [seating], apprentice, department, at_start)
    == if not is_at_work { length } else if is_there { length + 1 } else { 0 }
  claim weeks_spent(past + [seating], apprentice, department)
    == weeks_spent(past, apprentice, department) + Int(is_there)
  claim present_weeks_from(shop.apprentices[apprentice], past.size + 1)
    == present_weeks_from(shop.apprentices[apprentice], past.size) - Int(is_at_work)
}

proof fn spare_time_never_grows(
  shop: Workshop,
  holds: Holds,
  past: [Seating],
  seating: Seating,
  apprentice: Size,
) {
  require is_fair_week(shop, holds, past, seating), apprentice < seating.size
  claim time_to_spare(shop, past + [seating], apprentice) <= time_to_spare(shop, past, apprentice)

  spec departments = range_list(0, shop.departments.size)
  if seating[apprentice] is some(department) {
    sum_differs_at(
      departments,
      department,
      each => still_owed(shop, past + [seating], apprentice, each),
      each => still_owed(shop, past, apprentice, each),
    )
  } else {
    sum_same(
      departments,
      each => still_owed(shop, past + [seating], apprentice, each),
      each => still_owed(shop, past, apprentice, each),
    )
  }
}

proof fn holders_only_yield_to_no_time_to_spare(
  shop: Workshop,
  holds: Holds,
  past: [Seating],
  seating: Seating,
  holder: Size,
  department: Size,
) {
  require is_fair_week(shop, holds, past, seating),
    could_use(shop, past, holder, department),
    holds_place(shop, holds, past, holder, department)
  require seating[holder] != department, shop.departments[department].places > 0
  require if is_holder_with_time_to_spare(shop, holds, past, holder, department) {
    holders_with_time_to_spare(shop, holds, past, department) <= shop.departments[department].places
  }

  claim any other, seat in seating {
    other != holder
      and time_to_spare(shop, past, other) <= 0
      and (seat == department or holds_from_school(shop, holds, past, other, department))
  }

  spec everyone = range_list(0, seating.size)
  spec winners = everyone.count(
    each => (seating[each] == department or holds_from_school(shop, holds, past, each, department))
      and comes_before(shop, holds, past, department, each, holder)
  )
  prove is_outranked(shop, holds, past, seating, holder, department)

  prove winners
    == occupied(seating, department) + everyone.count(
      each => holds_from_school(shop, holds, past, each, department)
        and comes_before(shop, holds, past, department, each, holder)
    )
  if every other, seat in seating {
    other == holder
      or time_to_spare(shop, past, other) > 0
      or not (seat == department or holds_from_school(shop, holds, past, other, department))
  } {
    prove every each, seat in seating {
      if (seat == department or holds_from_school(shop, holds, past, each, department))
          and comes_before(shop, holds, past, department, each, holder) {
        each != holder
          and is_holder_with_time_to_spare(shop, holds, past, each, department)
          and is_holder_with_time_to_spare(shop, holds, past, holder, department)
      }
    }

    prove winners <= everyone.count(
      each => each != holder and is_holder_with_time_to_spare(shop, holds, past, each, department)
    )
    prove is_holder_with_time_to_spare(shop, holds, past, holder, department)
    count_differs_at(
      everyone,
      holder,
      each => each != holder and is_holder_with_time_to_spare(shop, holds, past, each, department),
      each => is_holder_with_time_to_spare(shop, holds, past, each, department),
    )
  }
}

// The weeks at work that are left of the apprentice's elective turn in the department.
spec fn weeks_booked(shop: Workshop, past: [Seating], apprentice: Size, department: Size) -> Int {
  end = booked_until(shop, past, apprentice, department)
  if apprentice >= shop.apprentices.size or end <= past.size { return 0 }
  present_weeks_from(shop.apprentices[apprentice], past.size)
    - present_weeks_from(shop.apprentices[apprentice], end)
}

// A turn that has begun is booked for long enough to be whole, or to complete the wish.
spec fn is_enough_booked(
  shop: Workshop,
  past: [Seating],
  apprentice: Size,
  department: Size,
) -> Bool {
  length = run_length(shop, past, apprentice, department, at_start: 0)
  department < shop.departments.size
    and ((length == 0 and booked_until(shop, past, apprentice, department) <= past.size)
      or weeks_booked(shop, past, apprentice, department) >= min(
        shop.departments[department].shortest_turn - length,
        wish_left(shop, past, apprentice, department),
      ))
}

proof fn enough_is_booked(plan: Plan, week: Size, apprentice: Size, department: Size) {
  require week <= plan.elective.size,
    apprentice < plan.shop.apprentices.size,
    department < plan.shop.departments.size
  claim is_enough_booked(plan.shop, plan.elective[..week], apprentice, department)

  if week > 0 {
    enough_is_booked(plan, week - 1, apprentice, department)
    enough_stays_booked(
      plan.shop,
      plan.holds,
      plan.required,
      plan.elective[..week - 1],
      plan.elective[week - 1],
      apprentice,
      department,
    )
  }
}

proof fn enough_stays_booked(
  shop: Workshop,
  holds: Holds,
  required: [Seating],
  past: [Seating],
  seating: Seating,
  apprentice: Size,
  department: Size,
) {
  require keeps_turns_whole(shop, holds, required, past, seating), apprentice < seating.size
  require is_enough_booked(shop, past, apprentice, department)
  claim is_enough_booked(shop, past + [seating], apprentice, department)

  a_week_later(shop, past, seating, apprentice, department, at_start: 0)
}
