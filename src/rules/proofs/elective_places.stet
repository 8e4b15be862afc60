// The lemmas behind the rules in elective_places.stet.
part of elective_places

proof fn the_outranked_leave_no_place(
  shop: Workshop,
  holds: Holds,
  past: [Seating],
  seating: Seating,
  waiting: Size,
  department: Size,
) {
  require is_fair_week(shop, holds, past, seating),
    could_use(shop, past, waiting, department),
    seating[waiting] is none
  claim occupied(seating, department) + holders_at_school(shop, holds, past, department)
    >= shop.departments[department].places

  prove is_outranked(shop, holds, past, seating, waiting, department)
}

proof fn the_served_stay_behind(
  past: [Seating],
  department: Size,
  served: Size,
  served_week: Size,
  waiting: Size,
) {
  require served_week < past.size,
    every seating in past { served < seating.size and waiting < seating.size }
  require past[served_week][served] == department
  require every since in served_week..past.size { past[since][waiting] != department }
  claim last_week_in(past, waiting, department)
    < served_week
    <= last_week_in(past, served, department)

  if served_week < past.size - 1 {
    the_served_stay_behind(past[..past.size - 1], department, served, served_week, waiting)
  }
}

// The two counts agree because nobody has an elective where they could cover a required week.
proof fn places_are_kept_for_those_left_out(plan: Plan, week: Size, department: Size) {
  require week < plan.required.size

  spec everyone = range_list(0, plan.shop.apprentices.size)
  claim everyone.count(each => is_left_out(plan, each, week, department))
    == everyone.count(each => needs_kept_place(plan.shop, plan.required, week, each, department))

  prove every each in 0..plan.shop.apprentices.size {
    if plan.elective[week][each] == department {
      not could_use(plan.shop, plan.required[..week], each, department)
    }
  } by {
    if could_use(plan.shop, plan.required[..week], each, department) {
      the_outranked_leave_no_place(
        plan.shop,
        plan.holds,
        plan.required[..week],
        plan.required[week],
        each,
        department,
      )
    }
  }

  count_same(
    everyone,
    each => is_left_out(plan, each, week, department),
    each => needs_kept_place(plan.shop, plan.required, week, each, department),
  )
}
