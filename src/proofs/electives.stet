// The lemmas behind the claims in electives.stet. They carry what's proved of a contest, in terms
// of queues and choices, over to wishes.
part of electives

spec fn could_begin_now(booked: Bookings, apprentice: Size, department: Size) -> Bool {
  could_begin(booked.required.shop, booked.required.weeks, booked.weeks, apprentice, department)
}

spec fn resumes(booked: Bookings, apprentice: Size, department: Size) -> Bool {
  shop = booked.required.shop
  apprentice < shop.apprentices.size
    and department < shop.departments.size
    and booked.weeks.size < booked_until(shop, booked.weeks, apprentice, department)
    and is_present(shop.apprentices[apprentice], booked.weeks.size)
}

spec fn are_ends(ends: [List<Size>], booked: Bookings) -> Bool {
  shop = booked.required.shop
  ends.size == shop.departments.size and every department, row in ends {
    row.size == shop.apprentices.size and every apprentice, end in row {
      if could_begin_now(booked, apprentice, department) {
        end == elective_end(shop, booked.weeks, apprentice, department) and booked.weeks.size < end
      } else {
        end == 0
      }
    }
  }
}

spec fn are_open_wishes(choices: [Size], booked: Bookings, apprentice: Size) -> Bool {
  if apprentice >= booked.required.shop.apprentices.size { return false }
  wishes = booked.required.shop.apprentices[apprentice].wishes
  (every department: Size {
    choices.has(department)
      == (could_begin_now(booked, apprentice, department)
        or resumes(booked, apprentice, department))
  })
    and (every department in choices {
      if resumes(booked, apprentice, department) { choices.size == 1 }
    })
    and every at, wish in wishes {
      every seat: Size? {
        if could_begin_now(booked, apprentice, wish.department)
            and is_passed_over(wishes, at, seat) {
          is_preferred(choices, wish.department, seat)
        }
      }
    }
}

// The contest is that of the week after those that are booked.
spec fn is_contest_of(booked: Bookings, turns: Contest) -> Bool {
  is_well_formed(turns)
    and turns.week == booked.weeks.size
    and turns.week < booked.required.weeks.size
    and turns.choices.size == booked.required.shop.apprentices.size
    and bookings.are_unbooked(turns.places, booked.required, booked.weeks)
    and are_ends(turns.ends, booked)
    and (every department, queue in turns.queues { is_queue_for(department, booked.weeks, queue) })
    and every apprentice, open in turns.choices { are_open_wishes(open, booked, apprentice) }
}

spec fn is_among_choices(seating: Seating, turns: Contest) -> Bool {
  seating.size == turns.choices.size and every apprentice, seat in seating {
    if seat is some(department) { turns.choices[apprentice].has(department) }
  }
}

proof fn counts_agree(
  booked: Bookings,
  turns: Contest,
  seating: Seating,
  department: Size,
  week: Size,
) {
  require is_contest_of(booked, turns),
    is_among_choices(seating, turns),
    department < turns.places.size,
    turns.week <= week

  spec shop = booked.required.shop
  spec ends = turns.ends[department]
  claim every each in 0..seating.size {
    begins_turn_over(shop, booked.weeks, seating, week, each, department)
      == (seating[each] == department and week < ends[each])
  }

  claim taken(seating, department, ends, week)
    == new_turns_over(shop, booked.weeks, seating, week, department)
}

proof fn shut_out_is_crowded_out(
  booked: Bookings,
  turns: Contest,
  seating: Seating,
  department: Size,
  at: Size,
) {
  require is_contest_of(booked, turns),
    is_among_choices(seating, turns),
    department < turns.places.size

  spec shop = booked.required.shop
  spec queue = turns.queues[department]
  spec ends = turns.ends[department]

  require at < queue.size, could_begin_now(booked, queue[at], department)

  claim is_shut_out(seating, turns, department, at) == is_crowded_out(
    shop,
    booked.required.method.holds,
    booked.required.weeks,
    booked.weeks,
    seating,
    queue[at],
    department,
  )

  prove every behind in at..queue.size {
    not is_ahead_for(department, booked.weeks, queue[behind], queue[at])
  } by {
    only_one_is_ahead(booked.weeks, queue[behind], queue[at])
  }

  prove every week in turns.week..booked.required.weeks.size {
    taken(seating, department, ends, week)
        == new_turns_over(shop, booked.weeks, seating, week, department)
      and (every behind in at..queue.size {
        seating[queue[behind]] != department or ends[queue[behind]] <= week
      })
        == every other in 0..seating.size {
          if begins_turn_over(shop, booked.weeks, seating, week, other, department) {
            is_ahead_for(department, booked.weeks, other, queue[at])
          }
        }
  } by {
    counts_agree(booked, turns, seating, department, week)
  }
}

proof fn only_one_is_ahead(past: [Seating], one: Size, other: Size) {
  claim not (is_ahead(past, one, other) and is_ahead(past, other, one))
}

proof fn stable_is_in_turn(booked: Bookings, turns: Contest, seating: Seating) {
  require is_contest_of(booked, turns), is_stable(seating, turns)

  spec shop = booked.required.shop
  spec required = booked.required.weeks
  claim keeps_turns_whole(shop, booked.required.method.holds, required, booked.weeks, seating)
  claim is_shared_in_turn(shop, booked.required.method.holds, required, booked.weeks, seating)

  prove every apprentice in 0..seating.size {
    every department in 0..turns.places.size {
      if is_preferred(turns.choices[apprentice], department, seating[apprentice]) {
        could_begin_now(booked, apprentice, department)
          and is_crowded_out(
            shop, booked.required.method.holds, required, booked.weeks, seating, apprentice,
            department,
          )
      }
    }
  } by {
    if turns.queues[department].find(apprentice) is some(at) {
      prove is_shut_out(seating, turns, department, at)
      shut_out_is_crowded_out(booked, turns, seating, department, at)
    }
  }

  prove every apprentice in 0..seating.size {
    every department in 0..turns.places.size {
      if resumes(booked, apprentice, department) { seating[apprentice] == department }
    }
  } by {
    prove are_open_wishes(turns.choices[apprentice], booked, apprentice)
  }

  prove every department in 0..turns.places.size {
    every week in turns.week..required.size {
      new_turns_over(shop, booked.weeks, seating, week, department) <= unbooked_places(
        shop, booked.required.method.holds, required, booked.weeks, week, department,
      )
    }
  } by {
    counts_agree(booked, turns, seating, department, week)
  }
}

proof fn in_turn_is_stable(booked: Bookings, turns: Contest, seating: Seating) {
  spec shop = booked.required.shop

  require is_contest_of(booked, turns)
  require keeps_turns_whole(
    shop, booked.required.method.holds, booked.required.weeks, booked.weeks, seating,
  )
  require is_shared_in_turn(
    shop, booked.required.method.holds, booked.required.weeks, booked.weeks, seating,
  )

  claim is_stable(seating, turns)

  prove every department in 0..turns.places.size { fits(seating, turns, department) } by {
    prove every week in turns.week..turns.places[department].size {
      taken(seating, department, turns.ends[department], week) <= turns.places[department][week]
    } by {
      counts_agree(booked, turns, seating, department, week)
    }
  }

  prove every department, queue in turns.queues {
    every at, apprentice in queue {
      if is_preferred(turns.choices[apprentice], department, seating[apprentice]) {
        is_shut_out(seating, turns, department, at)
      }
    }
  } by {
    preferred_is_passed_over(
      turns.choices[apprentice],
      booked,
      apprentice,
      department,
      seating[apprentice],
    )
    shut_out_is_crowded_out(booked, turns, seating, department, at)
  }
}

proof fn preferred_is_passed_over(
  choices: [Size],
  booked: Bookings,
  apprentice: Size,
  department: Size,
  seat: Size?,
) {
  require are_open_wishes(choices, booked, apprentice),
    could_begin_now(booked, apprentice, department)
  require is_preferred(choices, department, seat), if seat is some(given) { choices.has(given) }

  spec wishes = booked.required.shop.apprentices[apprentice].wishes
  claim any at, wish in wishes {
    wish.department == department and is_passed_over(wishes, at, seat)
  }

  if wishes.find_where(wish => wish.department == department) is some(at) {
    prove every earlier in 0..at { seat != wishes[earlier].department } by {
      if seat == wishes[earlier].department { prove is_passed_over(wishes, earlier, department) }
    }
  }
}

proof fn highest_is_best(booked: Bookings, turns: Contest, seating: Seating) {
  spec shop = booked.required.shop
  spec required = booked.required.weeks

  require is_contest_of(booked, turns),
    is_highest(seating, turns),
    keeps_turns_whole(shop, booked.required.method.holds, required, booked.weeks, seating)

  claim is_best_sharing(shop, booked.required.method.holds, required, booked.weeks, seating)

  prove every other: Seating {
    if keeps_turns_whole(shop, booked.required.method.holds, required, booked.weeks, other)
        and is_shared_in_turn(shop, booked.required.method.holds, required, booked.weeks, other) {
      is_stable(other, turns)
    }
  } by {
    in_turn_is_stable(booked, turns, other)
  }
}

proof fn one_week_later(past: [Seating], seating: Seating, apprentice: Size, department: Size) {
  require apprentice < seating.size
  claim last_week_in(past + [seating], apprentice, department)
    == if seating[apprentice] == department {
      past.size
    } else {
      last_week_in(past, apprentice, department)
    }
}
