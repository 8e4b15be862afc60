// The lemmas behind the claims in electives.stet. They carry what's proved of a contest, in terms
// of queues and choices, over to wishes.
part of electives

// The queues, the choices and the capacity are those of the week after the `past` ones.
spec fn is_contest_of(required: Rota, past: [Seating], turns: Contest) -> Bool {
  is_well_formed(turns)
    and turns.choices.size == required.shop.apprentices.size
    and turns.places.size == required.shop.departments.size
    and (every department, queue in turns.queues { is_queue_for(department, past, queue) })
    and (every department, weekly in turns.places {
      weekly.get(past.size) == vacancies(required.shop, required.weeks, past.size, department)
    })
    and every apprentice, open in turns.choices {
      are_open_wishes(open, required, past, apprentice)
    }
}

spec fn are_open_wishes(
  choices: [Size],
  required: Rota,
  past: [Seating],
  apprentice: Size,
) -> Bool {
  keeps_wish_order(choices, required, past, apprentice) and every department: Size {
    choices.has(department)
      == could_elect(required.shop, required.weeks, past, apprentice, department)
  }
}

proof fn stable_is_in_turn(required: Rota, past: [Seating], turns: Contest, seating: Seating) {
  require is_contest_of(required, past, turns)
  require is_stable(seating, turns)
  claim is_fair_elective_week(required.shop, required.weeks, past, seating)
  claim is_shared_in_turn(required.shop, required.weeks, past, seating)

  prove every apprentice, seat in seating {
    every department in 0..turns.places.size {
      if is_preferred(turns.choices[apprentice], department, seat) {
        occupied(seating, department) == turns.places[department][past.size]
          and every holder, held in seating {
            if held == department { is_ahead_for(department, past, holder, apprentice) }
          }
      }
    }
  } by {
    if turns.queues[department].find(apprentice) is some(at) {
      holders_are_ahead(department, past, turns.queues[department], at, seating)
    }
  }
}

proof fn holders_are_ahead(
  department: Size,
  past: [Seating],
  queue: [Size],
  at: Size,
  seating: Seating,
) {
  require is_queue_of(queue, seating.size), is_queue_for(department, past, queue), at < queue.size
  claim (every behind in at..queue.size { seating[queue[behind]] != department })
    == every holder, held in seating {
      if held == department { is_ahead_for(department, past, holder, queue[at]) }
    }

  prove every behind in at..queue.size {
    not is_ahead_for(department, past, queue[behind], queue[at])
  } by {
    only_one_is_ahead(past, queue[behind], queue[at])
  }
}

proof fn only_one_is_ahead(past: [Seating], one: Size, other: Size) {
  claim not (is_ahead(past, one, other) and is_ahead(past, other, one))
}

proof fn in_turn_is_stable(required: Rota, past: [Seating], turns: Contest, seating: Seating) {
  require is_contest_of(required, past, turns)
  require is_fair_elective_week(required.shop, required.weeks, past, seating)
  require is_shared_in_turn(required.shop, required.weeks, past, seating)
  claim is_stable(seating, turns)

  prove every department, queue in turns.queues {
    every at, apprentice in queue {
      if is_preferred(turns.choices[apprentice], department, seating[apprentice]) {
        occupied(seating, department) == turns.places[department][past.size]
          and every behind in at..queue.size { seating[queue[behind]] != department }
      }
    }
  } by {
    preferred_is_passed_over(
      turns.choices[apprentice],
      required,
      past,
      apprentice,
      department,
      seating[apprentice],
    )
    holders_are_ahead(department, past, queue, at, seating)
  }
}

proof fn preferred_is_passed_over(
  choices: [Size],
  required: Rota,
  past: [Seating],
  apprentice: Size,
  department: Size,
  seat: Size?,
) {
  require are_open_wishes(choices, required, past, apprentice)
  require is_preferred(choices, department, seat), if seat is some(held) { choices.has(held) }

  spec wishes = required.shop.apprentices[apprentice].wishes
  claim any at, wish in wishes {
    wish.department == department
      and is_open_wish(required.shop, required.weeks, past, apprentice, wish)
      and is_passed_over(wishes, at, seat)
  }

  if wishes.find_where(wish => wish.department == department) is some(at) {
    prove every earlier in 0..at { seat != wishes[earlier].department } by {
      if seat == wishes[earlier].department { prove is_passed_over(wishes, earlier, department) }
    }
  }
}

proof fn highest_is_best(required: Rota, past: [Seating], turns: Contest, seating: Seating) {
  require is_contest_of(required, past, turns)
  require is_highest(seating, turns)
  claim is_best_sharing(required.shop, required.weeks, past, seating)

  prove every other: Seating {
    if is_fair_elective_week(required.shop, required.weeks, past, other)
        and is_shared_in_turn(required.shop, required.weeks, past, other) {
      is_stable(other, turns)
    }
  } by {
    in_turn_is_stable(required, past, turns, other)
  }
}

proof fn one_week_later(past: [Seating], seating: Seating, apprentice: Size, department: Size) {
  require apprentice < seating.size
  claim last_week_in(past + [seating], apprentice, department)
    == if seating[apprentice] == department {
      past.size
    } else {
      last_week_in(past, apprentice, department)
    }
}
