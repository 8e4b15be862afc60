// Shares out the places that the required turns have left. Whoever has gone longest without an
// elective in a department is ahead for it, and a rotation breaks ties.
part proofs/electives

import ./bookings { Bookings }
import ./contest { Contest, fits, is_highest, is_shut_out, is_stable, is_well_formed, taken }
import ./places { Choices, Seating, is_preferred, is_queue_of, new_queue }
import ./rota { Rota }
import ./terms/elective_turns {
  begins_turn_over, booked_until, could_begin, elective_end, is_ahead, is_ahead_for,
  is_best_sharing, is_crowded_out, is_fair_elective_week, is_passed_over, is_shared_in_turn,
  keeps_turns_whole, last_week_in, new_turns_over, unbooked_places,
}
import ./terms/required_turns { is_present }
import ./workshop { Workshop }

// Returns the electives for each of the rota's weeks.
pub fn share(required: Rota) -> List<Seating> {
  claim result.size == required.weeks.size
  claim every week, seating in result {
    is_fair_elective_week(
      required.shop,
      required.method.holds,
      required.weeks,
      result[..week],
      seating,
    )
  }

  claim every week, seating in result {
    is_shared_in_turn(required.shop, required.method.holds, required.weeks, result[..week], seating)
  }

  claim every week, seating in result {
    is_best_sharing(required.shop, required.method.holds, required.weeks, result[..week], seating)
  }

  claim every week, seating in result {
    keeps_turns_whole(required.shop, required.method.holds, required.weeks, result[..week], seating)
  }

  shop = required.shop
  var booked = Bookings(required), rotation = new_queue(shop.apprentices.size)

  // For each department, the week of each apprentice's last elective there, or -1 before their
  // first.
  var last_weeks = List.filled(shop.departments.size, List.filled(shop.apprentices.size, -1))
  for week in 0..required.weeks.size {
    invariant booked.weeks.size == week and is_queue_of(rotation, shop.apprentices.size)
    invariant every earlier, seating in booked.weeks {
      is_fair_elective_week(
        shop,
        required.method.holds,
        required.weeks,
        booked.weeks[..earlier],
        seating,
      )
    }

    invariant is_rotation(rotation, booked.weeks)
    invariant every earlier, seating in booked.weeks {
      is_shared_in_turn(
        shop,
        required.method.holds,
        required.weeks,
        booked.weeks[..earlier],
        seating,
      )
    }

    invariant are_last_weeks(shop, booked.weeks, last_weeks)
    invariant every earlier, seating in booked.weeks {
      is_best_sharing(shop, required.method.holds, required.weeks, booked.weeks[..earlier], seating)
    }

    queues = List.filled_by(last_weeks.size, department => {
      queue_for(department, booked.weeks, rotation, last_weeks[department])
    })

    seating = next_seating(booked, queues)

    // Those who got an elective go to the back, and the rest keep their order.
    rotation.sort_by(apprentice => seating[apprentice] is not none)
    prove is_rotation(rotation, booked.weeks + [seating])
    spec before = last_weeks
    for apprentice in 0..seating.size {
      invariant last_weeks.size == before.size and every department, row in last_weeks {
        row.size == seating.size and every each, last in row {
          last
            == if each < apprentice and seating[each] == department {
              week
            } else {
              before[department][each]
            }
        }
      }

      if seating[apprentice] is some(department) { last_weeks[department][apprentice] = week }
    }

    prove every department, row in last_weeks {
      every apprentice, last in row {
        last == last_week_in(booked.weeks + [seating], apprentice, department)
      }
    } by {
      one_week_later(booked.weeks, seating, apprentice, department)
    }

    booked.add_week(seating)
  }

  booked.weeks
}

spec fn is_rotation(queue: [Size], past: [Seating]) -> Bool {
  every later in 0..queue.size {
    every earlier in 0..later { is_ahead(past, queue[earlier], queue[later]) }
  }
}

spec fn are_last_weeks(shop: Workshop, past: [Seating], last_weeks: [List<Int>]) -> Bool {
  last_weeks.size == shop.departments.size and every department, row in last_weeks {
    row.size == shop.apprentices.size
      and every apprentice, week in row { week == last_week_in(past, apprentice, department) }
  }
}

spec fn is_queue_for(department: Size, past: [Seating], queue: [Size]) -> Bool {
  every later in 0..queue.size {
    every earlier in 0..later { is_ahead_for(department, past, queue[earlier], queue[later]) }
  }
}

fn queue_for(department: Size, past: [Seating], rotation: [Size], last_weeks: [Int]) -> List<Size> {
  proved require is_queue_of(rotation, last_weeks.size), is_rotation(rotation, past)
  proved require every apprentice, week in last_weeks {
    week == last_week_in(past, apprentice, department)
  }

  claim is_queue_of(result, last_weeks.size) and is_queue_for(department, past, result)

  var queue = copy rotation
  queue.sort_by_int(apprentice => last_weeks[apprentice])
  queue
}

// Someone who is in the middle of a turn asks for it alone. Its place is already booked, so it
// needs no more weeks, and is never turned away.
fn next_seating(booked: Bookings, queues: [List<Size>]) -> Seating {
  spec shop = booked.required.shop
  proved require booked.weeks.size < booked.required.weeks.size,
    queues.size == shop.departments.size
  proved require every department, queue in queues {
    is_queue_of(queue, shop.apprentices.size) and is_queue_for(department, booked.weeks, queue)
  }

  claim keeps_turns_whole(
    shop, booked.required.method.holds, booked.required.weeks, booked.weeks, result,
  )
  claim is_shared_in_turn(
    shop, booked.required.method.holds, booked.required.weeks, booked.weeks, result,
  )
  claim is_best_sharing(
    shop, booked.required.method.holds, booked.required.weeks, booked.weeks, result,
  )

  count = booked.required.shop.apprentices.size
  ends = List.filled_by(queues.size, department => {
    List<Size>.filled_by(count, apprentice => booked.new_turn_end(apprentice, department) else 0)
  })

  prove are_ends(ends, booked)
  choices = List<Choices>.filled_by(count, apprentice => open_wishes(booked, apprentice, ends))
  turns = Contest { week: booked.weeks.size, choices, queues, ends, places: booked.places }
  prove is_contest_of(booked, turns)
  seating = contest.settle(turns)
  proof stable_is_in_turn(booked, turns, seating)
  proof highest_is_best(booked, turns, seating)
  seating
}

// The departments where the apprentice could have an elective next, with the favorite first.
fn open_wishes(booked: Bookings, apprentice: Size, ends: [List<Size>]) -> Choices {
  proved require booked.weeks.size < booked.required.weeks.size,
    apprentice < booked.required.shop.apprentices.size,
    are_ends(ends, booked)
  claim are_open_wishes(result, booked, apprentice)

  if booked.resumed_department(apprentice) is some(department) { return [department] }
  wishes = booked.required.shop.apprentices[apprentice].wishes
  var open = List<Size>()
  for at, wish in wishes {
    invariant every department: Size {
      open.has(department)
        == (could_begin_now(booked, apprentice, department)
          and any earlier in 0..at { wishes[earlier].department == department })
    }

    invariant every earlier in 0..at {
      every seat: Size? {
        if could_begin_now(booked, apprentice, wishes[earlier].department)
            and is_passed_over(wishes, earlier, seat) {
          is_preferred(open, wishes[earlier].department, seat)
        }
      }
    }

    prove every seat: Size? {
      if is_passed_over(wishes, at, seat) {
        every each in open { seat != each }
      }
    }

    if ends[wish.department][apprentice] > 0 { open.push(wish.department) }
  }

  open
}
