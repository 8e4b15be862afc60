// Shares out the places that the required turns have left. Whoever has gone longest without an
// elective in a department is ahead for it, and a rotation breaks ties.
part proofs/electives

import ./contest { Contest, is_highest, is_stable, is_well_formed }
import ./places { Choices, Seating, is_preferred, is_queue_of, new_queue }
import ./promises {
  could_elect, is_ahead, is_ahead_for, is_best_sharing, is_fair_elective_week, is_open_wish,
  is_passed_over, is_shared_in_turn, last_week_in, needs_kept_place, occupied, vacancies,
  weeks_spent,
}
import ./rota { Rota, is_tally }
import ./workshop { Workshop }

// Returns the electives for each of the rota's weeks.
pub fn share(required: Rota) -> List<Seating> {
  claim result.size == required.weeks.size
  claim every week, seating in result {
    is_fair_elective_week(required.shop, required.weeks, result[..week], seating)
  }

  claim every week, seating in result {
    is_shared_in_turn(required.shop, required.weeks, result[..week], seating)
  }

  claim every week, seating in result {
    is_best_sharing(required.shop, required.weeks, result[..week], seating)
  }

  shop = required.shop
  var weeks = List<Seating>(), rotation = new_queue(shop.apprentices.size)
  var owed = shop.apprentices.map(apprentice => apprentice.owed)
  var granted = List.filled(owed.size, List.filled(shop.departments.size, 0))

  // For each department, the week of each apprentice's last elective there, or -1 before their
  // first.
  var last_weeks = List.filled(shop.departments.size, List.filled(owed.size, -1))
  for week, busy in required.weeks {
    invariant weeks.size == week and is_queue_of(rotation, shop.apprentices.size)
    invariant is_tally(shop, required.weeks[..week], owed) and is_count(shop, weeks, granted)
    invariant every earlier, seating in weeks {
      is_fair_elective_week(shop, required.weeks, weeks[..earlier], seating)
    }

    invariant is_rotation(rotation, weeks)
    invariant every earlier, seating in weeks {
      is_shared_in_turn(shop, required.weeks, weeks[..earlier], seating)
    }

    invariant are_last_weeks(shop, weeks, last_weeks)
    invariant every earlier, seating in weeks {
      is_best_sharing(shop, required.weeks, weeks[..earlier], seating)
    }

    queues = List.filled_by(last_weeks.size, department => {
      queue_for(department, weeks, rotation, last_weeks[department])
    })

    seating = next_seating(required, weeks, queues, owed, granted)

    // Those who got an elective go to the back, and the rest keep their order.
    rotation.sort_by(apprentice => seating[apprentice] is not none)
    prove is_rotation(rotation, weeks + [seating])
    spec before = last_weeks
    for apprentice in 0..seating.size {
      invariant last_weeks.size == before.size and every department, row in last_weeks {
        row.size == seating.size and every each, last in row {
          last
            == if each < apprentice and seating[each] == department {
              week
            } else {
              before[department][each]
            }
        }
      }

      if busy[apprentice] is some(department) { owed[apprentice][department] -= 1 }
      if seating[apprentice] is some(department) {
        granted[apprentice][department] += 1
        last_weeks[department][apprentice] = week
      }
    }

    prove every department, row in last_weeks {
      every apprentice, last in row {
        last == last_week_in(weeks + [seating], apprentice, department)
      }
    } by {
      one_week_later(weeks, seating, apprentice, department)
    }

    weeks.push(seating)
  }

  weeks
}

spec fn is_rotation(queue: [Size], past: [Seating]) -> Bool {
  every later in 0..queue.size {
    every earlier in 0..later { is_ahead(past, queue[earlier], queue[later]) }
  }
}

// `granted` is exactly how many of the `past` weeks each apprentice had in each department.
spec fn is_count(shop: Workshop, past: [Seating], granted: [List<Int>]) -> Bool {
  granted.size == shop.apprentices.size and every apprentice, row in granted {
    row.size == shop.departments.size
      and every department, weeks in row { weeks == weeks_spent(past, apprentice, department) }
  }
}

spec fn are_last_weeks(shop: Workshop, past: [Seating], last_weeks: [List<Int>]) -> Bool {
  last_weeks.size == shop.departments.size and every department, row in last_weeks {
    row.size == shop.apprentices.size
      and every apprentice, week in row { week == last_week_in(past, apprentice, department) }
  }
}

spec fn is_queue_for(department: Size, past: [Seating], queue: [Size]) -> Bool {
  every later in 0..queue.size {
    every earlier in 0..later { is_ahead_for(department, past, queue[earlier], queue[later]) }
  }
}

fn queue_for(department: Size, past: [Seating], rotation: [Size], last_weeks: [Int]) -> List<Size> {
  proved require is_queue_of(rotation, last_weeks.size), is_rotation(rotation, past)
  proved require every apprentice, week in last_weeks {
    week == last_week_in(past, apprentice, department)
  }

  claim is_queue_of(result, last_weeks.size) and is_queue_for(department, past, result)

  rotation.sorted_by(apprentice => last_weeks[apprentice])
}

// `owed` and `granted` are as they stand after the `past` weeks.
fn next_seating(
  required: Rota,
  past: [Seating],
  queues: [List<Size>],
  owed: [List<u32>],
  granted: [List<Int>],
) -> Seating {
  proved require past.size < required.weeks.size, queues.size == required.shop.departments.size
  proved require is_tally(required.shop, required.weeks[..past.size], owed)
  proved require is_count(required.shop, past, granted)
  proved require every department, queue in queues {
    is_queue_of(queue, owed.size) and is_queue_for(department, past, queue)
  }

  claim is_fair_elective_week(required.shop, required.weeks, past, result)
  claim is_shared_in_turn(required.shop, required.weeks, past, result)
  claim is_best_sharing(required.shop, required.weeks, past, result)

  choices = List<Choices>.filled_by(owed.size, apprentice => {
    open_wishes(required, past, apprentice, owed, granted)
  })

  capacity = List.filled_by(required.shop.departments.size, department => {
    List<Size>.filled(past.size + 1, vacant_places(required, past.size, department, owed))
  })

  ends = List.filled(queues.size, List<Size>.filled(owed.size, past.size + 1))
  turns = Contest { week: past.size, choices, queues, ends, places: capacity }
  seating = contest.settle(turns)
  proof stable_is_in_turn(required, past, turns, seating)
  proof highest_is_best(required, past, turns, seating)
  seating
}

spec fn keeps_wish_order(
  choices: [Size],
  required: Rota,
  past: [Seating],
  apprentice: Size,
) -> Bool {
  apprentice < required.shop.apprentices.size
    and every at, wish in required.shop.apprentices[apprentice].wishes {
      every seat: Size? {
        if is_open_wish(required.shop, required.weeks, past, apprentice, wish)
            and is_passed_over(required.shop.apprentices[apprentice].wishes, at, seat) {
          is_preferred(choices, wish.department, seat)
        }
      }
    }
}

// The departments where the apprentice could have an elective next, with the favorite first.
fn open_wishes(
  required: Rota,
  past: [Seating],
  apprentice: Size,
  owed: [List<u32>],
  granted: [List<Int>],
) -> Choices {
  proved require past.size < required.weeks.size, apprentice < owed.size
  proved require is_tally(required.shop, required.weeks[..past.size], owed)
  proved require is_count(required.shop, past, granted)
  claim every department: Size {
    result.has(department)
      == could_elect(required.shop, required.weeks, past, apprentice, department)
  }

  claim keeps_wish_order(result, required, past, apprentice)

  shop = required.shop
  is_busy = required.weeks[past.size][apprentice] is not none
  if is_busy or not shop.apprentices[apprentice].is_available(past.size) { return [] }
  wishes = shop.apprentices[apprentice].wishes
  var open = List<Size>()
  for at, wish in wishes {
    invariant every earlier in 0..at {
      every seat: Size? {
        if is_open_wish(shop, required.weeks, past, apprentice, wishes[earlier])
            and is_passed_over(wishes, earlier, seat) {
          is_preferred(open, wishes[earlier].department, seat)
        }
      }
    }

    is_open = granted[apprentice][wish.department] < wish.weeks
      and shop.departments[wish.department].is_open_to(owed[apprentice])
    prove every seat: Size? {
      if is_passed_over(wishes, at, seat) {
        every each in open { seat != each }
      }
    }

    if is_open { open.push(wish.department) }
  }

  open
}

// The department's unfilled places, less one for each apprentice who will miss a requirement and
// could train there, but has no turn there.
fn vacant_places(required: Rota, week: Size, number: Size, owed: [List<u32>]) -> Size {
  proved require week < required.weeks.size, number < required.shop.departments.size
  proved require is_tally(required.shop, required.weeks[..week], owed)
  claim result == vacancies(required.shop, required.weeks, week, number)

  department = required.shop.departments[number]
  seating = required.weeks[week]
  var kept = 0
  for at, apprentice in required.shop.apprentices {
    invariant kept == range_list(0, at)
      .count(each => needs_kept_place(required.shop, required.weeks, week, each, number))

    could_train =
      owed[at][number] > 0 and department.is_open_to(owed[at]) and apprentice.is_available(week)
    if could_train and seating[at] != number and required.owed[at].any(weeks => weeks > 0) {
      kept += 1
    }
  }

  max(required.unfilled_places(week, number) - kept, 0)
}
