// Shares out the places that the required turns have left, in rotating order.
import ./places { Choices, Seating, allot, headcount, is_preferred, is_queue_of, new_queue }
import ./promises {
  could_elect, is_shared_in_turn, is_ahead, is_open_wish, is_passed_over, is_fair_elective_week,
  needs_kept_place, occupied, vacancies, weeks_spent,
}
import ./rota { Rota, is_tally }
import ./workshop { Workshop }

// Returns the electives for each of the rota's weeks.
pub fn share(required: Rota) -> List<Seating> {
  claim result.size == required.weeks.size
  claim every week, seating in result {
    is_fair_elective_week(required.shop, required.weeks, result[..week], seating)
  }

  claim every week, seating in result {
    is_shared_in_turn(required.shop, required.weeks, result[..week], seating)
  }

  shop = required.shop
  var weeks = List<Seating>(), queue = new_queue(shop.apprentices.size)
  var owed = shop.apprentices.map(apprentice => apprentice.owed)
  var granted = List.filled(owed.size, List.filled(shop.departments.size, 0))
  for week, busy in required.weeks {
    invariant weeks.size == week and is_queue_of(queue, shop.apprentices.size)
    invariant is_tally(shop, required.weeks[..week], owed) and is_count(shop, weeks, granted)
    invariant every earlier, seating in weeks {
      is_fair_elective_week(shop, required.weeks, weeks[..earlier], seating)
    }

    invariant is_rotation(queue, weeks)
    invariant every earlier, seating in weeks {
      is_shared_in_turn(shop, required.weeks, weeks[..earlier], seating)
    }

    seating = next_seating(required, weeks, queue, owed, granted)

    // Those who got an elective go to the back, and the rest keep their order.
    queue.sort_by(apprentice => seating[apprentice] is not none)
    prove is_rotation(queue, weeks + [seating])
    for apprentice in 0..seating.size {
      if busy[apprentice] is some(department) { owed[apprentice][department] -= 1 }
      if seating[apprentice] is some(department) { granted[apprentice][department] += 1 }
    }

    weeks.push(seating)
  }

  weeks
}

spec fn is_rotation(queue: [Size], past: [Seating]) -> Bool {
  every later in 0..queue.size {
    every earlier in 0..later { is_ahead(past, queue[earlier], queue[later]) }
  }
}

// `granted` is exactly how many of the `past` weeks each apprentice had in each department.
spec fn is_count(shop: Workshop, past: [Seating], granted: [List<Int>]) -> Bool {
  granted.size == shop.apprentices.size and every apprentice, row in granted {
    row.size == shop.departments.size
      and every department, weeks in row { weeks == weeks_spent(past, apprentice, department) }
  }
}

// `owed` and `granted` are as they stand after the `past` weeks.
fn next_seating(
  required: Rota,
  past: [Seating],
  queue: [Size],
  owed: [List<u32>],
  granted: [List<Int>],
) -> Seating {
  proved require past.size < required.weeks.size, is_queue_of(queue, owed.size)
  proved require is_tally(required.shop, required.weeks[..past.size], owed)
  proved require is_count(required.shop, past, granted)
  proved require is_rotation(queue, past)
  claim is_fair_elective_week(required.shop, required.weeks, past, result)
  claim is_shared_in_turn(required.shop, required.weeks, past, result)

  choices = List<Choices>.filled_by(owed.size, apprentice => {
    open_wishes(required, past, apprentice, owed, granted)
  })

  capacity = List<Size>.filled_by(required.shop.departments.size, department => {
    vacant_places(required, past.size, department, owed)
  })

  seating = allot(queue, choices, capacity)
  prove every apprentice in 0..owed.size {
    keeps_wish_order(choices[apprentice], required, past, apprentice)
  }

  prove every apprentice, seat in seating {
    every department in 0..capacity.size {
      if is_preferred(choices[apprentice], department, seat) {
        occupied(seating, department)
            == vacancies(required.shop, required.weeks, past.size, department)
          and every holder, held in seating {
            if held == department { is_ahead(past, holder, apprentice) }
          }
      }
    }
  }

  seating
}

spec fn keeps_wish_order(
  choices: [Size],
  required: Rota,
  past: [Seating],
  apprentice: Size,
) -> Bool {
  apprentice < required.shop.apprentices.size
    and every at, wish in required.shop.apprentices[apprentice].wishes {
      every seat: Size? {
        if is_open_wish(required.shop, required.weeks, past, apprentice, wish)
            and is_passed_over(required.shop.apprentices[apprentice].wishes, at, seat) {
          is_preferred(choices, wish.department, seat)
        }
      }
    }
}

// The departments where the apprentice could have an elective next, with the favorite first.
fn open_wishes(
  required: Rota,
  past: [Seating],
  apprentice: Size,
  owed: [List<u32>],
  granted: [List<Int>],
) -> Choices {
  proved require past.size < required.weeks.size, apprentice < owed.size
  proved require is_tally(required.shop, required.weeks[..past.size], owed)
  proved require is_count(required.shop, past, granted)
  claim every department: Size {
    result.has(department)
      == could_elect(required.shop, required.weeks, past, apprentice, department)
  }

  claim keeps_wish_order(result, required, past, apprentice)

  shop = required.shop
  is_busy = required.weeks[past.size][apprentice] is not none
  if is_busy or not shop.apprentices[apprentice].is_available(past.size) { return [] }
  wishes = shop.apprentices[apprentice].wishes
  var open = List<Size>()
  for at, wish in wishes {
    invariant every earlier in 0..at {
      every seat: Size? {
        if is_open_wish(shop, required.weeks, past, apprentice, wishes[earlier])
            and is_passed_over(wishes, earlier, seat) {
          is_preferred(open, wishes[earlier].department, seat)
        }
      }
    }

    is_open = granted[apprentice][wish.department] < wish.weeks
      and shop.departments[wish.department].is_open_to(owed[apprentice])
    prove every seat: Size? {
      if is_passed_over(wishes, at, seat) {
        every each in open { seat != each }
      }
    }

    if is_open { open.push(wish.department) }
  }

  open
}

// The department's empty places, less one for each apprentice who will miss a requirement and could
// train there, but has no turn there.
fn vacant_places(required: Rota, week: Size, number: Size, owed: [List<u32>]) -> Size {
  proved require week < required.weeks.size, number < required.shop.departments.size
  proved require is_tally(required.shop, required.weeks[..week], owed)
  claim result == vacancies(required.shop, required.weeks, week, number)

  department = required.shop.departments[number]
  seating = required.weeks[week]
  var kept = 0
  for at, apprentice in required.shop.apprentices {
    invariant kept == range_list(0, at)
      .count(each => needs_kept_place(required.shop, required.weeks, week, each, number))

    could_train =
      owed[at][number] > 0 and department.is_open_to(owed[at]) and apprentice.is_available(week)
    if could_train and seating[at] != number and required.owed[at].any(weeks => weeks > 0) {
      kept += 1
    }
  }

  max(department.places - headcount(seating, number) - kept, 0)
}
