// One week's places, and how they're handed out for required turns: first come, first served.

// The department that each apprentice is in for one week, if any.
pub type Seating = List<Size?>

// A list of departments, with the preferred one first.
pub type Choices = List<Size>

pub fn headcount(seating: [Size?], department: Size) -> Size {
  seating.count(seat => seat == department)
}

// Each of the `count` apprentices is in the queue exactly once.
pub spec fn is_queue_of(queue: [Size], count: Int) -> Bool {
  (every apprentice in queue { apprentice < count })
    and (every apprentice in 0..count { queue.has(apprentice) })
    and (every i in 0..queue.size {
      every j in 0..i { queue[j] != queue[i] }
    })
}

// Returns the apprentices in the order that they were entered.
pub fn new_queue(count: Size) -> List<Size> {
  claim is_queue_of(result, count)

  List<Size>.filled_by(count, apprentice => apprentice)
}

// The department is among the choices, and comes before the seat if that's there too.
pub spec fn is_preferred(choices: [Size], department: Size, seat: Size?) -> Bool {
  any at, choice in choices {
    choice == department and every earlier in 0..=at { seat != choices[earlier] }
  }
}

// Goes down the queue, and gives each apprentice the first of their choices that still has room.
pub fn allot(queue: [Size], choices: [Choices], places: [Size]) -> Seating {
  proved require is_queue_of(queue, choices.size)
  require every wanted in choices {
    every department in wanted { department < places.size }
  }

  claim result.size == choices.size
  claim every apprentice, seat in result {
    if seat is some(department) { choices[apprentice].has(department) }
  }

  claim every department, limit in places { headcount(result, department) <= limit }

  // An apprentice only goes without if all their choices were filled by those ahead of them.
  claim every at, waiting in queue {
    if result[waiting] is none {
      every department in choices[waiting] {
        headcount(result, department) == places[department]
          and every behind in at..queue.size { result[queue[behind]] != department }
      }
    }
  }

  // The same goes for each choice that they'd have preferred to the one that they got.
  claim every at, apprentice in queue {
    every department in 0..places.size {
      if is_preferred(choices[apprentice], department, result[apprentice]) {
        headcount(result, department) == places[department]
          and every behind in at..queue.size { result[queue[behind]] != department }
      }
    }
  }

  var seating = List<Size?>.filled(choices.size, none), free = copy places
  for at, apprentice in queue {
    invariant every later in at..queue.size { seating[queue[later]] is none }
    invariant every department, limit in places {
      headcount(seating, department) + free[department] == limit
    }

    // A department that turned someone away stays full, so nobody behind them gets in.
    invariant every earlier in 0..at {
      every department in 0..places.size {
        if is_preferred(choices[queue[earlier]], department, seating[queue[earlier]]) {
          free[department] == 0
            and every behind in earlier..queue.size { seating[queue[behind]] != department }
        }
      }
    }

    chosen = choices[apprentice].first_where(department => free[department] > 0) else continue
    seating[apprentice] = chosen
    free[chosen] -= 1
  }

  seating
}
