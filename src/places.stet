// One week's places, and how they're handed out for required turns: first come, first served.

// The department that each apprentice is in for one week, if any.
pub type Seating = List<Size?>

// A list of departments, with the preferred one first.
pub type Choices = List<Size>

pub fn headcount(seating: [Size?], department: Size) -> Size {
  seating.count(seat => seat == department)
}

// The headcount of each department.
pub fn headcounts(seating: [Size?], department_count: Size) -> List<Size> {
  claim result.size == department_count
  claim every department, count in result { count == headcount(seating, department) }

  var counts = List<Size>.filled(department_count, 0)
  for seat in seating {
    if seat is some(department) { counts[department] += 1 }
  }

  counts
}

// Each of the `count` apprentices is in the queue exactly once.
pub spec fn is_queue_of(queue: [Size], count: Int) -> Bool {
  (every apprentice in queue { apprentice < count })
    and (every apprentice in 0..count { queue.has(apprentice) })
    and (every i in 0..queue.size {
      every j in 0..i { queue[j] != queue[i] }
    })
}

// Returns the apprentices in the order that they were entered.
pub fn new_queue(count: Size) -> List<Size> {
  claim is_queue_of(result, count)

  List<Size>.filled_by(count, apprentice => apprentice)
}

// `one` stands before `other` in the queue.
pub spec fn is_before(queue: [Size], one: Size, other: Size) -> Bool {
  opaque
  (queue.find(one) else queue.size) < (queue.find(other) else queue.size)
}

// The department is among the choices, and comes before the seat if that's there too.
pub spec fn is_preferred(choices: [Size], department: Size, seat: Size?) -> Bool {
  any at, choice in choices {
    choice == department and every earlier in 0..=at { seat != choices[earlier] }
  }
}

// The places that have been handed out so far. That may take several rounds.
pub type Allotment {
  pub readonly places: [Size],
  pub readonly seating: Seating,
  pub readonly free: List<Size>,
}
  claim @free.size == @places.size
  claim every department, limit in @places {
    headcount(@seating, department) + @free[department] == limit
  }

pub fn Allotment.new(apprentice_count: Size, places: [Size]) -> Allotment {
  claim result.places == places and result.free == places
  claim result.seating.size == apprentice_count and every seat in result.seating { seat is none }

  Allotment { places, seating: Seating.filled(apprentice_count, none), free: copy places }
}

// Goes down the queue, and gives each apprentice who is asking, and has no seat yet, the first of
// their choices that still has room. It leaves each department its `reserved` places.
pub fn Allotment.allot(
  edit self,
  queue: [Size],
  is_asking: [Bool],
  choices: [Choices],
  reserved: [Size],
) {
  proved require is_queue_of(queue, @seating.size)
  proved require is_asking.size == choices.size == @seating.size, reserved.size == @places.size
  proved require every wanted in choices {
    every department in wanted { department < @places.size }
  }

  claim is_round(old self, self, queue, is_asking, choices, reserved)

  spec start = self
  for at, apprentice in queue {
    invariant @places == start.places and @seating.size == choices.size
    invariant every later in at..queue.size {
      @seating[queue[later]] == start.seating[queue[later]]
    }

    invariant only_adds(start, self, is_asking, choices, reserved)

    // A department that turned someone away stays full, so nobody behind them gets in.
    invariant every earlier in 0..at {
      every department in 0..@places.size {
        if is_asking[queue[earlier]]
            and start.seating[queue[earlier]] is none
            and is_preferred(choices[queue[earlier]], department, @seating[queue[earlier]]) {
          @free[department] <= reserved[department] and every behind in earlier..queue.size {
            @seating[queue[behind]] != department or start.seating[queue[behind]] == department
          }
        }
      }
    }

    if not is_asking[apprentice] or @seating[apprentice] is not none { continue }
    chosen = choices[apprentice].first_where(department => @free[department] > reserved[department])
      else continue
    @seating[apprentice] = chosen
    @free[chosen] -= 1
  }
}

// An apprentice who asks only goes without a choice, or gets a lower one, if it was filled before
// their turn came.
pub spec fn is_round(
  was: Allotment,
  now: Allotment,
  queue: [Size],
  is_asking: [Bool],
  choices: [Choices],
  reserved: [Size],
) -> Bool {
  only_adds(was, now, is_asking, choices, reserved) and every apprentice, seat in now.seating {
    every department in 0..now.places.size {
      if is_asking[apprentice]
          and was.seating[apprentice] is none
          and is_preferred(choices[apprentice], department, seat) {
        now.free[department] <= reserved[department] and every other, other_seat in now.seating {
          if other_seat == department and was.seating[other] is none {
            is_before(queue, other, apprentice)
          }
        }
      }
    }
  }
}

// No seat is taken back. New ones go to those who asked for them, and aren't reserved ones.
pub spec fn only_adds(
  was: Allotment,
  now: Allotment,
  is_asking: [Bool],
  choices: [Choices],
  reserved: [Size],
) -> Bool {
  now.places == was.places
    and reserved.size == now.places.size
    and now.seating.size == was.seating.size == is_asking.size == choices.size
    and (every department, free in was.free {
      min(free, reserved[department]) <= now.free[department] <= free
    })
    and every apprentice, seat in now.seating {
      seat == was.seating[apprentice]
        or (was.seating[apprentice] is none
          and is_asking[apprentice]
          and seat is some(department)
          and choices[apprentice].has(department)
          and department < reserved.size
          and was.free[department] > reserved[department])
    }
}
