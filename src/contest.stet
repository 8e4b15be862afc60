// Hands out the turns that begin in one week, when each department has a queue of its own. Everyone
// asks for their first choice, and a department turns away those whose turn doesn't fit beside the
// turns of those ahead of them. Those then ask for their next choice, which may crowd another.
part proofs/contest

import ./places { Choices, Seating, is_preferred, is_queue_of }

pub data Contest {
  week: Size,
  choices: [Choices],  // For each apprentice.
  // The rest are for each department.
  queues: [List<Size>],
  ends: [List<Size>],    // For each apprentice, the week after the last of their turn there.
  places: [List<Size>],  // For each week.
}

pub fn settle(contest: Contest) -> Seating {
  proved require is_well_formed(contest)
  claim is_stable(result, contest)
  claim is_highest(result, contest)

  var requests = Requests(contest)
  while requests.is_settled.has(false) {
    for department in 0..contest.places.size {
      if not requests.is_settled[department] { requests.review(department) }
    }
  }

  requests.seating
}

pub spec fn is_well_formed(contest: Contest) -> Bool {
  contest.queues.size == contest.ends.size == contest.places.size
    and (every queue in contest.queues { is_queue_of(queue, contest.choices.size) })
    and (every department, ends in contest.ends {
      ends.size == contest.choices.size
        and every end in ends { end <= contest.places[department].size }
    })
    and every wanted in contest.choices {
      every department in wanted { department < contest.places.size }
    }
}

// How many of the seating's turns take a place in the department that week.
pub spec fn taken(seating: Seating, department: Size, ends: [Size], week: Int) -> Int {
  range_list(0, min(seating.size, ends.size))
    .count(each => seating[each] == department and week < ends[each])
}

// The seats are among the choices and fit the places. An apprentice only goes without a choice that
// they'd have preferred if they're shut out of it.
pub spec fn is_stable(seating: Seating, contest: Contest) -> Bool {
  is_well_formed(contest)
    and seating.size == contest.choices.size
    and (every apprentice, seat in seating {
      if seat is some(department) { contest.choices[apprentice].has(department) }
    })
    and (every department in 0..contest.places.size { fits(seating, contest, department) })
    and every department, queue in contest.queues {
      every at, apprentice in queue {
        if is_preferred(contest.choices[apprentice], department, seating[apprentice]) {
          is_shut_out(seating, contest, department, at)
        }
      }
    }
}

pub spec fn fits(seating: Seating, contest: Contest, department: Size) -> Bool {
  department < contest.places.size
    and department < contest.ends.size
    and every week in contest.week..contest.places[department].size {
      taken(seating, department, contest.ends[department], week) <= contest.places[department][week]
    }
}

// In some week of the turn of the apprentice at `at` in the queue, the department is full of those
// who are ahead of them.
pub spec fn is_shut_out(seating: Seating, contest: Contest, department: Size, at: Size) -> Bool {
  if not is_well_formed(contest)
      or seating.size != contest.choices.size
      or department >= contest.places.size {
    return false
  }

  (queue, ends) = (contest.queues[department], contest.ends[department])
  at < queue.size and any week in contest.week..ends[queue[at]] {
    taken(seating, department, ends, week) == contest.places[department][week]
      and every behind in at..queue.size {
        seating[queue[behind]] != department or ends[queue[behind]] <= week
      }
  }
}

// No other stable seating would give anyone a choice that they prefer.
pub spec fn is_highest(seating: Seating, contest: Contest) -> Bool {
  seating.size == contest.choices.size and every other: Seating {
    if is_stable(other, contest) {
      every apprentice, seat in other {
        if seat is some(department) {
          not is_preferred(contest.choices[apprentice], department, seating[apprentice])
        }
      }
    }
  }
}

type Requests {
  contest: Contest,
  seating: Seating,                  // What each apprentice is asking for.
  is_turned_away: List<List<Bool>>,  // For each department, whom it has turned away.
  is_settled: List<Bool>,            // The departments that have no need of another review.
}
  claim is_well_formed(@contest) and @seating.size == @contest.choices.size
  claim @is_turned_away.size == @is_settled.size == @contest.places.size
  claim every row in @is_turned_away { row.size == @seating.size }
  claim every apprentice, seat in @seating {
    is_first_left(seat, @contest.choices[apprentice], @is_turned_away, apprentice)
  }
  claim every department, row in @is_turned_away {
    if @is_settled[department] { is_review(row, @seating, @contest, department) }
  }
  // Nobody is turned away from a seat that a stable seating could give them.
  claim every other: Seating {
    if is_stable(other, @contest) {
      every apprentice, seat in other {
        if seat is some(department) { not @is_turned_away[department][apprentice] }
      }
    }
  }

// The seat is the first of the choices that hasn't turned the apprentice away, if there's one left.
spec fn is_first_left(
  seat: Size?,
  choices: [Size],
  is_turned_away: [List<Bool>],
  apprentice: Size,
) -> Bool {
  (every row in is_turned_away { apprentice < row.size })
    and (every department in choices { department < is_turned_away.size })
    and (if seat is some(department) {
      choices.has(department) and not is_turned_away[department][apprentice]
    })
    and every department, row in is_turned_away {
      if is_preferred(choices, department, seat) { row[apprentice] }
    }
}

// The department has room for those that it admits, and they shut out all whom it refuses.
spec fn is_review(
  is_refused: [Bool],
  admitted: Seating,
  contest: Contest,
  department: Size,
) -> Bool {
  opaque
  is_well_formed(contest)
    and is_refused.size == admitted.size == contest.choices.size
    and fits(admitted, contest, department)
    and every at, apprentice in contest.queues[department] {
      if is_refused[apprentice] { is_shut_out(admitted, contest, department, at) }
    }
}

// The seating without those who are refused.
spec fn without(is_refused: [Bool], seating: Seating) -> [Size?] {
  range_list(0, min(is_refused.size, seating.size))
    .map(each => if is_refused[each] { none } else { seating[each] })
}

fn Requests.new(contest: Contest) -> Requests {
  proved require is_well_formed(contest)
  claim identical(result.contest, contest)

  Requests {
    contest,
    seating: Seating.filled_by(
      contest.choices.size,
      apprentice => contest.choices[apprentice].first(),
    ),
    is_turned_away: List.filled(contest.places.size, List.filled(contest.choices.size, false)),
    is_settled: List.filled(contest.places.size, false),
  }
}

// A review never lets in anyone whom an earlier one turned away, so the reviews come to an end. The
// proofs don't rely on that, since such an apprentice would choose again too.
fn Requests.review(edit self, department: Size) {
  proved require department < @is_settled.size
  claim identical(@contest, old @contest)

  refused = refusals(@contest, department, @seating)
  spec start = self
  proof refusals_are_final(self, department, refused)
  was_refused = replace(edit @is_turned_away[department], refused)
  @is_settled[department] = true
  for apprentice, is_refused in refused {
    invariant every number, is_settled in @is_settled {
      if is_settled {
        (number == department or start.is_settled[number]) and every each, seat in @seating {
          (seat == number)
            == (start.seating[each] == number
              and not (number == department and each < apprentice and refused[each]))
        }
      }
    }

    must_choose = if is_refused {
      @seating[apprentice] == department
    } else {
      was_refused[apprentice]
    }

    if not must_choose { continue }
    if not is_refused and @seating[apprentice] is some(left) { @is_settled[left] = false }
    @seating[apprentice] =
      @contest.choices[apprentice].first_where(choice => not @is_turned_away[choice][apprentice])
    if @seating[apprentice] is some(joined) { @is_settled[joined] = false }
  }

  prove every number, row in @is_turned_away {
    if @is_settled[number] { is_review(row, @seating, @contest, number) }
  } by {
    same_review(
      row,
      if number == department { without(refused, start.seating) } else { start.seating },
      @seating,
      @contest,
      number,
    )
  }
}

// For each apprentice, whether their turn wouldn't fit beside those of the ones ahead of them who
// are asking for the department and do fit. That's said even of those who haven't asked for it yet.
fn refusals(contest: Contest, department: Size, asking: Seating) -> List<Bool> {
  proved require is_well_formed(contest),
    department < contest.places.size,
    asking.size == contest.choices.size
  claim result.size == asking.size
    and is_review(result, without(result, asking), contest, department)

  (queue, ends) = (contest.queues[department], contest.ends[department])
  var free = copy contest.places[department], is_refused = List.filled(asking.size, true)
  var first_full = contest.week
  while first_full < free.size and free[first_full] > 0 { first_full += 1 }

  // What `first_full` was for each apprentice in the queue.
  spec var limits = List<Int>()
  for at, apprentice in queue {
    invariant every later in at..queue.size { is_refused[queue[later]] }
    invariant is_first_full(first_full, free, contest.week)
    invariant every week in contest.week..free.size {
      free[week] + taken(without(is_refused, asking), department, ends, week)
        == contest.places[department][week]
    }

    invariant limits.size == at and every earlier, limit in limits {
      first_full <= limit
        and (limit >= free.size or free[limit] == 0)
        and is_refused[queue[earlier]] == (ends[queue[earlier]] > limit)
        and every behind in earlier..at { limits[behind] <= limit }
    }

    spec limits = limits + [first_full]
    if ends[apprentice] > first_full { continue }
    proof one_more_admitted(is_refused, asking, department, ends, apprentice)
    is_refused[apprentice] = false
    if asking[apprentice] == department {
      first_full = book(edit free, contest.week, ends[apprentice], first_full)
    }
  }

  proof limits_shut_out(is_refused, without(is_refused, asking), contest, department, limits)
  is_refused
}

spec fn is_first_full(full: Int, free: [Size], first: Size) -> Bool {
  first <= full
    and (full >= free.size or free[full] == 0)
    and every week in first..min(full, free.size) { free[week] > 0 }
}

// Takes a place in each week from `first` up to `end`, and returns the first week that's now full.
fn book(edit free: List<Size>, first: Size, end: Size, was_full: Size) -> Size {
  proved require is_first_full(was_full, free, first), end <= min(was_full, free.size)
  claim is_first_full(result, free, first) and result <= was_full
  claim free.size == (old free).size
    and every week, count in free { count == (old free)[week] - Int(first <= week < end) }

  var full = was_full
  for week in reverse first..end {
    free[week] -= 1
    if free[week] == 0 { full = week }
  }

  full
}
