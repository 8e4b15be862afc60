// Hands out the turns that begin in one week, when each department has a queue of its own. Everyone
// asks for their first choice, and a department turns away those whose turn doesn't fit beside the
// turns of those ahead of them. Those then ask for their next choice, which may crowd another.
part proofs/contest

import ./places { Choices, Seating, is_preferred, is_queue_of }

pub data Contest {
  week: Size,
  choices: [Choices],  // For each apprentice.
  // The rest are for each department.
  queues: [List<Size>],
  ends: [List<Size>],    // For each apprentice, the week after the last of their turn there.
  places: [List<Size>],  // For each week.
}

pub fn settle(contest: Contest) -> Seating {
  proved require is_well_formed(contest)
  claim is_stable(result, contest)
  claim is_highest(result, contest)

  var requests = Requests(contest)
  while requests.is_settled.has(false) {
    for department in 0..contest.places.size {
      if not requests.is_settled[department] { requests.review(department) }
    }
  }

  requests.seating
}

pub spec fn is_well_formed(contest: Contest) -> Bool {
  contest.queues.size == contest.ends.size == contest.places.size
    and (every queue in contest.queues { is_queue_of(queue, contest.choices.size) })
    and (every department, ends in contest.ends {
      ends.size == contest.choices.size
        and every end in ends { end <= contest.places[department].size }
    })
    and every wanted in contest.choices {
      every department in wanted { department < contest.places.size }
    }
}

// How many of the seating's turns take a place in the department that week.
pub spec fn taken(seating: Seating, department: Size, ends: [Size], week: Int) -> Int {
  range_list(0, min(seating.size, ends.size))
    .count(each => seating[each] == department and week < ends[each])
}

// The seats are among the choices and fit the places. An apprentice only goes without a choice that
// they'd have preferred if they're shut out of it.
pub spec fn is_stable(seating: Seating, contest: Contest) -> Bool {
  is_well_formed(contest)
    and seating.size == contest.choices.size
    and (every apprentice, seat in seating {
      if seat is some(department) { contest.choices[apprentice].has(department) }
    })
    and (every department in 0..contest.places.size { fits(seating, contest, department) })
    and every department, queue in contest.queues {
      every at, apprentice in queue {
        if is_preferred(contest.choices[apprentice], department, seating[apprentice]) {
          is_shut_out(seating, contest, department, at)
        }
      }
    }
}

pub spec fn fits(seating: Seating, contest: Contest, department: Size) -> Bool {
  department < contest.places.size
    and department < contest.ends.size
    and every week in contest.week..contest.places[department].size {
      taken(seating, department, contest.ends[department], week) <= contest.places[department][week]
    }
}

// In some week of the turn of the apprentice at `at` in the queue, the department is full of those
// who are ahead of them.
pub spec fn is_shut_out(seating: Seating, contest: Contest, department: Size, at: Size) -> Bool {
  if not is_well_formed(contest)
      or seating.size != contest.choices.size
      or department >= contest.places.size {
    return false
  }

  (queue, ends) = (contest.queues[department], contest.ends[department])
  at < queue.size and any week in contest.week..ends[queue[at]] {
    taken(seating, department, ends, week) == contest.places[department][week]
      and every behind in at..queue.size {
        seating[queue[behind]] != department or ends[queue[behind]] <= week
      }
  }
}

// No other stable seating would give anyone a choice that they prefer.
pub spec fn is_highest(seating: Seating, contest: Contest) -> Bool {
  seating.size == contest.choices.size and every other: Seating {
    if is_stable(other, contest) {
      every apprentice, seat in other {
        if seat is some(department) {
          not is_preferred(contest.choices[apprentice], department, seating[apprentice])
        }
      }
    }
  }
}

type Requests {
  contest: Contest,
  seating: Seating,                  // What each apprentice is asking for.
  is_turned_away: List<List<Bool>>,  // For each department, whom it has turned away.
  is_settled: List<Bool>,            // The departments that have no need of another review.
}

fn Requests.new(contest: Contest) -> Requests {
  Requests {
    contest,
    seating: Seating.filled_by(
      contest.choices.size,
      apprentice => contest.choices[apprentice].first(),
    ),
    is_turned_away: List.filled(contest.places.size, List.filled(contest.choices.size, false)),
    is_settled: List.filled(contest.places.size, false),
  }
}

// A review never lets in anyone whom an earlier one turned away, so the reviews come to an end.
fn Requests.review(edit self, department: Size) {
  refused = refusals(@contest, department, @seating)
  was_refused = replace(edit @is_turned_away[department], refused)
  @is_settled[department] = true
  for apprentice, is_refused in refused {
    must_choose = if is_refused {
      @seating[apprentice] == department
    } else {
      was_refused[apprentice]
    }

    if not must_choose { continue }
    if not is_refused and @seating[apprentice] is some(left) { @is_settled[left] = false }
    @seating[apprentice] =
      @contest.choices[apprentice].first_where(choice => not @is_turned_away[choice][apprentice])
    if @seating[apprentice] is some(joined) { @is_settled[joined] = false }
  }
}

// For each apprentice, whether their turn wouldn't fit beside those of the ones ahead of them who
// are asking for the department and do fit. That's said even of those who haven't asked for it yet.
fn refusals(contest: Contest, department: Size, asking: Seating) -> List<Bool> {
  ends = contest.ends[department]
  var free = copy contest.places[department], is_refused = List.filled(asking.size, true)
  var first_full = contest.week
  while first_full < free.size and free[first_full] > 0 { first_full += 1 }

  for apprentice in contest.queues[department] {
    if ends[apprentice] > first_full { continue }
    is_refused[apprentice] = false
    if asking[apprentice] != department { continue }
    for week in reverse contest.week..ends[apprentice] {
      free[week] -= 1
      if free[week] == 0 { first_full = week }
    }
  }

  is_refused
}
