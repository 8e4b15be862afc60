// Hands out one week's places when each department has a queue of its own. Everyone asks for their
// first choice, and a crowded department turns people away from the back of its queue. Those then
// ask for their next choice, which may crowd another.
part proofs/contest

import ./places { Choices, Seating, headcount, is_preferred, is_queue_of }
import ./promises { occupied }

// `queues` and `places` are for each department, and `choices` for each apprentice.
pub fn settle(queues: [List<Size>], choices: [Choices], places: [Size]) -> Seating {
  proved require is_well_formed(queues, choices, places)
  claim is_stable(result, queues, choices, places)
  claim is_highest(result, queues, choices, places)

  var contest = Contest(queues, choices, places)
  while contest.crowded_department() is some(department) {
    while contest.headcounts[department] > places[department] { contest.turn_away_last(department) }
  }

  contest.seating
}

pub spec fn is_well_formed(queues: [List<Size>], choices: [Choices], places: [Size]) -> Bool {
  queues.size == places.size
    and (every queue in queues { is_queue_of(queue, choices.size) })
    and every wanted in choices {
      every department in wanted { department < places.size }
    }
}

// The seats are among the choices and fit the places. An apprentice only goes without a choice that
// they'd have preferred if it's full of those who are ahead of them in its queue.
pub spec fn is_stable(
  seating: Seating,
  queues: [List<Size>],
  choices: [Choices],
  places: [Size],
) -> Bool {
  is_well_formed(queues, choices, places)
    and seating.size == choices.size
    and (every apprentice, seat in seating {
      if seat is some(department) { choices[apprentice].has(department) }
    })
    and (every department, limit in places { occupied(seating, department) <= limit })
    and every department, queue in queues {
      every at, apprentice in queue {
        if is_preferred(choices[apprentice], department, seating[apprentice]) {
          occupied(seating, department) == places[department]
            and every behind in at..queue.size { seating[queue[behind]] != department }
        }
      }
    }
}

// No other stable seating would give anyone a choice that they prefer.
pub spec fn is_highest(
  seating: Seating,
  queues: [List<Size>],
  choices: [Choices],
  places: [Size],
) -> Bool {
  seating.size == choices.size and every other: Seating {
    if is_stable(other, queues, choices, places) {
      every apprentice, seat in other {
        if seat is some(department) {
          not is_preferred(choices[apprentice], department, seating[apprentice])
        }
      }
    }
  }
}

type Contest {
  queues: [List<Size>],
  choices: [Choices],
  places: [Size],
  cutoffs: List<Size>,               // How many in each queue haven't been turned away.
  is_turned_away: List<List<Bool>>,  // For each apprentice, by which departments.
  seating: Seating,                  // What each apprentice is asking for.
  headcounts: List<Size>,            // How many are asking for each department.
}
  claim is_well_formed(@queues, @choices, @places)
  claim @cutoffs.size == @headcounts.size == @places.size
  claim @is_turned_away.size == @seating.size == @choices.size
  claim every row in @is_turned_away { row.size == @places.size }
  claim every department, count in @headcounts { count == occupied(@seating, department) }
  claim every department, queue in @queues {
    @cutoffs[department] <= queue.size and every at, apprentice in queue {
      @is_turned_away[apprentice][department] == (at >= @cutoffs[department])
    }
  }
  claim every apprentice, seat in @seating {
    is_first_left(seat, @choices[apprentice], @is_turned_away[apprentice])
  }
  // A department that has turned someone away stays full.
  claim every department, queue in @queues {
    if @cutoffs[department] < queue.size { @headcounts[department] >= @places[department] }
  }
  // Nobody is turned away from a seat that a stable seating could give them.
  claim every other: Seating {
    if is_stable(other, @queues, @choices, @places) {
      every apprentice, seat in other {
        if seat is some(department) { not @is_turned_away[apprentice][department] }
      }
    }
  }

// The seat is the first of the choices that hasn't turned the apprentice away, if there's one left.
spec fn is_first_left(seat: Size?, choices: [Size], is_turned_away: [Bool]) -> Bool {
  (every department in choices { department < is_turned_away.size })
    and (if seat is some(department) { choices.has(department) and not is_turned_away[department] })
    and every department in 0..is_turned_away.size {
      if is_preferred(choices, department, seat) { is_turned_away[department] }
    }
}

fn Contest.new(queues: [List<Size>], choices: [Choices], places: [Size]) -> Contest {
  proved require is_well_formed(queues, choices, places)
  claim result.queues == queues and result.choices == choices and result.places == places

  seating = Seating.filled_by(choices.size, apprentice => choices[apprentice].first())
  Contest {
    queues,
    choices,
    places,
    cutoffs: queues.map(queue => queue.size),
    is_turned_away: List.filled(choices.size, List.filled(places.size, false)),
    headcounts: List<Size>.filled_by(places.size, department => headcount(seating, department)),
    seating,
  }
}

fn Contest.crowded_department(self) -> Size? {
  claim if result is some(department) {
    department < @places.size
  } else {
    every department, limit in @places { @headcounts[department] <= limit }
  }

  for department, limit in @places {
    if @headcounts[department] > limit { return department }
  }

  none
}

// The last in the department's queue is turned away, even if they haven't asked for it yet.
fn Contest.turn_away_last(edit self, department: Size) {
  proved require department < @places.size, @headcounts[department] > @places[department]
  claim @queues == old @queues and @choices == old @choices and @places == old @places

  prove @cutoffs[department] > 0
  last = @queues[department][@cutoffs[department] - 1]
  prove every other: Seating {
    if is_stable(other, @queues, @choices, @places) { other[last] != department }
  } by {
    last_cannot_stay(self, department, other)
  }

  @cutoffs[department] -= 1
  @is_turned_away[last][department] = true
  if @seating[last] != department { return }
  @headcounts[department] -= 1
  @seating[last] = @choices[last].first_where(choice => not @is_turned_away[last][choice])
  if @seating[last] is some(next) { @headcounts[next] += 1 }
}
