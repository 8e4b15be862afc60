// Looks over a week's required turns for a move that the proposal overlooked. That happens because
// a place that a proposed move frees goes to whoever comes first, and not to whom it was meant for.
part proofs/reseating

import ./lineup { Lineup }
import ./places { Choices, Seating, headcount, is_before }
import ./terms/fair_seating {
  are_reached, is_owed_moves, is_shut_in, leaves_no_move, open_places_left,
}

// The seats after the moves for the first apprentice whom any would help. They're only a
// suggestion, so someone who is put out still has their seat here.
pub fn next_move(given: Seating, lineup: Lineup) -> Seating? {
  proved require given.size == lineup.standings.size
  claim if result is none { leaves_no_move(given, lineup) }

  // For each department, the open places that are left at this point in the queue, and who has the
  // others.
  var open = lineup.open_places().map(count => Int(count))
  var movers = List.filled(lineup.places.size, List<Size>())

  // A search that fails only reaches full departments, so later ones needn't go there again.
  var entrants = List<Size?>.filled(lineup.places.size, none)
  for at, apprentice in lineup.queue {
    invariant open.size == movers.size == entrants.size == lineup.places.size
    invariant every department, left in open { left == open_after(at, given, lineup, department) }

    invariant has_movers(at, movers, given, lineup)
    invariant every department, entrant in entrants { entrant is none or open[department] <= 0 }
    invariant is_closed(entrants, lineup.choices, movers)
    invariant every earlier in 0..at {
      if is_owed_moves(given, lineup, lineup.queue[earlier]) {
        any reached: List<Size?> { is_shut_in(reached, given, lineup, lineup.queue[earlier]) }
      }
    }

    proof one_more_in_the_queue(at, given, lineup)
    if given[apprentice] is some(department) {
      if lineup.standings[apprentice].hold == department { continue }
      open[department] -= 1
      if open[department] >= 0 {
        movers[department].push(apprentice)
        continue
      }
    } else if not lineup.may_displace[apprentice] {
      continue
    }

    // Someone less urgent is only put out if no empty place is within reach.
    reached = reach(edit entrants, apprentice, lineup.choices, movers)
    ends = reached.filter(department => open[department] > 0)
    if ends.min_by(department => headcount(given, department) == lineup.places[department])
        is some(end) {
      return moved_up(given, end, entrants, apprentice, lineup)
    }

    proof failure_shuts_in(at, entrants, movers, given, lineup)
  }

  none
}

// Returns the departments that the apprentice can reach by moving others, those that take the
// fewest moves first. `entrants` has who would move into each department that has been reached.
fn reach(
  edit entrants: List<Size?>,
  apprentice: Size,
  choices: [Choices],
  movers: [List<Size>],
) -> List<Size> {
  proved require is_closed(entrants, choices, movers)
  claim is_closed(entrants, choices, movers) and are_reached(choices[apprentice], entrants)
  claim every department, entrant in entrants {
    entrant is none or (old entrants)[department] is not none or result.has(department)
  }

  var reached = List<Size>(), seekers: List<Size> = [apprentice], at: Size = 0
  while at < seekers.size {
    // Only the seekers who haven't been asked yet can lead anywhere new.
    invariant is_searching(at, seekers, entrants, choices, movers) and seekers[0] == apprentice

    seeker = seekers[at]
    for tried, department in choices[seeker] {
      invariant is_searching(at, seekers, entrants, choices, movers) and seekers[0] == apprentice
      invariant at < seekers.size and seekers[at] == seeker
      invariant every earlier in 0..tried {
        choices[seeker][earlier] < entrants.size and entrants[choices[seeker][earlier]] is not none
      }

      if entrants[department] is not none { continue }
      entrants[department] = seeker
      reached.push(department)

      // Whoever came last is asked to move first.
      seekers.append(movers[department].reversed())
    }

    at += 1
  }

  reached
}

// Moves an entrant into the department `end`, the next into the place that they left, and so on
// back to the apprentice.
fn moved_up(
  take seating: Seating,
  end: Size,
  entrants: [Size?],
  apprentice: Size,
  lineup: Lineup,
) -> Seating {
  var department = end
  loop {
    entrant = entrants[department] else panic("a department on the way has been reached")

    // Someone more urgent who is waiting for this place would get it, and leave the entrant without
    // any. So the moves stop here.
    first = lineup.queue.first_where(
      each => each == entrant or (seating[each] is none and lineup.choices[each].has(department))
    )
    if first != entrant { return seating }

    left = replace(edit seating[entrant], department)
    if entrant == apprentice { return seating }
    department = left else panic("those who are moved have a place")
  }
}
