// Looks over a week's required turns for a move that the proposal overlooked. That happens because
// a place that a proposed move frees goes to whoever comes first, and not to whom it was meant for.
part proofs/reseating

import ./handout { Standing, is_in_order, is_well_formed, open_places, spares_held_places }
import ./places { Choices, Seating, headcount, headcounts, is_before, is_queue_of }

// Like `handout.hand_out`, but then moves others for as long as that finds an open place for
// someone who took a held one, or who waits and may displace them.
//
// Each move gives one more apprentice an open place, and takes none from anyone who is before them
// in the queue, so the moves come to an end.
pub fn hand_out(
  queue: [Size],
  standings: [Standing],
  take choices: List<Choices>,
  places: [Size],
  may_displace: [Bool],
) -> Seating {
  proved require is_well_formed(queue, standings, choices, places)
  claim is_in_order(result, queue, standings, old choices, places)
  claim spares_held_places(result, queue, standings, old choices, places)
  claim leaves_no_move(result, queue, standings, old choices, places, may_displace)

  spec offered = choices
  loop {
    invariant are_same_choices(choices, offered)

    given = handout.hand_out(queue, standings, choices, places)
    moved = with_next_move(given, queue, standings, choices, places, may_displace) else {
      proof only_the_choices_matter(given, queue, standings, choices, offered, places, may_displace)
      return given
    }

    for apprentice, edit usable in choices {
      usable.sort_by(department => moved[apprentice] != department)
    }
  }
}

// No move would help anyone who took a held place, or who waits and may displace others.
pub spec fn leaves_no_move(
  given: Seating,
  queue: [Size],
  standings: [Standing],
  choices: [Choices],
  places: [Size],
  may_displace: [Bool],
) -> Bool {
  every apprentice in 0..given.size {
    if is_owed_moves(given, queue, standings, places, may_displace, apprentice) {
      any reached: List<Size?> {
        is_shut_in(reached, given, queue, standings, choices, places, apprentice)
      }
    }
  }
}

pub spec fn is_owed_moves(
  given: Seating,
  queue: [Size],
  standings: [Standing],
  places: [Size],
  may_displace: [Bool],
  apprentice: Size,
) -> Bool {
  if apprentice >= min(given.size, standings.size) { return false }
  taken = given[apprentice] else return apprentice < may_displace.size and may_displace[apprentice]
  standings[apprentice].hold != taken
    and open_places(given, queue, standings, places, taken, apprentice) <= 0
}

// None of the departments that were `reached` has an open place for the apprentice. They include
// all the apprentice's choices, and all those of anyone who has an open place in one of them.
pub spec fn is_shut_in(
  reached: [Size?],
  given: Seating,
  queue: [Size],
  standings: [Standing],
  choices: [Choices],
  places: [Size],
  apprentice: Size,
) -> Bool {
  opaque
  given.size == standings.size == choices.size
    and apprentice < given.size
    and are_reached(choices[apprentice], reached)
    and every department, entrant in reached {
      if entrant is not none {
        open_places(given, queue, standings, places, department, apprentice) <= 0
          and every mover, seat in given {
            if seat == department
                and standings[mover].hold != department
                and open_places(given, queue, standings, places, department, mover) > 0 {
              are_reached(choices[mover], reached)
            }
          }
      }
    }
}

pub spec fn are_reached(departments: [Size], entrants: [Size?]) -> Bool {
  every each in departments { each < entrants.size and entrants[each] is not none }
}

// The seats after the moves for the first apprentice whom any would help. Like `handout.propose`,
// it only guides the choice between departments, so someone who is put out still has their seat
// here.
fn with_next_move(
  given: Seating,
  queue: [Size],
  standings: [Standing],
  choices: [Choices],
  places: [Size],
  may_displace: [Bool],
) -> Seating? {
  proved require is_well_formed(queue, standings, choices, places), given.size == standings.size
  claim if result is none {
    leaves_no_move(given, queue, standings, choices, places, may_displace)
  }

  holders = headcounts(standings.map(each => each.hold), places.size)

  // For each department, the open places that are left at this point in the queue, and who has the
  // others.
  var open = List<Int>.filled_by(places.size, at => places[at] - holders[at])
  var movers = List.filled(places.size, List<Size>())

  // A search that fails only reaches full departments, so later ones needn't go there again.
  var entrants = List<Size?>.filled(places.size, none)
  proof all_open_at_first(given, queue, standings, places, open)
  for at, apprentice in queue {
    invariant open.size == movers.size == entrants.size == places.size
    invariant every department, left in open {
      left == open_after(at, given, queue, standings, places, department)
    }

    invariant has_movers(at, movers, given, queue, standings, places)
    invariant every department, entrant in entrants { entrant is none or open[department] <= 0 }
    invariant is_closed(entrants, choices, movers)
    invariant every earlier in 0..at {
      if is_owed_moves(given, queue, standings, places, may_displace, queue[earlier]) {
        any reached: List<Size?> {
          is_shut_in(reached, given, queue, standings, choices, places, queue[earlier])
        }
      }
    }

    proof one_more_in_the_queue(at, given, queue, standings, places)
    if given[apprentice] is some(department) {
      if standings[apprentice].hold == department { continue }
      open[department] -= 1
      if open[department] >= 0 {
        movers[department].push(apprentice)
        continue
      }
    } else if not may_displace[apprentice] {
      continue
    }

    // Someone less urgent is only put out if no empty place is within reach.
    reached = reach(edit entrants, apprentice, choices, movers)
    ends = reached.filter(department => open[department] > 0)
    if ends.min_by(department => headcount(given, department) == places[department]) is some(end) {
      return moved_up(given, end, entrants, apprentice, queue, choices)
    }

    proof failure_shuts_in(at, entrants, movers, given, queue, standings, choices, places)
  }

  none
}

// Returns the departments that the apprentice can reach by moving others, those that take the
// fewest moves first. `entrants` has who would move into each department that has been reached.
fn reach(
  edit entrants: List<Size?>,
  apprentice: Size,
  choices: [Choices],
  movers: [List<Size>],
) -> List<Size> {
  proved require is_closed(entrants, choices, movers)
  claim is_closed(entrants, choices, movers) and are_reached(choices[apprentice], entrants)
  claim every department, entrant in entrants {
    entrant is none or (old entrants)[department] is not none or result.has(department)
  }

  var reached = List<Size>(), seekers: List<Size> = [apprentice], at: Size = 0
  while at < seekers.size {
    // Only the seekers who haven't been asked yet can lead anywhere new.
    invariant is_searching(at, seekers, entrants, choices, movers) and seekers[0] == apprentice

    seeker = seekers[at]
    for tried, department in choices[seeker] {
      invariant is_searching(at, seekers, entrants, choices, movers) and seekers[0] == apprentice
      invariant at < seekers.size and seekers[at] == seeker
      invariant every earlier in 0..tried {
        choices[seeker][earlier] < entrants.size and entrants[choices[seeker][earlier]] is not none
      }

      if entrants[department] is not none { continue }
      entrants[department] = seeker
      reached.push(department)

      // Whoever came last is asked to move first.
      seekers.append(movers[department].reversed())
    }

    at += 1
  }

  reached
}

// Moves an entrant into the department `end`, the next into the place that they left, and so on
// back to the apprentice.
fn moved_up(
  take seating: Seating,
  end: Size,
  entrants: [Size?],
  apprentice: Size,
  queue: [Size],
  choices: [Choices],
) -> Seating {
  var department = end
  loop {
    entrant = entrants[department] else panic("a department on the way has been reached")

    // Someone more urgent who is waiting for this place would get it, and leave the entrant without
    // any. So the moves stop here.
    first = queue.first_where(
      each => each == entrant or (seating[each] is none and choices[each].has(department))
    )
    if first != entrant { return seating }

    left = replace(edit seating[entrant], department)
    if entrant == apprentice { return seating }
    department = left else panic("those who are moved have a place")
  }
}
