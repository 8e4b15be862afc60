// Looks over a week's required turns for a move that the proposal overlooked. That happens because
// a place that a proposed move frees goes to whoever comes first, and not to whom it was meant for.
import ./holds { Standing }
import ./places { Choices, Seating, headcount, headcounts }

// Like `holds.hand_out`, but then moves others for as long as that finds an open place for someone
// who took a held one, or who waits and may displace them.
//
// Each move gives one more apprentice an open place, and takes none from anyone who is before them
// in the queue, so the moves come to an end.
pub fn hand_out(
  queue: [Size],
  standings: [Standing],
  take choices: List<Choices>,
  places: [Size],
  may_displace: [Bool],
) -> Seating {
  loop {
    given = holds.hand_out(queue, standings, choices, places)
    moved = with_next_move(given, queue, standings, choices, places, may_displace) else return given
    for apprentice, edit usable in choices {
      usable.sort_by(department => moved[apprentice] != department)
    }
  }
}

// The seats after the moves for the first apprentice whom any would help. Like `holds.propose`, it
// only guides the choice between departments, so someone who is put out still has their seat here.
fn with_next_move(
  given: Seating,
  queue: [Size],
  standings: [Standing],
  choices: [Choices],
  places: [Size],
  may_displace: [Bool],
) -> Seating? {
  holders = headcounts(standings.map(each => each.hold), places.size)

  // For each department, the open places that are left at this point in the queue, and who has the
  // others.
  var open = List<Int>.filled_by(places.size, at => places[at] - holders[at])
  var movers = List.filled(places.size, List<Size>())

  // A search that fails only reaches full departments, so later ones needn't go there again.
  var entrants = List<Size?>.filled(places.size, none)
  for apprentice in queue {
    if given[apprentice] is some(department) {
      if standings[apprentice].hold == department { continue }
      if open[department] > 0 {
        open[department] -= 1
        movers[department].push(apprentice)
        continue
      }
    } else if not may_displace[apprentice] {
      continue
    }

    // Someone less urgent is only put out if no empty place is within reach.
    reached = reach(edit entrants, apprentice, choices, movers)
    end = reached
        .filter(department => open[department] > 0)
        .min_by(department => headcount(given, department) == places[department])
      else continue
    return moved_up(given, end, entrants, apprentice, queue, choices)
  }

  none
}

// Returns the departments that the apprentice can reach by moving others, those that take the
// fewest moves first. `entrants` has who would move into each department that has been reached.
fn reach(
  edit entrants: List<Size?>,
  apprentice: Size,
  choices: [Choices],
  movers: [List<Size>],
) -> List<Size> {
  var reached = List<Size>(), seekers: List<Size> = [apprentice], at = 0
  while at < seekers.size {
    for department in choices[seekers[at]] {
      if entrants[department] is not none { continue }
      entrants[department] = seekers[at]
      reached.push(department)

      // Whoever came last is asked to move first.
      seekers.append(movers[department].reversed())
    }

    at += 1
  }

  reached
}

// Moves an entrant into the department `end`, the next into the place that they left, and so on
// back to the apprentice.
fn moved_up(
  take seating: Seating,
  end: Size,
  entrants: [Size?],
  apprentice: Size,
  queue: [Size],
  choices: [Choices],
) -> Seating {
  var department = end
  loop {
    entrant = entrants[department] else panic("a department on the way has been reached")

    // Someone more urgent who is waiting for this place would get it, and leave the entrant without
    // any. So the moves stop here.
    first = queue.first_where(
      each => each == entrant or (seating[each] is none and choices[each].has(department))
    )
    if first != entrant { return seating }

    left = replace(edit seating[entrant], department)
    if entrant == apprentice { return seating }
    department = left else panic("those who are moved have a place")
  }
}
