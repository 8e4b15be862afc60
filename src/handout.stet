// Hands out one week's places for required turns, when some apprentices hold theirs.
part proofs/handout

import ./matching
import ./places {
  Allotment, Choices, Seating, headcount, headcounts, is_before, is_preferred, is_queue_of,
  is_round,
}

pub data Standing {
  hold: Size?,  // The department where the apprentice holds a place.
  is_at_work: Bool,
  time_to_spare: Int,
}

fn Standing.has_no_time_to_spare(self) -> Bool { @time_to_spare <= 0 }

// `choices` are the departments where each apprentice could train. A holder who is at school has
// none, but is in the result if their place stays empty for them.
pub fn hand_out(
  queue: [Size],
  standings: [Standing],
  choices: [Choices],
  places: [Size],
) -> Seating {
  proved require is_well_formed(queue, standings, choices, places)
  claim is_in_order(result, queue, standings, choices, places)
  claim spares_held_places(result, queue, standings, choices, places)

  everyone = List.filled(standings.size, true)
  unreserved = List<Size>.filled(places.size, 0)
  var week = Allotment(standings.size, places)

  // Without holders, the queue is already in the order of the groups.
  if standings.all(each => each.hold is none) {
    week.allot(queue, everyone, choices, unreserved)
    proof all_places_are_open(week.seating, queue, standings, choices, places)
    return week.seating
  }

  own_places = standings.map(each => each.own_place())
  no_time_to_spare = standings.map(each => each.has_no_time_to_spare())
  at_work = standings.map(each => each.is_at_work)
  no_time_to_spare_at_work = standings.map(each => each.has_no_time_to_spare() and each.is_at_work)
  still_held = holders_with_time_to_spare(standings, places.size)

  // Holders with no time to spare come first, those at work and then those at school.
  week.allot(queue, no_time_to_spare_at_work, own_places, unreserved)
  prove is_in_order_up_to(1, week, queue, standings, choices)
  week.allot(queue, no_time_to_spare, own_places, unreserved)
  prove is_in_order_up_to(2, week, queue, standings, choices)
  spec first = week

  // Others with no time to spare only take a held place if they can't get another.
  week.allot(queue, no_time_to_spare, choices, still_held)
  spec second = week
  week.allot(queue, no_time_to_spare, choices, unreserved)
  prove is_in_order_up_to(3, week, queue, standings, choices)

  // The other holders follow, first those at work and then those at school.
  week.allot(queue, at_work, own_places, unreserved)
  prove is_in_order_up_to(4, week, queue, standings, choices)
  week.allot(queue, everyone, own_places, unreserved)
  prove is_in_order_up_to(5, week, queue, standings, choices)
  week.allot(queue, everyone, choices, unreserved)
  prove is_in_order_up_to(6, week, queue, standings, choices)
  prove is_in_order(week.seating, queue, standings, choices, places)
  proof held_places_come_last(
    first, second, week.seating, queue, standings, choices, no_time_to_spare, still_held,
  )
  week.seating
}

pub spec fn is_well_formed(
  queue: [Size],
  standings: [Standing],
  choices: [Choices],
  places: [Size],
) -> Bool {
  choices.size == standings.size
    and is_queue_of(queue, standings.size)
    and (every wanted in choices {
      every department in wanted { department < places.size }
    })
    and (every each in standings {
      if each.hold is some(department) { department < places.size }
    })
    and every one, first in standings {
      every other, second in standings {
        if is_before(queue, one, other) { first.time_to_spare <= second.time_to_spare }
      }
    }
}

pub spec fn group_of(standing: Standing, department: Size) -> Int {
  if standing.time_to_spare <= 0 {
    return if standing.hold != department { 3 } else if standing.is_at_work { 1 } else { 2 }
  }

  if standing.hold != department { 6 } else if standing.is_at_work { 4 } else { 5 }
}

pub spec fn goes_first(
  queue: [Size],
  standings: [Standing],
  department: Size,
  one: Size,
  other: Size,
) -> Bool {
  if one >= standings.size or other >= standings.size { return false }
  (group, other_group) =
    (group_of(standings[one], department), group_of(standings[other], department))
  if group != other_group { group < other_group } else { is_before(queue, one, other) }
}

// Someone only loses the place that they hold, or goes without any, if each department that would
// do is full of those who go first.
pub spec fn is_in_order(
  given: Seating,
  queue: [Size],
  standings: [Standing],
  choices: [Choices],
  places: [Size],
) -> Bool {
  given.size == standings.size == choices.size
    and (every department, limit in places { headcount(given, department) <= limit })
    and (every apprentice, seat in given {
      if seat is some(department) {
        standings[apprentice].hold == department or choices[apprentice].has(department)
      }
    })
    and every apprentice, seat in given {
      every department, limit in places {
        if seat != department
            and (standings[apprentice].hold == department
              or (seat is none and choices[apprentice].has(department))) {
          headcount(given, department) == limit and every other, other_seat in given {
            if other_seat == department {
              goes_first(queue, standings, department, other, apprentice)
            }
          }
        }
      }
    }
}

// The department's places that nobody holds, less those that went to others who are before the
// apprentice in the queue.
pub spec fn open_places(
  given: Seating,
  queue: [Size],
  standings: [Standing],
  places: [Size],
  department: Size,
  apprentice: Size,
) -> Int {
  if given.size != standings.size or department >= places.size { return 0 }
  everyone = range_list(0, standings.size)
  places[department]
    - everyone.count(each => standings[each].hold == department)
    - everyone.count(
      each => given[each] == department
        and standings[each].hold != department
        and is_before(queue, each, apprentice)
    )
}

// Someone only gets a place that another holds if no open one was left for them anywhere.
pub spec fn spares_held_places(
  given: Seating,
  queue: [Size],
  standings: [Standing],
  choices: [Choices],
  places: [Size],
) -> Bool {
  given.size == standings.size == choices.size and every apprentice, seat in given {
    if seat is some(department)
        and standings[apprentice].hold != department
        and open_places(given, queue, standings, places, department, apprentice) <= 0 {
      every other in choices[apprentice] {
        open_places(given, queue, standings, places, other, apprentice) <= 0
      }
    }
  }
}

// For each department, how many of its holders have time to spare, and so could lose their place.
fn holders_with_time_to_spare(standings: [Standing], department_count: Size) -> List<Size> {
  claim result.size == department_count and every department, count in result {
    count == range_list(0, standings.size)
      .count(each => standings[each].hold == department and standings[each].time_to_spare > 0)
  }

  headcounts(
    standings.map(each => if each.has_no_time_to_spare() { none } else { each.hold }),
    department_count,
  )
}

fn Standing.own_place(self) -> Choices {
  if @hold is some(department) { [department] } else { [] }
}

// Finds a seating that keeps the order of `hand_out`, with others moved so that few have to wait.
// Like `matching.propose`, it only guides the choice between departments.
pub fn propose(
  queue: [Size],
  standings: [Standing],
  choices: [Choices],
  places: [Size],
  may_displace: [Bool],
) -> Seating {
  if standings.all(each => each.hold is none) {
    return matching.propose(queue, choices, places, may_displace)
  }

  // Others are always moved for someone who would otherwise take a held place.
  with_time = holders_with_time_to_spare(standings, places.size)
  may_move = List.filled_by(standings.size, at => {
    may_displace[at]
      or (standings[at].has_no_time_to_spare() and choices[at].any(each => with_time[each] > 0))
  })

  // A first try shows who has no time to spare and finds no place, and the second lets them take
  // held ones. The two kinds of place are matched apart, so that nobody is moved into a held one.
  holders = headcounts(standings.map(each => each.hold), places.size)
  held = List<Size>.filled_by(places.size, at => min(holders[at], places[at]))
  open = List<Size>.filled_by(places.size, at => places[at] - held[at])
  var seating = Seating(), is_stranded = List.filled(standings.size, false)
  for _ in 0..2 {
    claims = List<Choices>.filled_by(standings.size, apprentice => {
      if is_stranded[apprentice] { choices[apprentice] } else { standings[apprentice].own_place() }
    })

    claimants = queue
      .filter(apprentice => not claims[apprentice].is_empty())
      .sorted_by(apprentice => {
        each = standings[apprentice]
        (not each.has_no_time_to_spare(), is_stranded[apprentice], not each.is_at_work)
      })

    in_held = matching.propose(claimants, claims, held, may_displace)
    seating = matching.propose(queue.filter(each => in_held[each] is none), choices, open, may_move)
    for apprentice, edit seat in seating {
      seat = seat else in_held[apprentice]
      is_stranded[apprentice] = seat is none and standings[apprentice].has_no_time_to_spare()
    }

    if not is_stranded.has(true) { break }
  }

  seating
}
