// What it means to seat one week's Lineup fairly, as terms for the claims of each step. The lemmas
// in proofs/rota.stet show that this makes a fair week in the terms of required_turns.stet.
import ../lineup { Lineup, Standing }
import ../places { Seating, headcount, is_before }

// Which of the six groups the apprentice is in, for the department's places.
pub spec fn group_of(standing: Standing, department: Size) -> Int {
  if standing.time_to_spare <= 0 {
    return if standing.hold != department { 3 } else if standing.is_at_work { 1 } else { 2 }
  }

  if standing.hold != department { 6 } else if standing.is_at_work { 4 } else { 5 }
}

pub spec fn goes_first(lineup: Lineup, department: Size, one: Size, other: Size) -> Bool {
  if one >= lineup.standings.size or other >= lineup.standings.size { return false }
  (group, other_group) =
    (group_of(lineup.standings[one], department), group_of(lineup.standings[other], department))
  if group != other_group { group < other_group } else { is_before(lineup.queue, one, other) }
}

// Someone only loses the place that they hold, or goes without any, if each department that would
// do is full of those who go first.
pub spec fn is_in_order(given: Seating, lineup: Lineup) -> Bool {
  given.size == lineup.standings.size == lineup.choices.size
    and (every department, limit in lineup.places { headcount(given, department) <= limit })
    and (every apprentice, seat in given {
      if seat is some(department) {
        lineup.standings[apprentice].hold == department
          or lineup.choices[apprentice].has(department)
      }
    })
    and every apprentice, seat in given {
      every department, limit in lineup.places {
        if seat != department
            and (lineup.standings[apprentice].hold == department
              or (seat is none and lineup.choices[apprentice].has(department))) {
          headcount(given, department) == limit and every other, other_seat in given {
            if other_seat == department { goes_first(lineup, department, other, apprentice) }
          }
        }
      }
    }
}

// The department's places that nobody holds, less those that went to others who are before the
// apprentice in the queue.
pub spec fn open_places_left(
  given: Seating,
  lineup: Lineup,
  department: Size,
  apprentice: Size,
) -> Int {
  if given.size != lineup.standings.size or department >= lineup.places.size { return 0 }
  everyone = range_list(0, lineup.standings.size)
  max(
    lineup.places[department] - everyone.count(each => lineup.standings[each].hold == department),
    0,
  )
    - everyone.count(
      each => given[each] == department
        and lineup.standings[each].hold != department
        and is_before(lineup.queue, each, apprentice)
    )
}

// Someone only gets a place that another holds if no open one was left for them anywhere.
pub spec fn spares_held_places(given: Seating, lineup: Lineup) -> Bool {
  given.size == lineup.standings.size == lineup.choices.size and every apprentice, seat in given {
    if seat is some(department)
        and lineup.standings[apprentice].hold != department
        and open_places_left(given, lineup, department, apprentice) <= 0 {
      every other in lineup.choices[apprentice] {
        open_places_left(given, lineup, other, apprentice) <= 0
      }
    }
  }
}

// No move would help anyone who took a held place, or who waits and may displace others.
pub spec fn leaves_no_move(given: Seating, lineup: Lineup) -> Bool {
  every apprentice in 0..given.size {
    if is_owed_moves(given, lineup, apprentice) {
      any reached: List<Size?> { is_shut_in(reached, given, lineup, apprentice) }
    }
  }
}

pub spec fn is_owed_moves(given: Seating, lineup: Lineup, apprentice: Size) -> Bool {
  if apprentice >= min(given.size, lineup.standings.size) { return false }
  taken = given[apprentice]
    else return apprentice < lineup.may_displace.size and lineup.may_displace[apprentice]
  lineup.standings[apprentice].hold != taken
    and open_places_left(given, lineup, taken, apprentice) <= 0
}

// None of the departments that were `reached` has an open place for the apprentice. They include
// all the apprentice's choices, and all those of anyone who has an open place in one of them.
pub spec fn is_shut_in(reached: [Size?], given: Seating, lineup: Lineup, apprentice: Size) -> Bool {
  opaque
  given.size == lineup.standings.size == lineup.choices.size
    and apprentice < given.size
    and are_reached(lineup.choices[apprentice], reached)
    and every department, entrant in reached {
      if entrant is not none {
        open_places_left(given, lineup, department, apprentice) <= 0
          and every mover, seat in given {
            if seat == department
                and lineup.standings[mover].hold != department
                and open_places_left(given, lineup, department, mover) > 0 {
              are_reached(lineup.choices[mover], reached)
            }
          }
      }
    }
}

pub spec fn are_reached(departments: [Size], entrants: [Size?]) -> Bool {
  every each in departments { each < entrants.size and entrants[each] is not none }
}
