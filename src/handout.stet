// Hands out one week's places for required turns, by the order of places.
part proofs/handout

import ./lineup { Group, Lineup, Standing }
import ./places {
  Allotment, Choices, Seating, headcount, headcounts, is_before, is_preferred, is_queue_of,
  is_round,
}

// A holder gets their own place if they can, and anyone else their first choice that has room.
pub fn hand_out(lineup: Lineup) -> Seating {
  claim is_in_order(result, lineup)
  claim spares_held_places(result, lineup)

  (queue, choices) = (lineup.queue, lineup.choices)
  unreserved = List<Size>.filled(lineup.places.size, 0)
  var allotment = Allotment(choices.size, lineup.places)

  // Without holders, the queue is already in the order of the groups.
  if not lineup.has_holders() {
    allotment.allot(queue, List.filled(choices.size, true), choices, unreserved)
    proof all_places_are_open(allotment.seating, lineup)
    return allotment.seating
  }

  own = lineup.standings.map(each => each.own_place())
  as_holders = lineup.standings.map(each => each.group(as_holder: true))
  as_others = lineup.standings.map(each => each.group(as_holder: false))

  allotment.allot(
    queue,
    are_in(as_holders, :holders_at_work_with_no_time_to_spare),
    own,
    unreserved,
  )
  prove is_in_order_up_to(1, allotment, lineup)
  allotment.allot(
    queue,
    are_in(as_holders, :holders_at_school_with_no_time_to_spare),
    own,
    unreserved,
  )
  prove is_in_order_up_to(2, allotment, lineup)
  spec first = allotment

  // This group only takes a held place if it can't get another, so it has two rounds.
  no_time_to_spare = are_in(as_others, :others_with_no_time_to_spare)
  still_held = lineup.holders_with_time_to_spare()
  allotment.allot(queue, no_time_to_spare, choices, still_held)
  spec second = allotment
  allotment.allot(queue, no_time_to_spare, choices, unreserved)
  prove is_in_order_up_to(3, allotment, lineup)

  allotment.allot(queue, are_in(as_holders, :other_holders_at_work), own, unreserved)
  prove is_in_order_up_to(4, allotment, lineup)
  allotment.allot(queue, are_in(as_holders, :other_holders_at_school), own, unreserved)
  prove is_in_order_up_to(5, allotment, lineup)
  allotment.allot(queue, are_in(as_others, :everyone_else), choices, unreserved)
  prove is_in_order_up_to(6, allotment, lineup)
  prove is_in_order(allotment.seating, lineup)
  proof held_places_come_last(
    first, second, allotment.seating, lineup, no_time_to_spare, still_held,
  )
  allotment.seating
}

fn are_in(groups: [Group], group: Group) -> List<Bool> { groups.map(each => each == group) }

pub spec fn group_of(standing: Standing, department: Size) -> Int {
  if standing.time_to_spare <= 0 {
    return if standing.hold != department { 3 } else if standing.is_at_work { 1 } else { 2 }
  }

  if standing.hold != department { 6 } else if standing.is_at_work { 4 } else { 5 }
}

pub spec fn goes_first(lineup: Lineup, department: Size, one: Size, other: Size) -> Bool {
  if one >= lineup.standings.size or other >= lineup.standings.size { return false }
  (group, other_group) =
    (group_of(lineup.standings[one], department), group_of(lineup.standings[other], department))
  if group != other_group { group < other_group } else { is_before(lineup.queue, one, other) }
}

// Someone only loses the place that they hold, or goes without any, if each department that would
// do is full of those who go first.
pub spec fn is_in_order(given: Seating, lineup: Lineup) -> Bool {
  given.size == lineup.standings.size == lineup.choices.size
    and (every department, limit in lineup.places { headcount(given, department) <= limit })
    and (every apprentice, seat in given {
      if seat is some(department) {
        lineup.standings[apprentice].hold == department
          or lineup.choices[apprentice].has(department)
      }
    })
    and every apprentice, seat in given {
      every department, limit in lineup.places {
        if seat != department
            and (lineup.standings[apprentice].hold == department
              or (seat is none and lineup.choices[apprentice].has(department))) {
          headcount(given, department) == limit and every other, other_seat in given {
            if other_seat == department { goes_first(lineup, department, other, apprentice) }
          }
        }
      }
    }
}

// The department's places that nobody holds, less those that went to others who are before the
// apprentice in the queue.
pub spec fn open_places_left(
  given: Seating,
  lineup: Lineup,
  department: Size,
  apprentice: Size,
) -> Int {
  if given.size != lineup.standings.size or department >= lineup.places.size { return 0 }
  everyone = range_list(0, lineup.standings.size)
  max(
    lineup.places[department] - everyone.count(each => lineup.standings[each].hold == department),
    0,
  )
    - everyone.count(
      each => given[each] == department
        and lineup.standings[each].hold != department
        and is_before(lineup.queue, each, apprentice)
    )
}

// Someone only gets a place that another holds if no open one was left for them anywhere.
pub spec fn spares_held_places(given: Seating, lineup: Lineup) -> Bool {
  given.size == lineup.standings.size == lineup.choices.size and every apprentice, seat in given {
    if seat is some(department)
        and lineup.standings[apprentice].hold != department
        and open_places_left(given, lineup, department, apprentice) <= 0 {
      every other in lineup.choices[apprentice] {
        open_places_left(given, lineup, other, apprentice) <= 0
      }
    }
  }
}
