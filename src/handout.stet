// Hands out one week's places for required turns, by the order of places.
part proofs/handout

import ./lineup { Group, Lineup }
import ./places { Allotment, Seating, headcount, is_before, is_preferred, is_round }
import ./terms/fair_seating {
  goes_first, group_of, is_in_order, open_places_left, spares_held_places,
}

// A holder gets their own place if they can, and anyone else their first choice that has room.
pub fn hand_out(lineup: Lineup) -> Seating {
  claim is_in_order(result, lineup)
  claim spares_held_places(result, lineup)

  (queue, choices) = (lineup.queue, lineup.choices)
  unreserved = List<Size>.filled(lineup.places.size, 0)
  var allotment = Allotment(choices.size, lineup.places)

  // Without holders, the queue is already in the order of the groups.
  if not lineup.has_holders() {
    allotment.allot(queue, List.filled(choices.size, true), choices, unreserved)
    return allotment.seating
  }

  own = lineup.standings.map(each => each.own_place())
  as_holders = lineup.standings.map(each => each.group(as_holder: true))
  as_others = lineup.standings.map(each => each.group(as_holder: false))

  allotment.allot(
    queue,
    are_in(as_holders, :holders_at_work_with_no_time_to_spare),
    own,
    unreserved,
  )
  prove is_in_order_up_to(1, allotment, lineup)
  allotment.allot(
    queue,
    are_in(as_holders, :holders_at_school_with_no_time_to_spare),
    own,
    unreserved,
  )
  prove is_in_order_up_to(2, allotment, lineup)
  spec first = allotment

  // This group only takes a held place if it can't get another, so it has two rounds.
  no_time_to_spare = are_in(as_others, :others_with_no_time_to_spare)
  still_held = lineup.holders_with_time_to_spare()
  allotment.allot(queue, no_time_to_spare, choices, still_held)
  spec second = allotment
  allotment.allot(queue, no_time_to_spare, choices, unreserved)
  prove is_in_order_up_to(3, allotment, lineup)

  allotment.allot(queue, are_in(as_holders, :other_holders_at_work), own, unreserved)
  prove is_in_order_up_to(4, allotment, lineup)
  allotment.allot(queue, are_in(as_holders, :other_holders_at_school), own, unreserved)
  prove is_in_order_up_to(5, allotment, lineup)
  allotment.allot(queue, are_in(as_others, :everyone_else), choices, unreserved)
  prove is_in_order_up_to(6, allotment, lineup)
  prove is_in_order(allotment.seating, lineup)
  proof held_places_come_last(
    first, second, allotment.seating, lineup, no_time_to_spare, still_held,
  )
  allotment.seating
}

fn are_in(groups: [Group], group: Group) -> List<Bool> { groups.map(each => each == group) }
