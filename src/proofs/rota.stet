// The lemmas behind the claims in rota.stet. They carry what's proved of `one_week.seat`, in terms
// of a lineup, over to the weeks that have been planned.
part of rota

spec fn is_by_urgency(shop: Workshop, past: [Seating], queue: [Size]) -> Bool {
  every one in 0..shop.apprentices.size {
    every other in 0..shop.apprentices.size {
      is_before(queue, one, other) == is_more_urgent(shop, past, one, other)
    }
  }
}

proof fn queue_is_by_urgency(shop: Workshop, past: [Seating], queue: [Size]) {
  require is_queue_of(queue, shop.apprentices.size)
  require every later in 0..queue.size {
    every earlier in 0..later { is_more_urgent(shop, past, queue[earlier], queue[later]) }
  }

  claim is_by_urgency(shop, past, queue)
}

// The lineup is that of the week after the `past` ones.
spec fn is_lineup_of(lineup: Lineup, shop: Workshop, holds: Holds, past: [Seating]) -> Bool {
  are_standings(lineup.standings, shop, holds, past)
    and is_by_urgency(shop, past, lineup.queue)
    and lineup.places.size == shop.departments.size
    and (every number, limit in lineup.places { limit == shop.departments[number].places })
    and includes_next_exam(lineup.may_displace, shop, past)
    and every apprentice, usable in lineup.choices {
      every department: Size {
        usable.has(department) == could_use(shop, past, apprentice, department)
      }
    }
}

// `given` is in order for that week, and `seating` is its part that's at work.
spec fn is_handed_out(
  shop: Workshop,
  holds: Holds,
  past: [Seating],
  lineup: Lineup,
  given: Seating,
  seating: Seating,
) -> Bool {
  is_lineup_of(lineup, shop, holds, past)
    and is_in_order(given, lineup)
    and seating.size == given.size
    and every at, seat in seating {
      seat == if lineup.standings[at].is_at_work { given[at] } else { none }
    }
}

proof fn in_order_is_fair(
  shop: Workshop,
  holds: Holds,
  past: [Seating],
  lineup: Lineup,
  given: Seating,
  seating: Seating,
) {
  require is_handed_out(shop, holds, past, lineup, given, seating)
  require spares_held_places(given, lineup)
  require leaves_no_move(given, lineup)
  claim is_fair_week(shop, holds, past, seating)

  prove every apprentice, seat in seating {
    if seat is some(department) { could_use(shop, past, apprentice, department) }
  }

  prove every apprentice in 0..seating.size {
    every department in 0..lineup.places.size {
      if seating[apprentice] == department {
        occupied(seating, department)
          <= places_within_reach(shop, holds, past, apprentice, department)
      } else if could_use(shop, past, apprentice, department)
          and (seating[apprentice] is none
            or holds_place(shop, holds, past, apprentice, department)) {
        is_outranked(shop, holds, past, seating, apprentice, department)
      } else {
        true
      }
    }
  } by {
    order_is_kept(shop, holds, past, lineup, given, seating, apprentice, department)
  }

  open_places_agree(shop, holds, past, lineup, given, seating)
  no_move_is_overlooked(shop, holds, past, lineup, given, seating)
}

proof fn open_places_agree(
  shop: Workshop,
  holds: Holds,
  past: [Seating],
  lineup: Lineup,
  given: Seating,
  seating: Seating,
) {
  require is_handed_out(shop, holds, past, lineup, given, seating)
  claim every apprentice in 0..seating.size {
    every department in 0..lineup.places.size {
      has_open_place(shop, holds, past, seating, apprentice, department)
        == (open_places_left(given, lineup, department, apprentice) > 0)
    }
  } by {
    count_same(
      range_list(0, seating.size),
      each => holds_place(shop, holds, past, each, department),
      each => lineup.standings[each].hold == department,
    )
    count_same(
      range_list(0, seating.size),
      each => seating[each] == department
        and not holds_place(shop, holds, past, each, department)
        and is_more_urgent(shop, past, each, apprentice),
      each => given[each] == department
        and lineup.standings[each].hold != department
        and is_before(lineup.queue, each, apprentice),
    )
  }
}

// Others are moved for everyone who has the next exam, and could have a required turn.
spec fn includes_next_exam(may_displace: [Bool], shop: Workshop, past: [Seating]) -> Bool {
  may_displace.size == shop.apprentices.size and every apprentice, may in may_displace {
    every department in 0..shop.departments.size {
      if could_use(shop, past, apprentice, department) and has_next_exam(shop, past, apprentice) {
        may
      }
    }
  }
}

proof fn no_move_is_overlooked(
  shop: Workshop,
  holds: Holds,
  past: [Seating],
  lineup: Lineup,
  given: Seating,
  seating: Seating,
) {
  require is_handed_out(shop, holds, past, lineup, given, seating)
  require leaves_no_move(given, lineup)
  claim overlooks_no_move(shop, holds, past, seating)

  open_places_agree(shop, holds, past, lineup, given, seating)
  prove every apprentice in 0..seating.size {
    every department in 0..shop.departments.size {
      every moves: Size {
        if needs_open_place(shop, holds, past, seating, apprentice)
            and is_moves_away(shop, holds, past, seating, apprentice, department, moves) {
          not has_open_place(shop, holds, past, seating, apprentice, department)
        }
      }
    }
  } by {
    moves_begin_at_work(shop, holds, past, seating, apprentice, department, moves)
    prove every reached: List<Size?> {
      if is_shut_in(reached, given, lineup, apprentice) {
        not has_open_place(shop, holds, past, seating, apprentice, department)
      }
    } by {
      moves_stay_shut_in(
        shop, holds, past, lineup, given, seating, reached, apprentice, department, moves,
      )
    }
  }
}

proof fn moves_begin_at_work(
  shop: Workshop,
  holds: Holds,
  past: [Seating],
  seating: Seating,
  apprentice: Size,
  department: Size,
  moves: Size,
) {
  claim if is_moves_away(shop, holds, past, seating, apprentice, department, moves) {
    any first in 0..shop.departments.size { could_use(shop, past, apprentice, first) }
  }

  decreases moves

  if moves > 0 {
    prove every left: Size {
      if is_moves_away(shop, holds, past, seating, apprentice, left, moves - 1) {
        any first in 0..shop.departments.size { could_use(shop, past, apprentice, first) }
      }
    } by {
      moves_begin_at_work(shop, holds, past, seating, apprentice, left, moves - 1)
    }
  }
}

proof fn moves_stay_shut_in(
  shop: Workshop,
  holds: Holds,
  past: [Seating],
  lineup: Lineup,
  given: Seating,
  seating: Seating,
  reached: [Size?],
  apprentice: Size,
  department: Size,
  moves: Size,
) {
  require is_handed_out(shop, holds, past, lineup, given, seating)
  require is_shut_in(reached, given, lineup, apprentice)
  claim if is_moves_away(shop, holds, past, seating, apprentice, department, moves) {
    department < reached.size
      and reached[department] is not none
      and not has_open_place(shop, holds, past, seating, apprentice, department)
  }

  decreases moves

  open_places_agree(shop, holds, past, lineup, given, seating)
  if moves > 0 {
    prove every left: Size {
      if is_moves_away(shop, holds, past, seating, apprentice, left, moves - 1) {
        left < reached.size and reached[left] is not none
      }
    } by {
      moves_stay_shut_in(
        shop,
        holds,
        past,
        lineup,
        given,
        seating,
        reached,
        apprentice,
        left,
        moves - 1,
      )
    }
  }
}

proof fn order_is_kept(
  shop: Workshop,
  holds: Holds,
  past: [Seating],
  lineup: Lineup,
  given: Seating,
  seating: Seating,
  apprentice: Size,
  department: Size,
) {
  require is_handed_out(shop, holds, past, lineup, given, seating)
  require apprentice < seating.size, department < lineup.places.size
  claim if seating[apprentice] == department {
    occupied(seating, department) <= places_within_reach(shop, holds, past, apprentice, department)
  }

  claim if seating[apprentice] != department
      and could_use(shop, past, apprentice, department)
      and (seating[apprentice] is none or holds_place(shop, holds, past, apprentice, department)) {
    is_outranked(shop, holds, past, seating, apprentice, department)
  }

  spec everyone = range_list(0, seating.size)
  prove every each in 0..seating.size {
    goes_first(lineup, department, each, apprentice)
      == comes_before(shop, holds, past, department, each, apprentice)
  }

  spec held_during_school =
    everyone.count(each => given[each] == department and not lineup.standings[each].is_at_work)
  spec ahead = everyone.count(
    each => holds_from_school(shop, holds, past, each, department)
      and comes_before(shop, holds, past, department, each, apprentice)
  )
  prove headcount(given, department) == occupied(seating, department) + held_during_school
  if seating[apprentice] == department {
    prove every each in 0..seating.size {
      if holds_from_school(shop, holds, past, each, department)
          and comes_before(shop, holds, past, department, each, apprentice) {
        given[each] == department and not lineup.standings[each].is_at_work
      }
    }

    prove ahead <= held_during_school
  } else if could_use(shop, past, apprentice, department)
      and (seating[apprentice] is none or holds_place(shop, holds, past, apprentice, department)) {
    prove every each in 0..seating.size {
      if given[each] == department and not lineup.standings[each].is_at_work {
        holds_from_school(shop, holds, past, each, department)
          and comes_before(shop, holds, past, department, each, apprentice)
      }
    }

    prove held_during_school <= ahead
  }
}
