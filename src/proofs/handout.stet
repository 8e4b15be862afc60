// The lemmas behind the claims in handout.stet.
part of handout

// The groups up to the `last` have been served in order, and no other has a place yet.
spec fn is_in_order_up_to(last: Int, allotment: Allotment, lineup: Lineup) -> Bool {
  allotment.seating.size == lineup.standings.size == lineup.choices.size
    and every apprentice, seat in allotment.seating {
      (if seat is some(department) {
        group_of(lineup.standings[apprentice], department) <= last
          and (lineup.standings[apprentice].hold == department
            or lineup.choices[apprentice].has(department))
      })
        and every department, free in allotment.free {
          if seat != department
              and group_of(lineup.standings[apprentice], department) <= last
              and (lineup.standings[apprentice].hold == department
                or (seat is none and lineup.choices[apprentice].has(department))) {
            free == 0 and every other, other_seat in allotment.seating {
              if other_seat == department { goes_first(lineup, department, other, apprentice) }
            }
          }
        }
    }
}

// `first` and `second` are as those two rounds of `hand_out` left them, and `given` is its result.
spec fn are_rounds(
  first: Allotment,
  second: Allotment,
  given: Seating,
  lineup: Lineup,
  no_time_to_spare: [Bool],
  still_held: [Size],
) -> Bool {
  first.places == lineup.places
    and is_round(first, second, lineup.queue, no_time_to_spare, lineup.choices, still_held)
    and is_in_order(given, lineup)
    and (every apprentice, each in lineup.standings {
      no_time_to_spare[apprentice] == (each.time_to_spare <= 0)
    })
    and (every department, count in still_held {
      count == range_list(0, lineup.standings.size)
        .count(each => lineup.standings[each].hold == department and not no_time_to_spare[each])
    })
    and (every apprentice, seat in first.seating {
      if seat is not none {
        no_time_to_spare[apprentice] and lineup.standings[apprentice].hold == seat
      } else {
        if no_time_to_spare[apprentice] and lineup.standings[apprentice].hold is some(own) {
          first.free[own] == 0
        }
      }
    })
    and every apprentice, seat in second.seating { seat is none or given[apprentice] == seat }
}

proof fn held_places_come_last(
  first: Allotment,
  second: Allotment,
  given: Seating,
  lineup: Lineup,
  no_time_to_spare: [Bool],
  still_held: [Size],
) {
  require are_rounds(first, second, given, lineup, no_time_to_spare, still_held)
  claim spares_held_places(given, lineup)

  prove every apprentice, seat in given {
    if seat is some(department)
        and lineup.standings[apprentice].hold != department
        and open_places_left(given, lineup, department, apprentice) <= 0 {
      every other in lineup.choices[apprentice] {
        open_places_left(given, lineup, other, apprentice) <= 0
      }
    }
  } by {
    if seat is some(department) {
      if not no_time_to_spare[apprentice] {
        late_seat_is_open(given, lineup, apprentice, department)
      } else if second.seating[apprentice] is not none {
        early_seat_is_open(
          first, second, given, lineup, no_time_to_spare, still_held, apprentice, department,
        )
      } else {
        prove every other in lineup.choices[apprentice] {
          open_places_left(given, lineup, other, apprentice) <= 0
        } by {
          none_was_open(
            first, second, given, lineup, no_time_to_spare, still_held, apprentice, other,
          )
        }
      }
    }
  }
}

// Someone with time to spare only gets in once all the holders have.
proof fn late_seat_is_open(given: Seating, lineup: Lineup, apprentice: Size, department: Size) {
  require is_in_order(given, lineup), apprentice < given.size, department < lineup.places.size
  require given[apprentice] == department, lineup.standings[apprentice].hold != department
  require lineup.standings[apprentice].time_to_spare > 0
    or every each in lineup.standings { each.hold is none }
  claim open_places_left(given, lineup, department, apprentice) > 0

  prove every each, standing in lineup.standings {
    if standing.hold == department { given[each] == department }
  }

  prove range_list(0, given.size).count(each => lineup.standings[each].hold == department)
      + range_list(0, given.size).count(
        each => given[each] == department
          and lineup.standings[each].hold != department
          and is_before(lineup.queue, each, apprentice)
      )
    <= range_list(0, given.size).count(each => given[each] == department and each != apprentice)

  count_differs_at(
    range_list(0, given.size),
    apprentice,
    each => given[each] == department and each != apprentice,
    each => given[each] == department,
  )
  prove range_list(0, given.size).count(each => given[each] == department)
    == headcount(given, department)
}

proof fn early_seat_is_open(
  first: Allotment,
  second: Allotment,
  given: Seating,
  lineup: Lineup,
  no_time_to_spare: [Bool],
  still_held: [Size],
  apprentice: Size,
  department: Size,
) {
  require are_rounds(first, second, given, lineup, no_time_to_spare, still_held)
  require apprentice < given.size,
    second.seating[apprentice] == department,
    lineup.standings[apprentice].hold != department
  claim open_places_left(given, lineup, department, apprentice) > 0

  spec everyone = range_list(0, given.size)
  prove every each in 0..given.size {
    if given[each] == department
        and lineup.standings[each].hold != department
        and is_before(lineup.queue, each, apprentice) {
      second.seating[each] == department
    }
  }

  prove range_list(0, given.size)
        .count(each => lineup.standings[each].hold == department and no_time_to_spare[each])
      + range_list(0, given.size).count(
        each => given[each] == department
          and lineup.standings[each].hold != department
          and is_before(lineup.queue, each, apprentice)
      )
    <= range_list(0, given.size)
      .count(each => second.seating[each] == department and each != apprentice)
  count_differs_at(
    range_list(0, given.size),
    apprentice,
    each => second.seating[each] == department and each != apprentice,
    each => second.seating[each] == department,
  )
  prove everyone.count(each => lineup.standings[each].hold == department)
    == still_held[department]
      + everyone.count(each => lineup.standings[each].hold == department and no_time_to_spare[each])
}

proof fn none_was_open(
  first: Allotment,
  second: Allotment,
  given: Seating,
  lineup: Lineup,
  no_time_to_spare: [Bool],
  still_held: [Size],
  apprentice: Size,
  department: Size,
) {
  require are_rounds(first, second, given, lineup, no_time_to_spare, still_held)
  require apprentice < given.size,
    no_time_to_spare[apprentice],
    second.seating[apprentice] is none,
    lineup.choices[apprentice].has(department)
  claim open_places_left(given, lineup, department, apprentice) <= 0

  spec everyone = range_list(0, given.size)
  prove is_preferred(lineup.choices[apprentice], department, none)
  prove headcount(second.seating, department)
    <= everyone.count(each => lineup.standings[each].hold == department and no_time_to_spare[each])
      + everyone.count(
        each => given[each] == department
          and lineup.standings[each].hold != department
          and is_before(lineup.queue, each, apprentice)
      )
  prove everyone.count(each => lineup.standings[each].hold == department)
    == still_held[department]
      + everyone.count(each => lineup.standings[each].hold == department and no_time_to_spare[each])
}
