// The lemmas behind the claims in reseating.stet.
part of reseating

spec fn are_same_choices(one: [Choices], other: [Choices]) -> Bool {
  one.size == other.size and every apprentice, usable in one {
    every department: Size { usable.has(department) == other[apprentice].has(department) }
  }
}

proof fn only_the_choices_matter(
  given: Seating,
  queue: [Size],
  standings: [Standing],
  sorted: [Choices],
  offered: [Choices],
  places: [Size],
  may_displace: [Bool],
) {
  require are_same_choices(sorted, offered)
  require is_in_order(given, queue, standings, sorted, places)
  require spares_held_places(given, queue, standings, sorted, places)
  require leaves_no_move(given, queue, standings, sorted, places, may_displace)
  claim is_in_order(given, queue, standings, offered, places)
  claim spares_held_places(given, queue, standings, offered, places)
  claim leaves_no_move(given, queue, standings, offered, places, may_displace)

  prove every apprentice in 0..given.size {
    every reached: List<Size?> {
      if is_shut_in(reached, given, queue, standings, sorted, places, apprentice) {
        is_shut_in(reached, given, queue, standings, offered, places, apprentice)
      }
    }
  } by {
    prove every each in 0..given.size {
      if are_reached(sorted[each], reached) { are_reached(offered[each], reached) }
    }
  }
}

// The department's open places that are left after the first `count` in the queue.
spec fn open_after(
  count: Int,
  given: Seating,
  queue: [Size],
  standings: [Standing],
  places: [Size],
  department: Size,
) -> Int {
  if given.size != standings.size or department >= places.size { return 0 }
  everyone = range_list(0, standings.size)
  places[department]
    - everyone.count(each => standings[each].hold == department)
    - everyone.count(
      each => given[each] == department
        and standings[each].hold != department
        and (queue.find(each) else queue.size) < count
    )
}

proof fn all_open_at_first(
  given: Seating,
  queue: [Size],
  standings: [Standing],
  places: [Size],
  open: [Int],
) {
  require given.size == standings.size, open.size == places.size
  require every department, left in open {
    left == places[department] - standings.map(each => each.hold).count(hold => hold == department)
  }

  claim every department, left in open {
    left == open_after(0, given, queue, standings, places, department)
  }
}

proof fn one_more_in_the_queue(
  at: Size,
  given: Seating,
  queue: [Size],
  standings: [Standing],
  places: [Size],
) {
  require is_queue_of(queue, standings.size), given.size == standings.size, at < queue.size
  claim every department in 0..places.size {
    open_after(at, given, queue, standings, places, department)
      == open_places(given, queue, standings, places, department, queue[at])
  } by {
    count_same(
      range_list(0, standings.size),
      each => given[each] == department
        and standings[each].hold != department
        and (queue.find(each) else queue.size) < at,
      each => given[each] == department
        and standings[each].hold != department
        and is_before(queue, each, queue[at]),
    )
  }

  claim every department in 0..places.size {
    open_after(at + 1, given, queue, standings, places, department)
      == open_after(at, given, queue, standings, places, department)
        - Int(given[queue[at]] == department and standings[queue[at]].hold != department)
  } by {
    count_differs_at(
      range_list(0, standings.size),
      queue[at],
      each => given[each] == department
        and standings[each].hold != department
        and (queue.find(each) else queue.size) < at,
      each => given[each] == department
        and standings[each].hold != department
        and (queue.find(each) else queue.size) < at + 1,
    )
  }
}

// `movers` has all those among the first `count` in the queue who have an open place.
spec fn has_movers(
  count: Int,
  movers: [List<Size>],
  given: Seating,
  queue: [Size],
  standings: [Standing],
  places: [Size],
) -> Bool {
  count <= queue.size and every earlier in 0..count {
    every department, listed in movers {
      if queue[earlier] < min(given.size, standings.size)
          and given[queue[earlier]] == department
          and standings[queue[earlier]].hold != department
          and open_places(given, queue, standings, places, department, queue[earlier]) > 0 {
        listed.has(queue[earlier])
      }
    }
  }
}

// No move leads out of the departments that have been reached.
spec fn is_closed(entrants: [Size?], choices: [Choices], movers: [List<Size>]) -> Bool {
  entrants.size == movers.size and every department, entrant in entrants {
    if entrant is not none {
      every mover in movers[department] {
        mover < choices.size and are_reached(choices[mover], entrants)
      }
    }
  }
}

// Only the seekers from `at` on may lead out of them.
spec fn is_searching(
  at: Size,
  seekers: [Size],
  entrants: [Size?],
  choices: [Choices],
  movers: [List<Size>],
) -> Bool {
  entrants.size == movers.size
    and 0 < seekers.size
    and at <= seekers.size
    and (every done in 0..at {
      seekers[done] < choices.size and are_reached(choices[seekers[done]], entrants)
    })
    and every department, entrant in entrants {
      if entrant is not none {
        every mover in movers[department] {
          seekers.has(mover) or (mover < choices.size and are_reached(choices[mover], entrants))
        }
      }
    }
}

proof fn failure_shuts_in(
  at: Size,
  entrants: [Size?],
  movers: [List<Size>],
  given: Seating,
  queue: [Size],
  standings: [Standing],
  choices: [Choices],
  places: [Size],
) {
  require is_queue_of(queue, standings.size), at < queue.size
  require given.size == standings.size == choices.size, entrants.size == places.size
  require has_movers(at, movers, given, queue, standings, places)
  require is_closed(entrants, choices, movers), are_reached(choices[queue[at]], entrants)
  require every department, entrant in entrants {
    entrant is none or open_places(given, queue, standings, places, department, queue[at]) <= 0
  }

  claim is_shut_in(entrants, given, queue, standings, choices, places, queue[at])

  // Nobody further down the queue finds more open places.
  prove every later in at..queue.size {
    every department in 0..places.size {
      open_places(given, queue, standings, places, department, queue[later])
        <= open_places(given, queue, standings, places, department, queue[at])
    }
  } by {
    prove queue.find(queue[at]) == at and queue.find(queue[later]) == later
    prove every each in 0..given.size {
      if is_before(queue, each, queue[at]) { is_before(queue, each, queue[later]) }
    }
  }
}
