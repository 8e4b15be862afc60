// The lemmas behind the claims in reseating.stet.
part of reseating

// The department's open places that are left after the first `count` in the queue.
spec fn open_after(count: Int, given: Seating, lineup: Lineup, department: Size) -> Int {
  if given.size != lineup.standings.size or department >= lineup.places.size { return 0 }
  everyone = range_list(0, lineup.standings.size)
  max(
    lineup.places[department] - everyone.count(each => lineup.standings[each].hold == department),
    0,
  )
    - everyone.count(
      each => given[each] == department
        and lineup.standings[each].hold != department
        and (lineup.queue.find(each) else lineup.queue.size) < count
    )
}

proof fn one_more_in_the_queue(at: Size, given: Seating, lineup: Lineup) {
  require given.size == lineup.standings.size, at < lineup.queue.size
  claim every department in 0..lineup.places.size {
    open_after(at, given, lineup, department)
      == open_places_left(given, lineup, department, lineup.queue[at])
  } by {
    count_same(
      range_list(0, lineup.standings.size),
      each => given[each] == department
        and lineup.standings[each].hold != department
        and (lineup.queue.find(each) else lineup.queue.size) < at,
      each => given[each] == department
        and lineup.standings[each].hold != department
        and is_before(lineup.queue, each, lineup.queue[at]),
    )
  }

  claim every department in 0..lineup.places.size {
    open_after(at + 1, given, lineup, department)
      == open_after(at, given, lineup, department) - Int(
        given[lineup.queue[at]] == department
          and lineup.standings[lineup.queue[at]].hold != department
      )
  } by {
    count_differs_at(
      range_list(0, lineup.standings.size),
      lineup.queue[at],
      each => given[each] == department
        and lineup.standings[each].hold != department
        and (lineup.queue.find(each) else lineup.queue.size) < at,
      each => given[each] == department
        and lineup.standings[each].hold != department
        and (lineup.queue.find(each) else lineup.queue.size) < at + 1,
    )
  }
}

// `movers` has all those among the first `count` in the queue who have an open place.
spec fn has_movers(count: Int, movers: [List<Size>], given: Seating, lineup: Lineup) -> Bool {
  count <= lineup.queue.size and every earlier in 0..count {
    every department, listed in movers {
      if lineup.queue[earlier] < min(given.size, lineup.standings.size)
          and given[lineup.queue[earlier]] == department
          and lineup.standings[lineup.queue[earlier]].hold != department
          and open_places_left(given, lineup, department, lineup.queue[earlier]) > 0 {
        listed.has(lineup.queue[earlier])
      }
    }
  }
}

// No move leads out of the departments that have been reached.
spec fn is_closed(entrants: [Size?], choices: [Choices], movers: [List<Size>]) -> Bool {
  entrants.size == movers.size and every department, entrant in entrants {
    if entrant is not none {
      every mover in movers[department] {
        mover < choices.size and are_reached(choices[mover], entrants)
      }
    }
  }
}

// Only the seekers from `at` on may lead out of them.
spec fn is_searching(
  at: Size,
  seekers: [Size],
  entrants: [Size?],
  choices: [Choices],
  movers: [List<Size>],
) -> Bool {
  entrants.size == movers.size
    and 0 < seekers.size
    and at <= seekers.size
    and (every done in 0..at {
      seekers[done] < choices.size and are_reached(choices[seekers[done]], entrants)
    })
    and every department, entrant in entrants {
      if entrant is not none {
        every mover in movers[department] {
          seekers.has(mover) or (mover < choices.size and are_reached(choices[mover], entrants))
        }
      }
    }
}

proof fn failure_shuts_in(
  at: Size,
  entrants: [Size?],
  movers: [List<Size>],
  given: Seating,
  lineup: Lineup,
) {
  require at < lineup.queue.size
  require given.size == lineup.standings.size == lineup.choices.size,
    entrants.size == lineup.places.size
  require has_movers(at, movers, given, lineup)
  require is_closed(entrants, lineup.choices, movers),
    are_reached(lineup.choices[lineup.queue[at]], entrants)
  require every department, entrant in entrants {
    entrant is none or open_places_left(given, lineup, department, lineup.queue[at]) <= 0
  }

  claim is_shut_in(entrants, given, lineup, lineup.queue[at])

  // Nobody further down the queue finds more open places.
  prove every later in at..lineup.queue.size {
    every department in 0..lineup.places.size {
      open_places_left(given, lineup, department, lineup.queue[later])
        <= open_places_left(given, lineup, department, lineup.queue[at])
    }
  } by {
    prove lineup.queue.find(lineup.queue[at]) == at
      and lineup.queue.find(lineup.queue[later]) == later
    prove every each in 0..given.size {
      if is_before(lineup.queue, each, lineup.queue[at]) {
        is_before(lineup.queue, each, lineup.queue[later])
      }
    }
  }
}
