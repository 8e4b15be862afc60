// The lemmas behind the claims in contest.stet.
part of contest

proof fn one_more_admitted(
  is_refused: [Bool],
  asking: Seating,
  department: Size,
  ends: [Size],
  apprentice: Size,
) {
  require apprentice < ends.size,
    is_refused.size == asking.size == ends.size,
    is_refused[apprentice]
  claim every week: Int {
    taken(without(is_refused.with_item_at(apprentice, false), asking), department, ends, week)
      == taken(without(is_refused, asking), department, ends, week)
        + Int(asking[apprentice] == department and week < ends[apprentice])
  }

  spec before = without(is_refused, asking)
  spec after = without(is_refused.with_item_at(apprentice, false), asking)
  prove every week: Int {
    taken(after, department, ends, week)
      == taken(before, department, ends, week)
        + Int(asking[apprentice] == department and week < ends[apprentice])
  } by {
    count_differs_at(
      range_list(0, ends.size),
      apprentice,
      each => after[each] == department and week < ends[each],
      each => before[each] == department and week < ends[each],
    )
  }
}

// Each apprentice's limit is a week that was full when their turn came.
proof fn limits_shut_out(
  is_refused: [Bool],
  admitted: Seating,
  contest: Contest,
  department: Size,
  limits: [Int],
) {
  require is_well_formed(contest),
    fits(admitted, contest, department),
    is_refused.size == admitted.size == contest.choices.size

  spec queue = contest.queues[department]
  spec ends = contest.ends[department]

  require limits.size == queue.size,
    every each, seat in admitted { seat is none or not is_refused[each] }
  require every at, limit in limits {
    contest.week <= limit
      and (limit >= contest.places[department].size
        or taken(admitted, department, ends, limit) == contest.places[department][limit])
      and is_refused[queue[at]] == (ends[queue[at]] > limit)
      and every behind in at..queue.size { limits[behind] <= limit }
  }

  claim is_review(is_refused, admitted, contest, department)
}

// A review only depends on who is in its department.
proof fn same_review(
  is_refused: [Bool],
  one: Seating,
  other: Seating,
  contest: Contest,
  department: Size,
) {
  require is_review(is_refused, one, contest, department), other.size == one.size
  require every each, seat in one { (seat == department) == (other[each] == department) }
  claim is_review(is_refused, other, contest, department)
}

// Those who are asking for the department can't do better in any stable seating, so whoever they
// shut out has no seat there in it.
proof fn refusals_are_final(requests: Requests, department: Size, is_refused: [Bool]) {
  spec contest = requests.contest
  spec admitted = without(is_refused, requests.seating)

  require is_refused.size == requests.seating.size,
    is_review(is_refused, admitted, contest, department)

  claim every other: Seating {
    if is_stable(other, contest) {
      every apprentice, seat in other {
        if seat == department { not is_refused[apprentice] }
      }
    }
  }

  prove every other: Seating {
    if is_stable(other, contest) {
      every apprentice in contest.queues[department] {
        if is_refused[apprentice] { other[apprentice] != department }
      }
    }
  } by {
    prove every at, apprentice in contest.queues[department] {
      if admitted[apprentice] == department {
        other[apprentice] == department or is_shut_out(other, contest, department, at)
      }
    } by {
      one_is_preferred(contest.choices[apprentice], department, other[apprentice])
    }

    prove every at, apprentice in contest.queues[department] {
      if is_refused[apprentice] { other[apprentice] != department }
    } by {
      cannot_get_in(contest, department, admitted, other, at, contest.ends[department][apprentice])
    }
  }
}

// Suppose that the apprentice at `at` had a seat in `other`, and that `full` is its first full week
// after their turn. It has as many turns that reach `full` as `admitted` has. It also has all the
// shorter turns that shut the apprentice out, since nothing could shut those out. But they don't
// all fit.
proof fn cannot_get_in(
  contest: Contest,
  department: Size,
  admitted: Seating,
  other: Seating,
  at: Size,
  full: Int,
) {
  require is_shut_out(admitted, contest, department, at), fits(admitted, contest, department)
  require other.size == admitted.size, fits(other, contest, department)

  spec queue = contest.queues[department]
  spec ends = contest.ends[department]
  spec places = contest.places[department]

  require every position, each in queue {
    if admitted[each] == department {
      other[each] == department or is_shut_out(other, contest, department, position)
    }
  }

  require ends[queue[at]] <= full <= places.size
  require every week in ends[queue[at]]..full {
    taken(other, department, ends, week) != places[week]
  }

  claim other[queue[at]] != department

  decreases places.size - full

  if full < places.size and taken(other, department, ends, full) != places[full] {
    cannot_get_in(contest, department, admitted, other, at, full + 1)
  } else if other[queue[at]] == department {
    prove taken(admitted, department, ends, full) <= taken(other, department, ends, full)
    prove every week in contest.week..ends[queue[at]] {
      if every behind in at..queue.size {
        admitted[queue[behind]] != department or ends[queue[behind]] <= week
      } {
        taken(admitted, department, ends, week) < taken(other, department, ends, week)
      }
    } by {
      one_turn_more(admitted, other, department, ends, queue[at], week, full)
    }
  }
}

proof fn one_turn_more(
  one: Seating,
  other: Seating,
  department: Size,
  ends: [Size],
  apprentice: Size,
  week: Int,
  later: Int,
) {
  require apprentice < ends.size,
    ends.size == one.size == other.size,
    week < ends[apprentice] <= later
  require other[apprentice] == department, one[apprentice] != department
  require every each, seat in one {
    if seat == department and week < ends[each] <= later { other[each] == department }
  }

  require taken(one, department, ends, later) <= taken(other, department, ends, later)
  claim taken(one, department, ends, week) < taken(other, department, ends, week)

  spec everyone = range_list(0, ends.size)
  spec ones = everyone.count(each => one[each] == department and week < ends[each] <= later)
  spec others = everyone.count(each => other[each] == department and week < ends[each] <= later)
  prove taken(one, department, ends, week) == ones + taken(one, department, ends, later)
  prove taken(other, department, ends, week) == others + taken(other, department, ends, later)
  prove ones <= everyone.count(
    each => each != apprentice and other[each] == department and week < ends[each] <= later
  )
  count_differs_at(
    everyone,
    apprentice,
    each => each != apprentice and other[each] == department and week < ends[each] <= later,
    each => other[each] == department and week < ends[each] <= later,
  )
}

proof fn one_is_preferred(choices: [Size], department: Size, seat: Size?) {
  require choices.has(department)
  claim seat == department
    or is_preferred(choices, department, seat)
    or (seat is some(given) and is_preferred(choices, given, department))
}
