// The lemmas behind the claims in contest.stet.
part of contest

// If the last in a crowded department's queue had a seat there, so would all who are asking for it,
// since they're ahead and can't do better. But they don't all fit.
proof fn last_cannot_stay(contest: Contest, department: Size, other: Seating) {
  require department < contest.places.size, contest.cutoffs[department] > 0
  require contest.headcounts[department] > contest.places[department]
  require is_stable(other, contest.queues, contest.choices, contest.places)

  spec queue = contest.queues[department]
  spec last = contest.cutoffs[department] - 1
  claim other[queue[last]] != department

  if other[queue[last]] == department {
    prove every at, apprentice in queue {
      if contest.seating[apprentice] == department { other[apprentice] == department }
    } by {
      one_is_preferred(contest.choices[apprentice], department, other[apprentice])
    }
  }
}

proof fn one_is_preferred(choices: [Size], department: Size, seat: Size?) {
  require choices.has(department)
  claim seat == department
    or is_preferred(choices, department, seat)
    or (seat is some(held) and is_preferred(choices, held, department))
}
