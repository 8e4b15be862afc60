// The lemmas behind the claims in electives.stet. They carry what's proved of a contest, in terms
// of queues and choices, over to wishes.
part of electives

proof fn one_week_later(past: [Seating], seating: Seating, apprentice: Size, department: Size) {
  require apprentice < seating.size
  claim last_week_in(past + [seating], apprentice, department)
    == if seating[apprentice] == department {
      past.size
    } else {
      last_week_in(past, apprentice, department)
    }
}
