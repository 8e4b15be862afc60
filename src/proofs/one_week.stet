// The lemmas behind the claims in one_week.stet.
part of one_week

proof fn only_the_choices_matter(given: Seating, sorted: Lineup, offered: Lineup) {
  require sorted.is_reordered_from(offered)
  require is_in_order(given, sorted),
    spares_held_places(given, sorted),
    leaves_no_move(given, sorted)
  claim is_in_order(given, offered)
  claim spares_held_places(given, offered)
  claim leaves_no_move(given, offered)

  prove every apprentice in 0..given.size {
    every reached: List<Size?> {
      if is_shut_in(reached, given, sorted, apprentice) {
        is_shut_in(reached, given, offered, apprentice)
      }
    }
  } by {
    prove every each in 0..given.size {
      if are_reached(sorted.choices[each], reached) { are_reached(offered.choices[each], reached) }
    }
  }
}
