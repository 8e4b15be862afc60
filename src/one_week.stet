// Decides who gets a place for a required turn in one week.
part proofs/one_week

import ./handout { hand_out }
import ./lineup { Lineup }
import ./places { Seating }
import ./proposal { propose }
import ./reseating { next_move }
import ./terms/fair_seating {
  are_reached, is_in_order, is_shut_in, leaves_no_move, spares_held_places,
}

// 1. `propose` suggests a department for each apprentice, so that few have to wait.
// 2. `hand_out` gives out the places, by the order of places.
// 3. `next_move` looks for a move that was overlooked. If there is one, that's the new suggestion,
//    and the places are handed out again.
//
// A suggestion only says which department each apprentice asks for first, so it can't break the
// order of places. Each move gives one more apprentice an open place, and takes none from anyone
// who is before them in the queue, so the moves come to an end.
//
// A holder who is at school is in the result if their place stays empty for them.
pub fn seat(take lineup: Lineup) -> Seating {
  claim is_in_order(result, old lineup)
  claim spares_held_places(result, old lineup)
  claim leaves_no_move(result, old lineup)

  seat_from(propose(lineup), lineup)
}

// Repeats steps 2 and 3.
fn seat_from(take suggested: Seating, take lineup: Lineup) -> Seating {
  claim is_in_order(result, old lineup)
  claim spares_held_places(result, old lineup)
  claim leaves_no_move(result, old lineup)

  spec offered = lineup
  loop {
    // Only the order of the choices changes, and the claims don't depend on that.
    invariant lineup.is_reordered_from(offered)

    lineup.prefer(suggested)
    given = hand_out(lineup)
    suggested = next_move(given, lineup) else {
      proof only_the_choices_matter(given, lineup, offered)
      return given
    }
  }
}
