// Suggests a seating that keeps the order of places, with others moved so that few have to wait.
import ./lineup { Lineup }
import ./matching { match_up }
import ./places { Choices, Seating }

// The held places and the open ones are matched apart, so that nobody is moved into a held one.
pub fn propose(lineup: Lineup) -> Seating {
  if not lineup.has_holders() {
    return match_up(lineup.queue, lineup.choices, lineup.places, lineup.may_displace)
  }

  open = lineup.open_places()
  held = List<Size>.filled_by(open.size, at => lineup.places[at] - open[at])
  may_displace = who_may_displace_in_open_places(lineup)

  // A first try shows who has no time to spare and finds no place, and the second lets them take
  // held ones.
  var seating = Seating(), is_stranded = List.filled(lineup.queue.size, false)
  for _ in 0..2 {
    in_held = match_held_places(lineup, held, is_stranded)
    others = lineup.queue.filter(each => in_held[each] is none)
    seating = match_up(others, lineup.choices, open, may_displace)
    for apprentice, edit seat in seating {
      seat = seat else in_held[apprentice]
      is_stranded[apprentice] = seat is none and lineup.standings[apprentice].has_no_time_to_spare()
    }

    if not is_stranded.has(true) { break }
  }

  seating
}

// Others are always moved for someone who would otherwise take a held place.
fn who_may_displace_in_open_places(lineup: Lineup) -> List<Bool> {
  could_lose = lineup.holders_with_time_to_spare()
  List.filled_by(lineup.queue.size, apprentice => {
    lineup.may_displace[apprentice]
      or (lineup.standings[apprentice].has_no_time_to_spare()
        and lineup.choices[apprentice].any(department => could_lose[department] > 0))
  })
}

// Holders ask for their own place, and those who are stranded for any that they could use.
fn match_held_places(lineup: Lineup, held: [Size], is_stranded: [Bool]) -> Seating {
  wanted = List<Choices>.filled_by(lineup.queue.size, apprentice => {
    if is_stranded[apprentice] {
      lineup.choices[apprentice]
    } else {
      lineup.standings[apprentice].own_place()
    }
  })

  by_group = lineup.queue
    .filter(apprentice => not wanted[apprentice].is_empty())
    .sorted_by(each => Int(lineup.standings[each].group(as_holder: not is_stranded[each])))

  match_up(by_group, wanted, held, lineup.may_displace)
}
