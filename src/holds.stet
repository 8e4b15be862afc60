// Hands out one week's places for required turns, when some apprentices hold theirs.
import ./matching
import ./places { Allotment, Choices, Seating, headcounts }

pub data Standing {
  hold: Size?,  // The department where the apprentice holds a place.
  is_at_work: Bool,
  spare_weeks: Int,
}

fn Standing.is_pressed(self) -> Bool { @spare_weeks <= 0 }

// `choices` are the departments where each apprentice could train. A holder who is at school has
// none, but is in the result if their place stays empty for them.
pub fn hand_out(
  queue: [Size],
  standings: [Standing],
  choices: [Choices],
  places: [Size],
) -> Seating {
  everyone = List.filled(standings.size, true)
  unreserved = List<Size>.filled(places.size, 0)
  var week = Allotment(standings.size, places)

  // Without holders, the queue is already in the order of the groups.
  if standings.all(each => each.hold is none) {
    week.allot(queue, everyone, choices, unreserved)
    return week.seating
  }

  own_places = standings.map(each => each.own_place())
  pressed = standings.map(each => each.is_pressed())
  at_work = standings.map(each => each.is_at_work)
  still_held = weak_holds(standings, places.size)

  week.allot(queue, pressed, own_places, unreserved)

  // Others with no time to spare only take a held place if they can't get another.
  week.allot(queue, pressed, choices, still_held)
  week.allot(queue, pressed, choices, unreserved)

  // The other holders follow, first those at work and then those at school.
  week.allot(queue, at_work, own_places, unreserved)
  week.allot(queue, everyone, own_places, unreserved)
  week.allot(queue, everyone, choices, unreserved)
  week.seating
}

// For each department, how many of its holders have time to spare, and so could lose their place.
fn weak_holds(standings: [Standing], department_count: Size) -> List<Size> {
  headcounts(
    standings.map(each => if each.is_pressed() { none } else { each.hold }),
    department_count,
  )
}

fn Standing.own_place(self) -> Choices {
  if @hold is some(department) { [department] } else { [] }
}

// Finds a seating that keeps the order of `hand_out`, with others moved so that few have to wait.
// Like `matching.propose`, it only guides the choice between departments.
pub fn propose(
  queue: [Size],
  standings: [Standing],
  choices: [Choices],
  places: [Size],
  may_displace: [Bool],
) -> Seating {
  if standings.all(each => each.hold is none) {
    return matching.propose(queue, choices, places, may_displace)
  }

  // Others are always moved for someone who would otherwise take a held place.
  weak = weak_holds(standings, places.size)
  may_move = List.filled_by(standings.size, at => {
    may_displace[at] or (standings[at].is_pressed() and choices[at].any(each => weak[each] > 0))
  })

  // A first try shows who has no time to spare and finds no place, and the second lets them take
  // held ones. The two kinds of place are matched apart, so that nobody is moved into a held one.
  holders = headcounts(standings.map(each => each.hold), places.size)
  held = List<Size>.filled_by(places.size, at => min(holders[at], places[at]))
  open = List<Size>.filled_by(places.size, at => places[at] - held[at])
  var seating = Seating(), is_stranded = List.filled(standings.size, false)
  for _ in 0..2 {
    claims = List<Choices>.filled_by(standings.size, apprentice => {
      if is_stranded[apprentice] { choices[apprentice] } else { standings[apprentice].own_place() }
    })

    claimants = queue
      .filter(apprentice => not claims[apprentice].is_empty())
      .sorted_by(apprentice => {
        each = standings[apprentice]
        (not each.is_pressed(), is_stranded[apprentice], not (each.is_pressed() or each.is_at_work))
      })

    in_held = matching.propose(claimants, claims, held, may_displace)
    seating = matching.propose(queue.filter(each => in_held[each] is none), choices, open, may_move)
    for apprentice, edit seat in seating {
      seat = seat else in_held[apprentice]
      is_stranded[apprentice] = seat is none and standings[apprentice].is_pressed()
    }

    if not is_stranded.has(true) { break }
  }

  seating
}
