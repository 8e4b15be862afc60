// Hands out one week's places for required turns, when some apprentices hold theirs.
import ./places { Allotment, Choices, Seating, headcounts }

pub data Standing {
  hold: Size?,  // The department where the apprentice holds a place.
  is_at_work: Bool,
  is_pressed: Bool,  // They have no time to spare.
}

// `choices` are the departments where each apprentice could train. A holder who is at school has
// none, but is in the result if their place stays empty for them.
pub fn hand_out(
  queue: [Size],
  standings: [Standing],
  choices: [Choices],
  places: [Size],
) -> Seating {
  own_places = standings.map(each => each.own_place())
  everyone = List.filled(standings.size, true)
  pressed = standings.map(each => each.is_pressed)
  at_work = standings.map(each => each.is_at_work)
  unreserved = List<Size>.filled(places.size, 0)
  still_held =
    headcounts(standings.map(each => if each.is_pressed { none } else { each.hold }), places.size)

  var week = Allotment(standings.size, places)
  week.allot(queue, pressed, own_places, unreserved)

  // Others with no time to spare only take a held place if they can't get another.
  week.allot(queue, pressed, choices, still_held)
  week.allot(queue, pressed, choices, unreserved)

  // The other holders follow, first those at work and then those at school.
  week.allot(queue, at_work, own_places, unreserved)
  week.allot(queue, everyone, own_places, unreserved)
  week.allot(queue, everyone, choices, unreserved)
  week.seating
}

fn Standing.own_place(self) -> Choices {
  if @hold is some(department) { [department] } else { [] }
}
