// Finds a seating that leaves as few apprentices waiting as possible. It knows nothing of holds.
import ./places { Choices, Seating }

// Goes down the queue, and seats each apprentice if there's any way to, by moving those who are
// already seated to other choices of theirs. Nobody is ever unseated. An apprentice who may not
// displace anyone only gets a place that's free.
pub fn match_up(
  queue: [Size],
  choices: [Choices],
  places: [Size],
  may_displace: [Bool],
) -> Seating {
  var matching = Matching {
    choices,
    places,
    seated: List.filled(places.size, List<Size>()),
    is_tried: List.filled(places.size, false),
  }

  for apprentice in queue {
    if not may_displace[apprentice] {
      _ = matching.take_free_place(apprentice)
      continue
    }

    // After a search that fails, nothing has moved, so its departments needn't be tried again.
    if matching.find_place(apprentice) {
      for edit is_tried in matching.is_tried { is_tried = false }
    }
  }

  var seating = List<Size?>.filled(choices.size, none)
  for department, seated in matching.seated {
    for apprentice in seated { seating[apprentice] = department }
  }

  seating
}

type Matching {
  choices: [Choices],
  places: [Size],
  seated: List<List<Size>>,  // The apprentices in each department.
  is_tried: List<Bool>,      // The full departments that the search has tried to make room in.
}

fn Matching.take_free_place(edit self, apprentice: Size) -> Bool {
  for department in @choices[apprentice] {
    if @seated[department].size < @places[department] {
      @seated[department].push(apprentice)
      return true
    }
  }

  false
}

fn Matching.find_place(edit self, apprentice: Size) -> Bool {
  if @take_free_place(apprentice) { return true }
  for department in @choices[apprentice] {
    if @is_tried[department] { continue }
    @is_tried[department] = true

    // Whoever came last is asked to move first.
    for at in reverse 0..@seated[department].size {
      if @find_place(@seated[department][at]) {
        _ = @seated[department].remove(at)
        @seated[department].push(apprentice)
        return true
      }
    }
  }

  false
}
