import random
import ./lineup { Standing }
import ./lineups { holder, line_up, newcomer }
import ./places { Choices, new_queue }

// The proposal seldom overlooks a move, so these tests go without one.
fn reseated(lineup: Lineup) -> Seating {
  seat_from(Seating.filled(lineup.queue.size, none), lineup)
}

// Nobody holds a place, and others are only moved for the apprentice `next`.
fn reseated_for(next: Size, choices: [Choices], places: [Size]) -> Seating {
  queue = new_queue(choices.size)
  standings = List.filled(choices.size, newcomer())
  reseated(Lineup(queue, standings, choices, places, queue.map(each => each == next)))
}

test "others are only moved for someone who may displace them" {
  expect reseated_for(2, [[0, 1], [1, 2], [0]], places: [1, 1, 1]) == [1, 2, 0]
  expect reseated_for(0, [[0, 1], [1, 2], [0]], places: [1, 1, 1]) == [0, 1, none]
}

test "someone less urgent is put out, but only if no empty place is within reach" {
  expect reseated_for(1, [[0, 1, 2], [0], [1]], places: [1, 1, 0]) == [1, 0, none]
  expect reseated_for(1, [[0, 1, 2], [0], [1]], places: [1, 1, 1]) == [2, 0, 1]
}

test "a freed place goes to someone more urgent who waits for it, and the moves go on" {
  expect reseated_for(3, [[0, 1], [0, 1], [0], [0]], places: [2, 2]) == [1, 1, 0, 0]
}

test "nobody is left without a place halfway along the moves" {
  // The last needs 0, 3 and 1 to move, but 2 comes before 3 for the place that 1 leaves.
  expect reseated_for(4, [[0, 1], [2, 3], [2], [1, 2], [0]], places: [1, 1, 1, 1])
    == [0, 3, 2, 1, none]
}

test "others are moved for anyone who would take a held place, but no holder is" {
  standings = [newcomer(0), newcomer(0), holder(2)]
  expect reseated(line_up(standings, [[0, 1], [2, 0], [2]], [1, 1, 1], may_displace: false))
    == [1, 0, 2]
  expect reseated(line_up([holder(2), newcomer()], [[2, 0], [2]], [1, 1, 1])) == [2, none]
}

// A crowded week. The queue is in the order of the apprentices' numbers.
type Week {
  standings: List<Standing>,
  choices: List<Choices>,
  places: List<Size>,
  may_displace: List<Bool>,
}

fn random_week(edit rng: random.Rng) -> Week {
  places = List<Size>.filled_by(2 + rng.below(5), _ => 1 + rng.below(2))
  count = 3 + rng.below(8)
  first_spare = -rng.below(count)
  var standings = List<Standing>(), choices = List<Choices>()
  for number in 0..count {
    var usable = new_queue(places.size)
    rng.shuffle(edit usable)
    usable.truncate(1 + rng.below(2))
    hold = if rng.below(5) == 0 { usable.last() } else { none }
    is_at_work = rng.below(8) > 0
    standings.push(Standing { hold, is_at_work, time_to_spare: first_spare + number })
    choices.push(if is_at_work { usable } else { [] })
  }

  Week { standings, choices, places, may_displace: List.filled_by(count, _ => rng.below(2) == 0) }
}

// For each department, the places that nobody holds.
fn Week.open_places(self) -> List<Int> {
  List.filled_by(@places.size, at => @places[at] - @standings.count(each => each.hold == at))
}

// Those who have an open place. The most urgent in a department have those.
fn Week.in_open_places(self, given: Seating) -> List<Size> {
  var open = @open_places(), found = List<Size>()
  for number, seat in given {
    if seat is some(at) and @standings[number].hold != at and open[at] > 0 {
      open[at] -= 1
      found.push(number)
    }
  }

  found
}

// Tries every way to seat these apprentices.
fn Week.can_all_sit(self, apprentices: [Size], open: [Int]) -> Bool {
  first = apprentices.first() else return true
  @choices[first].any(department => {
    var left = copy open
    left[department] -= 1
    left[department] >= 0 and @can_all_sit(apprentices[1..], left)
  })
}

// The first who is owed an open place, and would fit in with all those before them who have one.
fn Week.first_overlooked(self, given: Seating) -> Size? {
  seated = @in_open_places(given)
  new_queue(given.size).first_where(number => {
    is_owed = if given[number] is some(at) {
      @standings[number].hold != at and not seated.has(number)
    } else {
      @may_displace[number]
    }

    is_owed and @can_all_sit(seated.filter(each => each < number) + [number], @open_places())
  })
}

test "a week only changes if a move was overlooked, and then nobody before that loses a place" (
  seed: u64,
) {
  var rng = random.new(seed)
  for _ in 0..100 {
    week = random_week(edit rng)
    queue = new_queue(week.standings.size)
    lineup = Lineup(queue, week.standings, week.choices, week.places, week.may_displace)
    (before, after) = (hand_out(lineup), reseated(lineup))
    expect week.first_overlooked(after) is none
    if week.first_overlooked(before) is some(first) {
      kept = week.in_open_places(before).filter(number => number < first)
      expect kept.all(number => week.in_open_places(after).has(number))
    } else {
      expect after == before
    }
  }
}
