// Plans the required turns a week at a time, putting those with the least time to spare first.
part proofs/rota

import ./backlog
import ./lineup { Lineup, Standing }
import ./method { Holds, Method, methods }
import ./one_week
import ./places { Choices, Seating, headcount, headcounts, is_before, is_queue_of, new_queue }
import ./terms/elective_turns { falls_behind }
import ./terms/fair_seating {
  goes_first, is_in_order, is_shut_in, leaves_no_move, open_places_left, spares_held_places,
}
import ./terms/required_turns {
  comes_before, could_use, has_next_exam, has_open_place, holders_at_school, holds_from_school,
  holds_place, is_fair_week, is_more_urgent, is_moves_away, is_outranked, is_present,
  needs_open_place, occupied, overlooks_no_move, places_within_reach, present_weeks_from,
  still_owed, time_to_spare, total_weeks, turn_length, was_just_placed,
}
import ./workshop { RequiredTurn, Workshop }

pub type Rota {
  pub readonly shop: Workshop,
  pub readonly method: Method,
  pub readonly weeks: List<Seating>,
  // For each week, how many of each department's holders are at school.
  pub readonly held_during_school: List<List<Size>>,
  // For each apprentice, the required weeks that are left in each department.
  pub readonly owed: List<List<u32>>,
  // For each apprentice, the weeks at work that are left before the exam.
  weeks_left: List<Int>,
  // For each apprentice, the required turn that they had in their last week at work.
  turns: List<RequiredTurn?>,
}
  claim is_tally(@shop, @weeks, @owed)
  claim @weeks_left.size == @shop.apprentices.size
    and every number, apprentice in @shop.apprentices {
      @weeks_left[number] == present_weeks_from(apprentice, @weeks.size)
    }
  claim every week, seating in @weeks {
    is_fair_week(@shop, @method.holds, @weeks[..week], seating)
  }
  claim @turns.size == @shop.apprentices.size
    and every apprentice, turn in @turns { is_latest_turn(turn, @shop, @weeks, apprentice) }
  claim @held_during_school.size == @weeks.size and every week, counts in @held_during_school {
    counts.size == @shop.departments.size and every department, count in counts {
      count == holders_at_school(@shop, @method.holds, @weeks[..week], department)
    }
  }

// `owed` is exactly what's left after the `past` weeks.
pub spec fn is_tally(shop: Workshop, past: [Seating], owed: [List<u32>]) -> Bool {
  owed.size == shop.apprentices.size and every apprentice, row in owed {
    row.size == shop.departments.size
      and every department, weeks in row { weeks == still_owed(shop, past, apprentice, department) }
  }
}

spec fn is_latest_turn(
  turn: RequiredTurn?,
  shop: Workshop,
  past: [Seating],
  apprentice: Size,
) -> Bool {
  (if turn is some(it) { it.department < shop.departments.size and it.weeks > 0 })
    and every department: Size {
      turn_length(shop, past, apprentice, department)
        == if turn is some(it) and it.department == department { it.weeks } else { 0 }
    }
}

// Tries each method, and keeps the rota that misses the fewest weeks. That rota ends as soon as
// there's no required turn left to give.
pub fn best_rota(shop: Workshop) -> Rota {
  claim identical(result.shop, shop) and result.is_settled()

  // No method misses fewer weeks, and those that would win a tie miss more. So the longer holds are
  // only used if they beat the usual ones. One is only left untried if no plan could do better.
  claim every other: Method {
    if tie_rank(other) < tie_rank(result.method) {
      total_weeks(result.owed) < total_weeks(settled_rota(shop, other).owed)
    } else {
      total_weeks(result.owed) == shop.weeks_that_cannot_fit()
        or total_weeks(result.owed) <= total_weeks(settled_rota(shop, other).owed)
    }
  }

  fewest_possible = shop.weeks_that_cannot_fit()
  var best = settled_rota(shop, methods[0])
  for at in 1..methods.size {
    invariant identical(best.shop, shop) and best.is_settled() and tie_rank(best.method) < at
    invariant every earlier in 0..at {
      total_weeks(best.owed) + Int(earlier < tie_rank(best.method))
        <= total_weeks(settled_rota(shop, methods[earlier]).owed)
    }

    if best.owed_weeks() == fewest_possible { break }
    next = settled_rota(shop, methods[at])
    if next.owed_weeks() < best.owed_weeks() { best = next }
  }

  prove every other: Method { methods[tie_rank(other)] == other }
  best
}

// The lower rank wins a tie.
pub spec fn tie_rank(way: Method) -> Int {
  4 * Int(way.holds is :longer)
    + 2 * Int(way.moves is :for_next_exam)
    + Int(way.tactic is :bottleneck_first)
}

// The best rota, with every week up to the last exam.
pub fn full_rota(shop: Workshop) -> Rota {
  claim identical(result.shop, shop) and result.method == best_rota(shop).method
  claim every apprentice in shop.apprentices { apprentice.exam_week <= result.weeks.size }
  claim result.owed == best_rota(shop).owed

  var rota = best_rota(shop)
  week_count = shop.week_count()
  while rota.weeks.size < week_count { rota.add_week() }
  rota
}

fn settled_rota(shop: Workshop, method: Method) -> Rota {
  claim identical(result.shop, shop) and result.method == method and result.is_settled()

  var rota = Rota(shop, method)
  while rota.has_turns_to_give() { rota.add_week() }
  rota
}

fn Rota.new(take shop: Workshop, method: Method) -> Rota {
  claim identical(result.shop, old shop) and result.method == method and result.weeks.is_empty()

  Rota {
    method,
    weeks: [],
    held_during_school: [],
    owed: shop.apprentices.map(apprentice => apprentice.owed),
    weeks_left: shop.weeks_at_work,
    turns: shop.apprentices.map(apprentice => apprentice.current_turn),
    shop,
  }
}

// The required weeks that haven't been planned, for all the apprentices together.
pub fn Rota.owed_weeks(self) -> Int {
  claim result == total_weeks(@owed)

  @owed.sum(row => row.sum(weeks => Int(weeks)))
}

// The department's places that are neither in use that week, nor held for someone at school.
pub fn Rota.unfilled_places(self, week: Size, department: Size) -> Size {
  require week < @weeks.size, department < @shop.departments.size
  claim result == max(
    @shop.departments[department].places
      - occupied(@weeks[week], department)
      - holders_at_school(@shop, @method.holds, @weeks[..week], department),
    0,
  )

  left = @shop.departments[department].places - headcount(@weeks[week], department)
  max(left - @held_during_school[week][department], 0)
}

// Nobody who has a week at work left owes a department that has places and is open to them.
pub spec fn Rota.is_settled(self) -> Bool {
  every apprentice, owed in @owed {
    every number, department in @shop.departments {
      @weeks_left[apprentice] == 0
        or owed[number] == 0
        or department.places == 0
        or any earlier in department.prerequisites { owed[earlier] > 0 }
    }
  }
}

fn Rota.has_turns_to_give(self) -> Bool {
  claim result == not @is_settled()

  for apprentice, weeks in @weeks_left {
    if weeks != 0 and @owes_open_department(apprentice) { return true }
  }

  false
}

// The apprentice still owes weeks in a department that has places and is open to them.
pub fn Rota.owes_open_department(self, apprentice: Size) -> Bool {
  require apprentice < @owed.size
  claim result == falls_behind(@shop, @weeks, apprentice)

  owed = @owed[apprentice]
  for number, department in @shop.departments {
    if owed[number] > 0 and department.places > 0 and department.is_open_to(owed) { return true }
  }

  false
}

fn Rota.add_week(edit self) {
  claim identical(@shop, old @shop) and @method == old @method
  claim @weeks.size == (old @weeks).size + 1
  claim if (old self).is_settled() { @is_settled() and @owed == old @owed }

  standings = List.filled_by(@owed.size, apprentice => @standing(apprentice))
  seating = @next_seating(standings)

  // Whoever has a seat has a week at work left, and owes an open department that has places.
  prove every apprentice, seat in seating {
    if @is_settled() { seat is none }
  } by {
    if seat is some(department) {
      prove could_use(@shop, @weeks, apprentice, department) and occupied(seating, department) > 0
      prove @owed[apprentice][department] > 0
    }
  }

  at_school = standings.map(each => if each.is_at_work { none } else { each.hold })
  held_during_school = headcounts(at_school, @shop.departments.size)
  prove every department, count in held_during_school {
    count == holders_at_school(@shop, @method.holds, @weeks, department)
  } by {
    count_same(
      range_list(0, standings.size),
      each => at_school[each] == department,
      each => holds_from_school(@shop, @method.holds, @weeks, each, department),
    )
  }

  for number, standing in standings {
    if standing.is_at_work {
      @weeks_left[number] -= 1
      @turns[number] = turn_after(@turns[number], seating[number])
    }

    if seating[number] is some(department) { @owed[number][department] -= 1 }
  }

  @held_during_school.push(held_during_school)
  @weeks.push(seating)
}

// The turn that someone is in after one more week at work.
fn turn_after(before: RequiredTurn?, seat: Size?) -> RequiredTurn? {
  department = try seat
  so_far = if before is some(turn) and turn.department == department { turn.weeks } else { 0 }
  RequiredTurn { department, weeks: so_far + 1 }
}

fn Rota.next_seating(self, standings: [Standing]) -> Seating {
  proved require are_standings(standings, @shop, @method.holds, @weeks)
  claim is_fair_week(@shop, @method.holds, @weeks, result)

  lineup = @lineup(standings)
  spec offered = lineup
  given = one_week.seat(lineup)

  // A place that goes to someone at school stays empty.
  seating =
    Seating.filled_by(given.size, at => if standings[at].is_at_work { given[at] } else { none })
  proof in_order_is_fair(@shop, @method.holds, @weeks, offered, given, seating)
  seating
}

fn Rota.lineup(self, standings: [Standing]) -> Lineup {
  proved require are_standings(standings, @shop, @method.holds, @weeks)
  claim is_lineup_of(result, @shop, @method.holds, @weeks) and result.standings == standings

  queue = @most_urgent_first(standings)
  var choices = List<Choices>.filled_by(@owed.size, apprentice => {
    @usable_departments(apprentice, standings[apprentice])
  })

  scores = backlog.scores(@shop, @owed, @weeks.size, choices)
  for apprentice, edit usable in choices {
    if usable.size > 1 {
      @sort_by_tactic(edit usable, apprentice, standings[apprentice], scores[apprentice])
    }
  }

  // Sorting has only changed the order of each apprentice's choices.
  prove every apprentice, usable in choices {
    every department: Size {
      usable.has(department) == could_use(@shop, @weeks, apprentice, department)
    }
  }

  proof queue_is_by_urgency(@shop, @weeks, queue)
  places = @shop.departments.map(department => department.places)
  may_displace = @who_may_displace(choices)
  Lineup(queue, standings, choices, places, may_displace)
}

spec fn is_standing(
  standing: Standing,
  shop: Workshop,
  holds: Holds,
  past: [Seating],
  apprentice: Size,
) -> Bool {
  apprentice < shop.apprentices.size
    and standing.is_at_work == is_present(shop.apprentices[apprentice], past.size)
    and standing.time_to_spare == time_to_spare(shop, past, apprentice)
    and every department: Size {
      (standing.hold == department) == holds_place(shop, holds, past, apprentice, department)
    }
}

spec fn are_standings(
  standings: [Standing],
  shop: Workshop,
  holds: Holds,
  past: [Seating],
) -> Bool {
  standings.size == shop.apprentices.size and every apprentice, standing in standings {
    is_standing(standing, shop, holds, past, apprentice)
  }
}

fn Rota.standing(self, apprentice: Size) -> Standing {
  require apprentice < @owed.size
  claim is_standing(result, @shop, @method.holds, @weeks, apprentice)

  Standing {
    hold: @hold(apprentice),
    is_at_work: @shop.apprentices[apprentice].is_at_work(@weeks.size),
    time_to_spare: @time_to_spare(apprentice),
  }
}

// The department where the apprentice holds their place in the coming week.
fn Rota.hold(self, apprentice: Size) -> Size? {
  turn = try @turns[apprentice]
  department = @shop.departments[turn.department]
  owed = @owed[apprentice][turn.department]
  shortest = department.shortest_turn
  if owed == 0 or @weeks_left[apprentice] == 0 { return none }
  if @method.holds is :usual and turn.weeks >= shortest and owed >= shortest { return none }

  // A turn from before the start may have been entered without its prerequisites.
  if department.is_open_to(@owed[apprentice]) { turn.department } else { none }
}

// For each apprentice, whether others are moved to make room for them in the coming week.
fn Rota.who_may_displace(self, choices: [Choices]) -> List<Bool> {
  proved require choices.size == @shop.apprentices.size and every apprentice, usable in choices {
    every department: Size {
      usable.has(department) == could_use(@shop, @weeks, apprentice, department)
    }
  }

  claim includes_next_exam(result, @shop, @weeks)

  if @method.moves is :for_anyone { return List.filled(choices.size, true) }
  able = new_queue(choices.size).filter(apprentice => not choices[apprentice].is_empty())
  next_exam_week = able.map(apprentice => @shop.apprentices[apprentice].exam_week).min()
  prove every apprentice in able { could_use(@shop, @weeks, apprentice, choices[apprentice][0]) }
  prove every apprentice in 0..choices.size {
    every department in 0..@shop.departments.size {
      if could_use(@shop, @weeks, apprentice, department) { able.has(apprentice) }
    }
  }

  @shop.apprentices.map(apprentice => apprentice.exam_week == next_exam_week)
}

fn Rota.sort_by_tactic(
  self,
  edit usable: Choices,
  apprentice: Size,
  standing: Standing,
  scores: [F64],
) {
  claim every department: Size { usable.has(department) == (old usable).has(department) }

  match @method.tactic {
    :bottleneck_first => usable.sort_by(department => -scores[department])
    :stay_on => {
      // Someone who can't finish anyway gains a week wherever they go, so they avoid the
      // bottlenecks.
      sign = if standing.time_to_spare < 0 { 1.0 } else { -1.0 }
      last = @last_department(apprentice)
      usable.sort_by(department => (last != department, sign * scores[department]))
    }
  }
}

// The departments where the apprentice could cover a required week next.
fn Rota.usable_departments(self, apprentice: Size, standing: Standing) -> Choices {
  proved require is_standing(standing, @shop, @method.holds, @weeks, apprentice)
  claim every department: Size {
    result.has(department) == could_use(@shop, @weeks, apprentice, department)
  }

  var usable = List<Size>()
  if not standing.is_at_work { return usable }
  owed = @owed[apprentice]
  for number, department in @shop.departments {
    invariant every each: Size {
      usable.has(each) == (each < number and could_use(@shop, @weeks, apprentice, each))
    }

    if owed[number] > 0 and department.is_open_to(owed) { usable.push(number) }
  }

  usable
}

fn Rota.time_to_spare(self, apprentice: Size) -> Int {
  require apprentice < @owed.size
  claim result == time_to_spare(@shop, @weeks, apprentice)

  @weeks_left[apprentice] - @owed[apprentice].sum(weeks => Int(weeks))
}

// A tie goes to the earlier exam, and then to whoever had a turn last week, so that two apprentices
// don't trade a place every week.
fn Rota.most_urgent_first(self, standings: [Standing]) -> List<Size> {
  proved require are_standings(standings, @shop, @method.holds, @weeks)
  claim is_queue_of(result, @owed.size)
  claim every later in 0..result.size {
    every earlier in 0..later {
      is_more_urgent(@shop, @weeks, result[earlier], result[later])
    }
  }

  ranks = List.filled_by(
    @owed.size,
    apprentice => (
      standings[apprentice].time_to_spare,
      @shop.apprentices[apprentice].exam,
      @last_department(apprentice) is none,
    ),
  )

  new_queue(@owed.size).sorted_by(apprentice => ranks[apprentice])
}

fn Rota.last_department(self, apprentice: Size) -> Size? {
  claim (result is not none) == was_just_placed(@weeks, apprentice)

  (try @weeks.last())[apprentice]
}
