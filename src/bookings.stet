// The elective turns that have been given so far, and what they leave room for.
part proofs/bookings

import ./places { Seating }
import ./rota { Rota, is_tally }
import ./terms/elective_turns {
  begins_turn_over, booked_until, could_begin, elective_end, end_after, is_fair_elective_week,
  is_free_until, keeps_turns_whole, needs_kept_place, unbooked_places, vacancies, wish_left,
}
import ./terms/required_turns { is_present, occupied, present_weeks_from, still_owed }
import ./workshop { Workshop }

pub type Bookings {
  pub readonly required: read Rota,
  pub readonly weeks: List<Seating>,
  // For each department, its places for electives in each week that no turn has booked.
  pub readonly places: List<List<Size>>,
  // The rest are for each apprentice.
  is_at_work: List<List<Bool>>,  // For each week.
  owed: List<List<u32>>,         // The required weeks that are left in each department.
  wished: List<List<Int>>,       // The weeks that are left of their wish for each department.
  latest: List<ElectiveTurn?>,
}
  claim @weeks.size <= @required.weeks.size
    and is_tally(@required.shop, @required.weeks[..@weeks.size], @owed)
  claim are_unbooked(@places, @required, @weeks)
  claim @is_at_work.size == @required.shop.apprentices.size
    and every apprentice, row in @is_at_work {
      row.size == @required.weeks.size and every week, is_there in row {
        is_there == is_present(@required.shop.apprentices[apprentice], week)
      }
    }
  claim are_wishes_left(@wished, @required.shop, @weeks)
  claim @latest.size == @required.shop.apprentices.size
    and every apprentice, turn in @latest { is_latest(turn, @required, @weeks, apprentice) }

// `end` is the week after its last.
type ElectiveTurn { department: Size, end: Size }

pub spec fn are_unbooked(places: [List<Size>], required: Rota, past: [Seating]) -> Bool {
  places.size == required.shop.departments.size and every department, row in places {
    row.size == required.weeks.size and every week in past.size..row.size {
      row[week] == unbooked_places(
        required.shop, required.method.holds, required.weeks, past, week, department,
      )
    }
  }
}

spec fn are_wishes_left(wished: [List<Int>], shop: Workshop, past: [Seating]) -> Bool {
  wished.size == shop.apprentices.size and every apprentice, row in wished {
    row.size == shop.departments.size
      and every department, weeks in row { weeks == wish_left(shop, past, apprentice, department) }
  }
}

// No other turn of the apprentice's is under way, and nothing will stop this one if it is.
spec fn is_latest(turn: ElectiveTurn?, required: Rota, past: [Seating], apprentice: Size) -> Bool {
  (if turn is some(it) {
    it.department < required.shop.departments.size
      and (it.end <= past.size or can_finish(required, past, apprentice, it.department, it.end))
  })
    and every department in 0..required.shop.departments.size {
      if turn is some(it) and it.department == department {
        booked_until(required.shop, past, apprentice, department) == it.end
      } else {
        booked_until(required.shop, past, apprentice, department) <= past.size
      }
    }
}

spec fn can_finish(
  required: Rota,
  past: [Seating],
  apprentice: Size,
  department: Size,
  end: Int,
) -> Bool {
  shop = required.shop
  is_free_until(shop, required.weeks, apprentice, past.size, end)
    and past.size < end
    and department < shop.departments.size
    and present_weeks_from(shop.apprentices[apprentice], past.size)
        - present_weeks_from(shop.apprentices[apprentice], end)
      <= wish_left(shop, past, apprentice, department)
    and every earlier in shop.departments[department].prerequisites {
      still_owed(shop, required.weeks[..past.size], apprentice, earlier) <= 0
    }
}

pub fn Bookings.new(required: Rota) -> Bookings {
  claim identical(result.required, required) and result.weeks.is_empty()

  shop = required.shop
  Bookings {
    required,
    weeks: [],
    places: places_for_electives(required),
    is_at_work: shop.apprentices.map(
      apprentice => List.filled_by(required.weeks.size, week => apprentice.is_at_work(week))
    ),
    owed: shop.apprentices.map(apprentice => apprentice.owed),
    wished: shop.apprentices.map(
      apprentice => List<Int>.filled_by(shop.departments.size, department => {
        apprentice.wishes.first_where(wish => wish.department == department)?.weeks else 0
      })
    ),
    latest: List<ElectiveTurn?>.filled(shop.apprentices.size, none),
  }
}

// The department where the apprentice goes on with a turn in the coming week.
pub fn Bookings.resumed_department(self, apprentice: Size) -> Size? {
  proved require apprentice < @required.shop.apprentices.size, @weeks.size < @required.weeks.size
  claim every department: Size {
    (result == department)
      == (department < @required.shop.departments.size
        and @weeks.size < booked_until(@required.shop, @weeks, apprentice, department)
        and is_present(@required.shop.apprentices[apprentice], @weeks.size))
  }

  if not @is_at_work[apprentice][@weeks.size] { return none }
  if @latest[apprentice] is some(turn) and @weeks.size < turn.end { turn.department } else { none }
}

// Where a turn would end if it began in the coming week. It's none unless the apprentice wishes for
// it, may begin it and has time for all of it.
pub fn Bookings.new_turn_end(self, apprentice: Size, number: Size) -> Size? {
  proved require apprentice < @required.shop.apprentices.size,
    number < @required.shop.departments.size,
    @weeks.size < @required.weeks.size
  claim (result is not none)
    == could_begin(@required.shop, @required.weeks, @weeks, apprentice, number)
  claim if result is some(end) {
    end == elective_end(@required.shop, @weeks, apprentice, number) and @weeks.size < end
  }

  department = @required.shop.departments[number]
  prove if @latest[apprentice] is some(turn) {
    booked_until(@required.shop, @weeks, apprentice, turn.department) == turn.end
  }

  var end = @weeks.size, weeks_due = min(@wished[apprentice][number], department.shortest_turn)
  if weeks_due <= 0 or not @is_at_work[apprentice][end] { return none }
  if @latest[apprentice] is some(turn) and end < turn.end { return none }
  if not department.is_open_to(@owed[apprentice]) { return none }

  while weeks_due > 0 {
    invariant @weeks.size <= end <= @required.weeks.size and weeks_due >= 0
    invariant end_after(@required.shop.apprentices[apprentice], end, weeks_due)
      == elective_end(@required.shop, @weeks, apprentice, number)
    invariant weeks_due > 0 or @weeks.size < end <= @required.shop.apprentices[apprentice].exam_week
    invariant every week in @weeks.size..end { @required.weeks[week][apprentice] is none }

    if end == @required.weeks.size or @required.weeks[end][apprentice] is not none { return none }
    if @is_at_work[apprentice][end] { weeks_due -= 1 }
    end += 1
  }

  end
}

// A turn books its place when it begins, for every week up to its last, even those at school.
pub fn Bookings.add_week(edit self, seating: Seating) {
  proved require @weeks.size < @required.weeks.size
  proved require keeps_turns_whole(
    @required.shop, @required.method.holds, @required.weeks, @weeks, seating,
  )
  claim identical(@required, old @required) and @weeks == old @weeks + [seating]
  claim is_fair_elective_week(
    @required.shop,
    @required.method.holds,
    @required.weeks,
    old @weeks,
    seating,
  )

  week = @weeks.size
  begun = List<ElectiveTurn?>.filled_by(seating.size, apprentice => {
    department = try seating[apprentice]
    ElectiveTurn { department, end: try @new_turn_end(apprentice, department) }
  })

  proof whole_turns_are_fair(self, seating)
  proof turns_are_booked(self, seating, begun)
  book(edit @places, begun, week)
  for apprentice, edit turn in @latest { turn = begun[apprentice] else turn }
  for apprentice, seat in seating {
    if seat is some(department) { @wished[apprentice][department] -= 1 }
    if @required.weeks[week][apprentice] is some(department) { @owed[apprentice][department] -= 1 }
  }

  @weeks.push(seating)
}

spec fn reaches(turn: ElectiveTurn?, department: Size, week: Int) -> Bool {
  turn is some(it) and it.department == department and week < it.end
}

fn book(edit places: List<List<Size>>, begun: [ElectiveTurn?], first: Size) {
  claim places.size == (old places).size and every department, row in places {
    row.size == (old places)[department].size and every week in first..row.size {
      row[week]
        == (old places)[department][week] - begun.count(turn => reaches(turn, department, week))
    }
  }

  for each in begun {
    turn = each else continue
    edit weekly = places[turn.department]
    spec before = weekly
    for week in first..turn.end {
      invariant weekly.size == before.size
        and every other, count in weekly { count == before[other] - Int(first <= other < week) }

      weekly[week] -= 1
    }
  }
}

// For each department, its places for electives in each week.
fn places_for_electives(required: Rota) -> List<List<Size>> {
  claim are_unbooked(result, required, [])

  var by_department = List.filled(required.shop.departments.size, List<Size>())
  var owed = required.shop.apprentices.map(apprentice => apprentice.owed)
  for week, busy in required.weeks {
    invariant is_tally(required.shop, required.weeks[..week], owed)
    invariant by_department.size == required.shop.departments.size
      and every number, weekly in by_department {
        weekly.size == week and every earlier, count in weekly {
          count == vacancies(required.shop, required.method.holds, required.weeks, earlier, number)
        }
      }

    for number, edit weekly in by_department {
      weekly.push(vacant_places(required, week, number, owed))
    }

    for apprentice, seat in busy {
      if seat is some(department) { owed[apprentice][department] -= 1 }
    }
  }

  by_department
}

// The department's unfilled places, less one for each apprentice who falls behind and could train
// there, but has no turn there.
fn vacant_places(required: Rota, week: Size, number: Size, owed: [List<u32>]) -> Size {
  proved require week < required.weeks.size, number < required.shop.departments.size
  proved require is_tally(required.shop, required.weeks[..week], owed)
  claim result == vacancies(required.shop, required.method.holds, required.weeks, week, number)

  department = required.shop.departments[number]
  seating = required.weeks[week]
  var kept = 0
  for at, apprentice in required.shop.apprentices {
    invariant kept == range_list(0, at)
      .count(each => needs_kept_place(required.shop, required.weeks, week, each, number))

    could_train =
      owed[at][number] > 0 and department.is_open_to(owed[at]) and apprentice.is_at_work(week)
    if could_train and seating[at] != number and required.owes_open_department(at) { kept += 1 }
  }

  max(required.unfilled_places(week, number) - kept, 0)
}
