// The elective turns that have been given so far, and what they leave room for.
import ./places { Seating }
import ./promises { needs_kept_place, vacancies }
import ./rota { Rota, is_tally }

pub type Bookings {
  pub readonly required: read Rota,
  pub readonly weeks: List<Seating>,
  // For each department, its places for electives in each week that no turn has booked.
  pub readonly places: List<List<Size>>,
  // The rest are for each apprentice.
  is_at_work: List<List<Bool>>,  // For each week.
  owed: List<List<u32>>,         // The required weeks that are left in each department.
  wished: List<List<Int>>,       // The weeks that are left of their wish for each department.
  latest: List<Turn?>,
}

// `end` is the week after its last.
type Turn { department: Size, end: Size }

pub fn Bookings.new(required: Rota) -> Bookings {
  shop = required.shop
  Bookings {
    required,
    weeks: [],
    places: places_for_electives(required),
    is_at_work: shop.apprentices.map(
      apprentice => List.filled_by(required.weeks.size, week => apprentice.is_available(week))
    ),
    owed: shop.apprentices.map(apprentice => apprentice.owed),
    wished: shop.apprentices.map(
      apprentice => List<Int>.filled_by(shop.departments.size, department => {
        apprentice.wishes.first_where(wish => wish.department == department)?.weeks else 0
      })
    ),
    latest: List<Turn?>.filled(shop.apprentices.size, none),
  }
}

// The department where the apprentice goes on with a turn in the coming week.
pub fn Bookings.resumed_department(self, apprentice: Size) -> Size? {
  if not @is_at_work[apprentice][@weeks.size] { return none }
  if @latest[apprentice] is some(turn) and @weeks.size < turn.end { turn.department } else { none }
}

// Where a turn would end if it began in the coming week. It's none unless the apprentice wishes for
// it, may begin it and has time for all of it.
pub fn Bookings.new_turn_end(self, apprentice: Size, number: Size) -> Size? {
  department = @required.shop.departments[number]
  var end = @weeks.size, weeks_due = min(@wished[apprentice][number], department.shortest_turn)
  if weeks_due <= 0 or not @is_at_work[apprentice][end] { return none }
  if @latest[apprentice] is some(turn) and end < turn.end { return none }
  if not department.is_open_to(@owed[apprentice]) { return none }

  while weeks_due > 0 {
    if end == @required.weeks.size or @required.weeks[end][apprentice] is not none { return none }
    if @is_at_work[apprentice][end] { weeks_due -= 1 }
    end += 1
  }

  end
}

// A turn books its place when it begins, for every week up to its last, even those at school.
pub fn Bookings.add_week(edit self, seating: Seating) {
  week = @weeks.size
  for apprentice, seat in seating {
    if seat is some(department) {
      if @new_turn_end(apprentice, department) is some(end) {
        @latest[apprentice] = Turn { department, end }
        for booked in week..end { @places[department][booked] -= 1 }
      }

      @wished[apprentice][department] -= 1
    }

    if @required.weeks[week][apprentice] is some(department) { @owed[apprentice][department] -= 1 }
  }

  @weeks.push(seating)
}

// For each department, its places for electives in each week.
fn places_for_electives(required: Rota) -> List<List<Size>> {
  var by_department = List.filled(required.shop.departments.size, List<Size>())
  var owed = required.shop.apprentices.map(apprentice => apprentice.owed)
  for week, busy in required.weeks {
    for number, edit weekly in by_department {
      weekly.push(vacant_places(required, week, number, owed))
    }

    for apprentice, seat in busy {
      if seat is some(department) { owed[apprentice][department] -= 1 }
    }
  }

  by_department
}

// The department's unfilled places, less one for each apprentice who will miss a requirement and
// could train there, but has no turn there.
fn vacant_places(required: Rota, week: Size, number: Size, owed: [List<u32>]) -> Size {
  proved require week < required.weeks.size, number < required.shop.departments.size
  proved require is_tally(required.shop, required.weeks[..week], owed)
  claim result == vacancies(required.shop, required.weeks, week, number)

  department = required.shop.departments[number]
  seating = required.weeks[week]
  var kept = 0
  for at, apprentice in required.shop.apprentices {
    invariant kept == range_list(0, at)
      .count(each => needs_kept_place(required.shop, required.weeks, week, each, number))

    could_train =
      owed[at][number] > 0 and department.is_open_to(owed[at]) and apprentice.is_available(week)
    if could_train and seating[at] != number and required.owed[at].any(weeks => weeks > 0) {
      kept += 1
    }
  }

  max(required.unfilled_places(week, number) - kept, 0)
}
