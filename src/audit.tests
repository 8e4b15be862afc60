// Audits individual plans against the entries, by names and dates, as the manager would. It only
// asks the planner for whom it made moves and whether it used the longer holds, and shares nothing
// with the claims' terms.
import time { Date }
import ./entries { Apprentice, Department, Entries }
import ./method { Moves }
import ./plan { Activity, IndividualPlan, Plan }
import ./rota { best_rota }
import ./samples { day }
import ./workshop { Workshop }

// An apprentice, with what their plan says for each week.
type Person { entry: Apprentice, weeks: List<Activity>, missed: Map<Text, Size> }

fn person(entry: Apprentice, individual: IndividualPlan) -> Person {
  expect individual.apprentice == entry.name and individual.exam == entry.exam
  var weeks = List<Activity>()
  for stretch in individual.stretches {
    expect stretch.from == day(7 * weeks.size) and weeks.last() != stretch.activity
    weeks.grow_by(stretch.weeks, stretch.activity)
    expect stretch.to == day(7 * weeks.size - 1)
  }

  expect day(7 * weeks.size) == entry.exam.monday()
  Person { entry, weeks, missed: Map.of(individual.missed, each => (each.department, each.weeks)) }
}

fn Person.does(self, week: Int) -> Activity { @weeks.get(week) else :unplaced }

fn Person.count_before(self, week: Size, activity: Activity) -> Int {
  @weeks.first_items(week).count(each => each == activity)
}

fn Person.has_school(self, week: Int) -> Bool {
  day(7 * week).through(day(7 * week + 6)).any(date => {
    @entry.school.any(absence => absence.from <= date and date <= absence.to)
  })
}

fn Person.owes(self, department: Department, week: Size) -> Int {
  left = max(Int(department.required_weeks) - (@entry.completed.get(department.name) else 0), 0)
  left - @count_before(week, :required(department.name))
}

fn Person.has_prerequisites(self, department: Department, week: Size, given: Entries) -> Bool {
  given.departments.all(other => {
    not department.prerequisites.has(other.name) or @owes(other, week) == 0
  })
}

fn Person.may_enter(self, department: Department, week: Size, given: Entries) -> Bool {
  week < @weeks.size and not @has_school(week) and @has_prerequisites(department, week, given)
}

fn Person.could_use(self, department: Department, week: Size, given: Entries) -> Bool {
  @may_enter(department, week, given) and @owes(department, week) > 0
}

fn Person.time_to_spare(self, week: Size, given: Entries) -> Int {
  var spare = 0 - given.departments.sum(department => @owes(department, week))
  for later in week..@weeks.size {
    if not @has_school(later) { spare += 1 }
  }

  spare
}

// The lowest rank gets a contested place.
type Rank = (Int, Date, Bool, Size)

fn Person.rank(self, number: Size, week: Size, given: Entries) -> Rank {
  (@time_to_spare(week, given), @entry.exam, @does(week - 1) is not :required(_), number)
}

// The weeks that the apprentice's required turn in the department had lasted before this week.
fn Person.turn_so_far(self, department: Department, week: Size) -> Int {
  var at_work = List<Activity>()
  if @entry.current_turn is some(turn) { at_work.grow_by(turn.weeks, :required(turn.department)) }
  at_work.extend(@weeks.first_items(week).filter(each => each is not :school))
  at_work.size - 1 - (at_work.find_last_where(each => each != :required(department.name)) else -1)
}

fn Person.holds(self, department: Department, week: Size, given: Entries) -> Bool {
  (so_far, owed) = (@turn_so_far(department, week), @owes(department, week))
  so_far > 0
    and owed > 0
    and min(so_far, owed) < department.shortest_turn
    and @has_prerequisites(department, week, given)
    and @weeks[min(week, @weeks.size)..].any(each => each is not :school)
}

// A department's places in one week. Each list has the numbers of apprentices.
type Room {
  trainees: List<Size>,  // Those who have a required turn there.
  given: List<Size>,     // Those, and the holders at school whose places stay empty.
  // Those in the places that nobody held, and how many such places there are.
  newcomers: List<Size>,
  open_places: Int,
  order: List<(Int, Rank)>,  // For each apprentice. The lowest gets a place first.
}

fn room(
  people: [Person],
  ranks: [Rank],
  department: Department,
  week: Size,
  given: Entries,
) -> Room {
  is_holder = people.map(each => each.holds(department, week, given))
  order = List.filled_by(people.size, number => {
    is_away = people[number].does(week) is :school
    group = match (is_holder[number], ranks[number].0 <= 0) {
      (true, true) => if is_away { 2 } else { 1 }
      (false, true) => 3
      (true, false) => if is_away { 5 } else { 4 }
      (false, false) => 6
    }

    (group, ranks[number])
  })

  everyone = List<Size>.filled_by(people.size, number => number).sorted_by(number => order[number])
  trainees = everyone.filter(number => people[number].does(week) == :required(department.name))
  claimants = everyone.filter(number => {
    trainees.has(number) or (is_holder[number] and people[number].does(week) is :school)
  })

  open_places = max(department.places - is_holder.count(it => it), 0)
  Room {
    given: claimants.first_items(department.places),
    newcomers: trainees.filter(number => not is_holder[number]).first_items(open_places),
    trainees,
    open_places,
    order,
  }
}

fn audit_required(people: [Person], week: Size, given: Entries, moves: Moves) {
  ranks = List.filled_by(people.size, number => people[number].rank(number, week, given))
  rooms = given.departments.map(department => room(people, ranks, department, week, given))
  for at, department in given.departments {
    here = rooms[at]
    guests = people.count(each => each.does(week) == :elective(department.name))
    expect here.trainees.size + guests <= department.places
    for number, each in people {
      if here.trainees.has(number) {
        expect each.could_use(department, week, given) and here.given.has(number)
      } else if each.could_use(department, week, given)
          and (each.does(week) is not :required(_) or each.holds(department, week, given)) {
        expect here.given.size == department.places
        expect here.given.all(other => here.order[other] < here.order[number])
      }
    }
  }

  next_exam_week = people
    .filter(each => given.departments.any(it => each.could_use(it, week, given)))
    .map(each => each.weeks.size)
    .min()
  for number, each in people {
    // This leaves those who wait, and those who took a place that someone else held.
    if rooms.any(it => it.newcomers.has(number)) { continue }
    if given.departments.any(
      it => each.does(week) == :required(it.name) and each.holds(it, week, given)
    ) {
      continue
    }

    could_take_held_place = ranks[number].0 <= 0
      and each.usable_departments(week, given).any(at => rooms[at].order.any(it => it.0 is 4 | 5))
    may_displace =
      moves is :for_anyone or each.weeks.size == next_exam_week or could_take_held_place

    // These are the departments where an open place would let them train, even if others had to
    // move.
    var useful = each.usable_departments(week, given), at = 0
    while at < useful.size {
      here = rooms[useful[at]]
      expect here.newcomers.size == here.open_places
      for newcomer in here.newcomers {
        expect ranks[newcomer] < ranks[number]
        if not may_displace { continue }
        for other in people[newcomer].usable_departments(week, given) { useful.push_unique(other) }
      }

      at += 1
    }
  }
}

fn Person.usable_departments(self, week: Size, given: Entries) -> List<Size> {
  List<Size>
    .filled_by(given.departments.size, at => at)
    .filter(at => @could_use(given.departments[at], week, given))
}

// Any missed weeks are in departments that have no places, or need one that's never completed.
fn Person.only_misses_closed(self, given: Entries) -> Bool {
  given.departments
    .filter(each => @missed.has(each.name))
    .all(each => each.places == 0 or each.prerequisites.any(name => @missed.has(name)))
}

// The department's empty places, less those that are held or kept.
fn elective_places(people: [Person], department: Department, week: Size, given: Entries) -> Int {
  var empty =
    department.places - people.count(each => each.does(week) == :required(department.name))
  for each in people {
    if empty > 0 and each.does(week) is :school and each.holds(department, week, given) {
      empty -= 1
    }

    if each.only_misses_closed(given) or each.does(week) == :required(department.name) { continue }
    if empty > 0 and each.could_use(department, week, given) { empty -= 1 }
  }

  empty
}

// An elective turn. `end` is the week after its last.
type Booking { person: Size, department: Text, end: Size }

// The elective turns that the apprentice has time to begin, with the favorite first.
fn Person.open_wishes(self, number: Size, week: Size, given: Entries) -> List<Booking> {
  at_work = List<Size>
    .filled_by(@weeks.size, at => at)
    .filter(at => at >= week and @does(at) is not :school)
  @entry.wishes.filter_map(wish => {
    department = try given.departments.first_where(it => it.name == wish.department)
    left = wish.weeks - @count_before(week, :elective(wish.department))
    length = min(left, department.shortest_turn)
    last = try at_work.get(length - 1)
    is_free = at_work[..length].all(at => @does(at) is not :required(_))
    if not is_free or not @may_enter(department, week, given) { return none }
    Booking { person: number, department: wish.department, end: last + 1 }
  })
}

fn Person.weeks_without(self, department: Text, week: Size) -> Int {
  last = @weeks.first_items(week).find_last_where(each => each == :elective(department))
  if last is some(earlier) { week - earlier } else { Int.max_value() }
}

// Works out the week's electives, and returns the rotation for the next week. `free` has each
// department's places for electives in each week.
fn audit_electives(
  people: [Person],
  rotation: [Size],
  edit under_way: List<Booking>,
  free: [List<Int>],
  week: Size,
  given: Entries,
) -> List<Size> {
  // Everyone asks for their highest wish, and gives one up only when it doesn't fit beside the
  // turns under way and those of others who are ahead of them.
  under_way.retain(turn => week < turn.end)
  var asking = List.filled_by(people.size, number => {
    if under_way.any(turn => turn.person == number) { return List<Booking>() }
    people[number].open_wishes(number, week, given)
  })

  loop {
    var given_up = 0
    for at, department in given.departments {
      var left = free[at]
      for turn in under_way.filter(it => it.department == department.name) {
        for edit count in left[week..turn.end] { count -= 1 }
      }

      rivals = rotation
        .filter(
          number => asking[number].first() is some(turn) and turn.department == department.name
        )
        .sorted_by(number => -people[number].weeks_without(department.name, week))
      for number in rivals {
        end = asking[number][0].end
        if left[week..end].all(count => count > 0) {
          for edit count in left[week..end] { count -= 1 }
        } else {
          _ = asking[number].remove(0)
          given_up += 1
        }
      }
    }

    if given_up == 0 { break }
  }

  for turns in asking { under_way.extend(turns.first_items(1)) }

  var waiting = List<Size>(), served = List<Size>()
  for number in rotation {
    if under_way.first_where(it => it.person == number) is some(turn)
        and not people[number].has_school(week) {
      expect people[number].does(week) == :elective(turn.department)
      served.push(number)
    } else {
      expect people[number].does(week) is not :elective(_)
      waiting.push(number)
    }
  }

  waiting + served
}

// The entries that the plan's required turns go by.
fn as_held(given: Entries, planned: Plan) -> Entries {
  match planned.holds {
    :usual => given
    :longer => samples.with_raised_turns(given)
  }
}

// The most places that the department fills in any week, with those that are held during school.
pub fn most_filled(given: Entries, planned: Plan, at: Size) -> Int {
  plans = planned.individual_plans()
  department = as_held(given, planned).departments[at]
  people = List.filled_by(plans.size, number => person(given.apprentices[number], plans[number]))
  filled = List.filled_by(people.map(each => each.weeks.size).max() else 0, week => {
    people.count(
      each => each.does(week) == :required(department.name)
        or (each.does(week) is :school and each.holds(department, week, given))
    )
  })

  filled.max() else 0
}

fn audit(given: Entries) {
  planned = Plan(Workshop(given))
  (plans, held) = (planned.individual_plans(), as_held(given, planned))
  expect plans.size == given.apprentices.size
  people = List.filled_by(plans.size, number => person(given.apprentices[number], plans[number]))
  var rotation = List<Size>.filled_by(people.size, number => number)
  moves = best_rota(Workshop(given)).method.moves
  week_count = people.map(each => each.weeks.size).max() else 0
  free = held.departments.map(
    it => List.filled_by(week_count, week => elective_places(people, it, week, held))
  )
  var under_way = List<Booking>()
  for week in 0..week_count {
    audit_required(people, week, held, moves)
    rotation = audit_electives(people, rotation, edit under_way, free, week, given)
  }

  for each in people {
    for week, activity in each.weeks { expect (activity is :school) == each.has_school(week) }
    for department in given.departments {
      expect (each.missed.get(department.name) else 0) == each.owes(department, each.weeks.size)
    }
  }
}

test "plans follow every rule in a crowded workshop" (seed: u64) {
  audit(samples.random_entries(seed))
}

// A crowded workshop seldom has places left once some are kept.
test "plans follow every rule in a roomy workshop" (seed: u64, extra_places: [u8; 4]) {
  var given = samples.random_entries(seed)
  for number, edit department in given.departments { department.places += extra_places[number] % 5 }
  audit(given)
}

test "plans follow every rule for whole classes, where ties are common" (seed: u64) {
  set_time_limit(120s)
  audit(samples.random_classes(seed))
}

// The other samples' wishes are so short that few are contested for long.
test "plans follow every rule where everyone keeps wishing for the same few departments" (
  seed: u64,
) {
  audit(samples.random_rivals(seed))
}

test "plans follow every rule with shortest turns" (seed: u64) {
  set_time_limit(120s)
  audit(samples.random_turns(seed))
}

test "plans follow every rule where electives are contested for whole turns" (seed: u64) {
  audit(samples.with_turns(samples.random_rivals(seed), seed))
}

test "plans follow every rule for whole classes with shortest turns" (seed: u64) {
  set_time_limit(120s)
  audit(samples.with_turns(samples.random_classes(seed), seed))
}

test "plans follow every rule with current turns" (seed: u64) {
  set_time_limit(120s)
  audit(samples.with_current_turns(samples.random_turns(seed), seed))
}

test "plans follow every rule in a chain of prerequisites, often with the longer holds" (
  seed: u64,
) {
  set_time_limit(120s)
  audit(samples.random_chain(seed))
  audit(samples.with_current_turns(samples.random_chain(seed), seed))
}

// Writes each reference to a department in another case, and with spaces around it.
fn respelled(take given: Entries) -> Entries {
  for edit department in given.departments {
    department.prerequisites = department.prerequisites.map(name => " {name.lower_ascii()}")
  }

  for edit apprentice in given.apprentices {
    apprentice.completed =
      Map.of_pairs(apprentice.completed.map((name, weeks) => ("{name.lower_ascii()} ", weeks)))
    for edit wish in apprentice.wishes { wish.department = " {wish.department} " }
    if edit apprentice.current_turn is some(turn) {
      turn.department = "  {turn.department.lower_ascii()}"
    }
  }

  given
}

test "the spelling of a department makes no difference" (seed: u64) {
  given = samples.random_classes(seed)
  expect Plan(Workshop(respelled(given))).individual_plans()
    == Plan(Workshop(given)).individual_plans()
}

test "the spelling of a current turn's department makes no difference" (seed: u64) {
  given = samples.with_current_turns(samples.random_turns(seed), seed)
  expect Plan(Workshop(respelled(given))).individual_plans()
    == Plan(Workshop(given)).individual_plans()
}
