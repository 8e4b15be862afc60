// A workshop whose entries have been checked. Departments and apprentices are numbered from 0 in
// the order that they were entered, and so are the weeks from the start.
import graph
import time { Date }
import unicode
import ./entries { Entries }
import ./terms/checked_entries {
  are_departments, are_good_names, is_acceptable, is_acceptable_apprentice,
  is_acceptable_department, is_acceptable_turn, is_apprentice_of, is_department_of, is_owed,
  is_turn_of, is_workshop_of, key_of, refers_to,
}
import ./terms/required_turns { excess_weeks, present_weeks_from }

// An exam this many weeks after the start, or more, is taken for a mistyped year.
const exam_week_limit = 520

pub data Department { name: Text, places: Size, prerequisites: List<Size>, shortest_turn: u32 }

pub data Apprentice {
  name: Text,
  exam: Date,
  exam_week: Size,
  owed: List<u32>,  // The required weeks that are left at the start, for each department.
  school: List<WeekRange>,
  wishes: List<Wish>,
  // The required turn that they had in their last week at work before the start.
  current_turn: RequiredTurn?,
}

// Both weeks are included. Weeks before the start are negative.
pub data WeekRange { first: Int, last: Int }
pub data Wish { department: Size, weeks: u32 }

// `weeks` is how long it has lasted so far, without any trade school.
pub data RequiredTurn { department: Size, weeks: Size }

pub type Workshop {
  pub readonly start: Date,
  pub readonly departments: List<Department>,
  pub readonly apprentices: List<Apprentice>,
  // Every department, each after its prerequisites.
  pub readonly teaching_order: List<Size>,
  // For each apprentice, the weeks at work between the start and the exam.
  pub readonly weeks_at_work: List<Int>,
} where refers_to_known_departments(departments, apprentices)
  claim every later, department in @departments {
    every earlier in 0..later { @departments[earlier].name != department.name }
  }
  claim every department in @departments { department.shortest_turn > 0 }
  // No plan runs for ten years, however its workshop was made.
  claim every apprentice in @apprentices { apprentice.exam_week < 520 }
  claim every apprentice in @apprentices { are_distinct_wishes(apprentice.wishes) }
  claim every apprentice in @apprentices {
    if apprentice.current_turn is some(turn) { turn.weeks > 0 }
  }
  claim @weeks_at_work.size == @apprentices.size
  claim every number, apprentice in @apprentices {
    @weeks_at_work[number] == present_weeks_from(apprentice, 0)
  }

pub spec fn are_distinct_wishes(wishes: [Wish]) -> Bool {
  every later, wish in wishes {
    every earlier in 0..later { wishes[earlier].department != wish.department }
  }
}

fn refers_to_known_departments(departments: [Department], apprentices: [Apprentice]) -> Bool {
  count = departments.size
  departments.all(department => department.prerequisites.all(earlier => earlier < count))
    and apprentices.all(apprentice => apprentice.owed.size == count)
    and apprentices.all(apprentice => apprentice.wishes.all(wish => wish.department < count))
    and apprentices.all(apprentice => {
      if apprentice.current_turn is some(turn) { turn.department < count } else { true }
    })
}

pub type Mistake =
  | start_is_not_monday(start: Date)
  | blank_name
  | repeated_name(name: Text)
  | activity_name(department: Text)
  | empty_turn(department: Text)
  | unknown_department(owner: Text, department: Text)
  | repeated_department(owner: Text, department: Text)
  | empty_prerequisite(department: Text, prerequisite: Text)
  | circular_prerequisites(departments: List<Text>)
  | exam_before_start(apprentice: Text)
  | exam_too_late(apprentice: Text)
  | backward_absence(apprentice: Text, from: Date)
  | empty_current_turn(apprentice: Text)
  | current_turn_too_long(apprentice: Text, department: Text)

pub fn Mistake.message(self) -> Text {
  match self {
    :start_is_not_monday(start) => "the start, {start}, isn't a Monday"
    :blank_name => "a department or an apprentice has a blank name"
    :repeated_name(name) => "the name {name} is used twice"
    :activity_name(department) =>
      "the department {department} would pass for another activity in the plans"
    :empty_turn(department) => "{department}: its shortest turn has to be at least 1 week"
    :unknown_department(owner, department) => "{owner}: there's no department {department}"
    :repeated_department(owner, department) => "{owner}: {department} is listed twice"
    :empty_prerequisite(department, prerequisite) =>
      "{department}: its prerequisite {prerequisite} has no required weeks to complete"
    :circular_prerequisites(departments) =>
      "the prerequisites go in a circle: {departments.join(" needs ")}"
    :exam_before_start(apprentice) => "{apprentice}: the exam is before the start"
    :exam_too_late(apprentice) =>
      "{apprentice}: the exam is {exam_week_limit} weeks or more after the start"
    :backward_absence(apprentice, from) =>
      "{apprentice}: the trade school from {from} ends before it begins"
    :empty_current_turn(apprentice) =>
      "{apprentice}: the current turn has to have lasted at least 1 week"
    :current_turn_too_long(apprentice, department) =>
      "{apprentice}: the current turn has more weeks than are completed in {department}"
  }
}

// Fails with the first Mistake that it finds.
pub fn Workshop.new(entered: Entries) -> Workshop {
  claim if succeeds { is_workshop_of(result, entered) and is_acceptable(entered) }
  claim if is_acceptable(entered) { succeeds or fails Mistake.circular_prerequisites(_) }
  claim if succeeds {
    result.teaching_order == prerequisites_first(result.departments.map(each => each.prerequisites))
  }

  if entered.start.weekday() != 1 { fail Mistake.start_is_not_monday(entered.start) }
  numbers = number_departments(entered)
  _ = number_names(entered.apprentices.map(apprentice => apprentice.name))
  departments = read_departments(entered, numbers)
  apprentices = read_apprentices(entered, numbers)
  Workshop {
    start: entered.start,
    teaching_order: teaching_order(departments),
    weeks_at_work: apprentices.map(apprentice => apprentice.count_weeks_at_work()),
    departments,
    apprentices,
  }
}

// `extra` has a number for each department.
pub fn Workshop.with_extra_places(self, extra: [Size]) -> Workshop {
  require extra.size == @departments.size
  claim result.is_enlarged_from(self, extra)

  var departments = @departments
  for number, edit department in departments { department.places += extra[number] }
  Workshop { ..self, departments }
}

// Nothing differs but the places.
pub spec fn Workshop.is_enlarged_from(self, shop: Workshop, extra: [Int]) -> Bool {
  @start == shop.start
    and @apprentices == shop.apprentices
    and @teaching_order == shop.teaching_order
    and @weeks_at_work == shop.weeks_at_work
    and @departments.size == shop.departments.size == extra.size
    and every number, department in shop.departments {
      @departments[number].name == department.name
        and @departments[number].prerequisites == department.prerequisites
        and @departments[number].shortest_turn == department.shortest_turn
        and @departments[number].places == department.places + extra[number]
    }
}

// The plan ends with the last week before the last exam.
pub fn Workshop.week_count(self) -> Size {
  claim every apprentice in @apprentices { apprentice.exam_week <= result }

  @apprentices.map(apprentice => apprentice.exam_week).max() else 0
}

// The required weeks that would be missed however many places there were.
pub fn Workshop.weeks_that_cannot_fit(self) -> Int {
  claim result == @apprentices.sum(apprentice => excess_weeks(apprentice))

  var total = 0
  for number, apprentice in @apprentices {
    total += max(apprentice.owed.sum(weeks => Int(weeks)) - @weeks_at_work[number], 0)
  }

  total
}

pub fn Apprentice.is_at_school(self, week: Int) -> Bool {
  @school.any(block => block.first <= week <= block.last)
}

pub fn Apprentice.is_at_work(self, week: Int) -> Bool {
  week < @exam_week and not @is_at_school(week)
}

fn Apprentice.count_weeks_at_work(self) -> Int {
  claim result == present_weeks_from(self, 0)

  var count = 0
  for week in 0..@exam_week {
    if not @is_at_school(week) { count += 1 }
  }

  count
}

// Whether someone who still owes these weeks has completed the prerequisites.
pub fn Department.is_open_to(self, owed: [u32]) -> Bool {
  @prerequisites.all(earlier => owed[earlier] == 0)
}

fn week_of(date: Date, start: Date) -> Int {
  // The date is one of that week's seven days.
  claim 7 * result <= date.day_number() - start.day_number() < 7 * result + 7

  time.days_between(start, date).floor_div(7)
}

// The position of each name in its list, by `unicode.name_key`.
type Numbers = Map<Text, Size>

spec fn is_numbering(numbers: Numbers, entered: Entries) -> Bool {
  (every key, number in numbers {
    number < entered.departments.size and key_of(entered.departments[number].name) == key
  })
    and every number, department in entered.departments {
      key_of(department.name) is some(key) and numbers.get(key) == number
    }
}

fn number_departments(entered: Entries) -> Numbers {
  claim succeeds == are_good_names(entered.departments.map(department => department.name))
  claim if succeeds { is_numbering(result, entered) }

  number_names(entered.departments.map(department => department.name))
}

fn number_names(names: [Text]) -> Numbers {
  claim succeeds == are_good_names(names)
  claim if succeeds {
    every key, number in result { number < names.size and key_of(names[number]) == key }
  }

  claim if succeeds {
    every number, name in names { key_of(name) is some(key) and result.get(key) == number }
  }

  var numbers = Map<Text, Size>()
  for number, name in names {
    key = unicode.name_key(name)
    prove if numbers.get(key) is some(earlier) {
      earlier < number and key_of(names[earlier]) == key
    }

    if key.is_empty() { fail Mistake.blank_name }
    if numbers.has(key) { fail Mistake.repeated_name(name) }
    numbers[key] = number
  }

  numbers
}

// Looks up a list of departments that's part of `owner`'s entry.
fn find_departments(names: [Text], owner: Str, numbers: Numbers) -> List<Size> {
  claim every entered: Entries {
    if is_numbering(numbers, entered) { succeeds == are_departments(names, entered) }
  }

  claim if succeeds {
    result.size == names.size
      and every at, name in names { key_of(name) is some(key) and numbers.get(key) == result[at] }
  }

  claim if succeeds {
    every later in 0..result.size {
      every earlier in 0..later { result[earlier] != result[later] }
    }
  }

  var found = List<Size>()
  for name in names {
    number = numbers.get(unicode.name_key(name)) else fail Mistake.unknown_department(owner, name)
    if found.has(number) { fail Mistake.repeated_department(owner, name) }
    found.push(number)
  }

  found
}

fn read_departments(entered: Entries, numbers: Numbers) -> List<Department> {
  proved require is_numbering(numbers, entered)
  claim succeeds == every entry in entered.departments { is_acceptable_department(entry, entered) }

  entered.departments.map(each => read_department(each, entered, numbers))
}

fn read_department(entry: entries.Department, entered: Entries, numbers: Numbers) -> Department {
  proved require is_numbering(numbers, entered)
  claim succeeds == is_acceptable_department(entry, entered)
  claim if succeeds { is_department_of(result, entry, entered) }

  key = unicode.name_key(entry.name)
  if key == "trade school" or key == "no placement" or key.ends_with("(elective)") {
    fail Mistake.activity_name(entry.name)
  }

  if entry.shortest_turn == 0 { fail Mistake.empty_turn(entry.name) }
  prerequisites = find_departments(entry.prerequisites, entry.name, numbers)

  // This step only makes the proof quicker and steadier.
  prove are_departments(entry.prerequisites, entered)
  for number in prerequisites {
    // Everyone would count as having completed it, without ever having been there.
    earlier = entered.departments[number]
    if earlier.required_weeks == 0 { fail Mistake.empty_prerequisite(entry.name, earlier.name) }
  }

  // Each name means only one department, so the loop has checked all that it could mean.
  prove every at, name in entry.prerequisites {
    every number, earlier in entered.departments {
      if refers_to(name, number, entered) {
        number == prerequisites[at] and earlier.required_weeks > 0
      }
    }
  }

  Department {
    name: entry.name,
    places: entry.places,
    prerequisites,
    shortest_turn: entry.shortest_turn,
  }
}

fn teaching_order(departments: [Department]) -> List<Size> {
  claim succeeds or fails Mistake.circular_prerequisites(_)
  claim if succeeds {
    result == prerequisites_first(departments.map(each => each.prerequisites))
  }

  prerequisites_first(departments.map(each => each.prerequisites)) catch cycle {
    circle = cycle.nodes + [cycle.nodes[0]]
    fail Mistake.circular_prerequisites(circle.map(number => departments[number].name))
  }
}

// This sees only each department's prerequisites, so that adding places can't change the order.
pub fn prerequisites_first(prerequisites: [List<Size>]) -> List<Size> {
  needs = graph.Graph.of(prerequisites, (edges, needed) => {
    for earlier in needed { edges.add(earlier) }
  })

  needs.reverse_toposort().map(number => Size(number))
}

fn read_apprentices(entered: Entries, numbers: Numbers) -> List<Apprentice> {
  proved require is_numbering(numbers, entered)
  claim succeeds == every entry in entered.apprentices { is_acceptable_apprentice(entry, entered) }

  entered.apprentices.map(each => read_apprentice(each, entered, numbers))
}

fn read_apprentice(entry: entries.Apprentice, entered: Entries, numbers: Numbers) -> Apprentice {
  proved require is_numbering(numbers, entered)
  claim succeeds == is_acceptable_apprentice(entry, entered)
  claim if succeeds { is_apprentice_of(result, entry, entered) }
  claim if succeeds { are_distinct_wishes(result.wishes) }

  name = entry.name
  exam_week = Size.of(week_of(entry.exam, entered.start)) else fail Mistake.exam_before_start(name)
  if exam_week >= exam_week_limit { fail Mistake.exam_too_late(name) }

  owed = read_owed(entry, entered, numbers)
  school = entry.school.map(absence => {
    if absence.to < absence.from { fail Mistake.backward_absence(name, absence.from) }
    WeekRange {
      first: week_of(absence.from, entered.start),
      last: week_of(absence.to, entered.start),
    }
  })

  wishes = read_wishes(entry, entered, numbers)
  current_turn = read_current_turn(entry, entered, numbers)
  Apprentice { name, exam: entry.exam, exam_week, owed, school, wishes, current_turn }
}

fn read_owed(entry: entries.Apprentice, entered: Entries, numbers: Numbers) -> List<u32> {
  proved require is_numbering(numbers, entered)
  claim succeeds == are_departments(entry.completed.entry_list().map(each => each.key), entered)
  claim if succeeds {
    result.size == entered.departments.size
      and every number, weeks in result { is_owed(weeks, entry, number, entered) }
  }

  names = entry.completed.keys()
  completed_weeks = entry.completed.values()
  visited = find_departments(names, entry.name, numbers)
  prove every at, name in names { refers_to(name, visited[at], entered) }
  List<u32>.filled_by(entered.departments.size, number => {
    required = entered.departments[number].required_weeks
    at = visited.find(number) else return required
    required - min(completed_weeks[at], required)
  })
}

fn read_wishes(entry: entries.Apprentice, entered: Entries, numbers: Numbers) -> List<Wish> {
  proved require is_numbering(numbers, entered)
  claim succeeds == are_departments(entry.wishes.map(wish => wish.department), entered)
  claim if succeeds { are_distinct_wishes(result) }
  claim if succeeds {
    result.size == entry.wishes.size and every at, wish in entry.wishes {
      result[at].weeks == wish.weeks and refers_to(wish.department, result[at].department, entered)
    }
  }

  names = entry.wishes.map(wish => wish.department)
  wished = find_departments(names, entry.name, numbers)
  prove are_departments(names, entered)
  List.filled_by(wished.size, at => Wish { department: wished[at], weeks: entry.wishes[at].weeks })
}

fn read_current_turn(
  entry: entries.Apprentice,
  entered: Entries,
  numbers: Numbers,
) -> RequiredTurn? {
  proved require is_numbering(numbers, entered)
  claim succeeds == is_acceptable_turn(entry, entered)
  claim if succeeds { is_turn_of(result, entry, entered) }

  turn = try entry.current_turn
  key = unicode.name_key(turn.department)
  department = numbers.get(key) else fail Mistake.unknown_department(entry.name, turn.department)
  if turn.weeks == 0 { fail Mistake.empty_current_turn(entry.name) }
  if not entry.completed.any(
    (name, weeks) => unicode.name_key(name) == key and turn.weeks <= weeks
  ) {
    fail Mistake.current_turn_too_long(entry.name, entered.departments[department].name)
  }

  RequiredTurn { department, weeks: turn.weeks }
}
