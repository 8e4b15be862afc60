// Short ways to write entries in tests.
import random
import time { Date }
import ./entries { Absence, Apprentice, Department, Entries, RequiredTurn, Wish }

pub const start = Date { year: 2027, month: 1, day: 4 }

// The date that's this many days after the start.
pub fn day(offset: Int) -> Date {
  start.plus_days(offset) else panic("a test's date is in range")
}

pub fn entered(take departments: List<Department>, take apprentices: List<Apprentice>) -> Entries {
  Entries { start, departments, apprentices }
}

pub fn department(
  name: Str,
  places: u32,
  weeks: u32,
  after: [Text] = [],
  shortest_turn: u32 = 1,
) -> Department {
  Department { name, places, required_weeks: weeks, prerequisites: after, shortest_turn }
}

// The exam is on a Wednesday, and trade school is from Monday to Friday.
pub fn apprentice(
  name: Str,
  exam_week: Int,
  completed: [(Text, u32)] = [],
  school_weeks: [Int] = [],
  wishes: [(Text, u32)] = [],
  current_turn: (Text, u32)? = none,
) -> Apprentice {
  Apprentice {
    name,
    exam: day(7 * exam_week + 2),
    completed: Map.of_pairs(completed),
    school: school_weeks.map(week => Absence { from: day(7 * week), to: day(7 * week + 4) }),
    wishes: wishes.map(((wished, weeks)) => Wish { department: wished, weeks }),
    current_turn: current_turn.map(((current, weeks)) => RequiredTurn {
      department: current,
      weeks,
    }),
  }
}

// A small, crowded workshop. Its dates fall on any day, absences overlap and aren't in order, and a
// few departments have no places.
pub fn random_entries(seed: u64) -> Entries {
  var rng = random.new(seed), departments = List<Department>()
  for name in ["A", "B", "C", "D"] {
    after = departments.filter(each => each.required_weeks > 0 and rng.below(3) == 0)
    places = if rng.below(12) == 0 { 0 } else { 1 + rng.below(2) }
    departments.push(department(name, u32(places), u32(rng.below(4)), after.map(each => each.name)))
  }

  rng.shuffle(edit departments)
  names = departments.map(each => each.name)
  apprentices =
    List.filled_by(rng.below(8), number => random_apprentice("P{number}", names, edit rng))
  entered(departments, apprentices)
}

fn random_apprentice(name: Str, departments: [Text], edit rng: random.Rng) -> Apprentice {
  var made = Apprentice { name, exam: day(rng.below(120)) }
  for each in departments {
    if rng.below(3) == 0 { made.completed[each] = u32(rng.below(4)) }
    if rng.below(2) == 0 {
      made.wishes.push(Wish { department: each, weeks: u32(rng.below(4)) })
    }
  }

  rng.shuffle(edit made.wishes)
  for _ in 0..rng.below(4) {
    first = rng.below(120) - 20
    made.school.push(Absence { from: day(first), to: day(first + rng.below(16)) })
  }

  made
}

// A few apprentices with near exams and no trade school, so that every week counts.
pub fn random_squeeze(seed: u64) -> Entries {
  var rng = random.new(seed), departments = List<Department>()
  for number in 0..3 + rng.below(3) {
    after = departments.filter(_ => rng.below(4) == 0).map(each => each.name)
    (places, weeks) = (u32(1 + rng.below(2)), u32(1 + rng.below(3)))
    departments.push(department("D{number}", places, weeks, after))
  }

  entered(
    departments,
    List.filled_by(2 + rng.below(6), number => apprentice("P{number}", 3 + rng.below(10))),
  )
}

// A workshop of up to nine departments and 24 apprentices. They come in classes that share an exam
// and their trade school, and mostly wish for the same few departments, so ties are common.
pub fn random_classes(seed: u64) -> Entries {
  var rng = random.new(seed), departments = List<Department>()
  for number in 0..1 + rng.below(9) {
    after = departments.filter(each => each.required_weeks > 0 and rng.below(6) == 0)
    (places, weeks) = (u32(1 + rng.below(4)), u32(rng.below(3)))
    departments.push(department("D{number}", places, weeks, after.map(each => each.name)))
  }

  rng.shuffle(edit departments)
  names = departments.map(each => each.name)
  var apprentices = List<Apprentice>()
  for class in 0..3 {
    typical = random_apprentice("", names, edit rng)
    for number in 0..1 + rng.below(8) {
      other = random_apprentice("P{class}-{number}", names, edit rng)
      apprentices.push(Apprentice {
        ..typical,
        name: other.name,
        completed: if rng.below(3) == 0 { other.completed } else { typical.completed },
        wishes: if rng.below(3) == 0 { other.wishes } else { typical.wishes },
      })
    }
  }

  rng.shuffle(edit apprentices)
  entered(departments, apprentices)
}

// A few apprentices with long lists of long wishes, and little else to do.
pub fn random_rivals(seed: u64) -> Entries {
  var rng = random.new(seed), departments = List<Department>()
  for number in 0..2 + rng.below(3) {
    departments.push(department("D{number}", u32(1 + rng.below(2)), u32(rng.below(2))))
  }

  apprentices = List.filled_by(2 + rng.below(6), number => {
    var wishes =
      departments.filter(_ => rng.below(5) > 0).map(each => (each.name, u32(1 + rng.below(12))))
    rng.shuffle(edit wishes)
    apprentice("P{number}", 8 + rng.below(8), school_weeks: [rng.below(16)], wishes: wishes)
  })

  entered(departments, apprentices)
}

// The same workshop, with a shortest turn of 1 to 4 weeks in each department.
pub fn with_turns(take given: Entries, seed: u64) -> Entries {
  var rng = random.new(~seed)
  for edit each in given.departments { each.shortest_turn = u32(1 + rng.below(4)) }
  given
}

// A tight workshop with shortest turns, which may exceed the required weeks. Trade school is
// frequent, so that many places are held for someone who is away.
pub fn random_turns(seed: u64) -> Entries {
  var rng = random.new(seed), departments = List<Department>()
  for number in 0..1 + rng.below(4) {
    after = departments.filter(each => each.required_weeks > 0 and rng.below(5) == 0)
    (places, weeks, shortest_turn) =
      (u32(1 + rng.below(3)), u32(rng.below(7)), u32(1 + rng.below(5)))
    departments.push(
      department("D{number}", places, weeks, after.map(each => each.name), shortest_turn)
    )
  }

  apprentices = List.filled_by(2 + rng.below(8), number => {
    completed =
      departments.filter(_ => rng.below(3) == 0).map(each => (each.name, u32(rng.below(8))))
    school_weeks = List.filled_by(rng.below(7), _ => rng.below(20))
    var wishes =
      departments.filter(_ => rng.below(3) > 0).map(each => (each.name, u32(rng.below(9))))
    rng.shuffle(edit wishes)
    apprentice("P{number}", 2 + rng.below(20), completed, school_weeks, wishes)
  })

  entered(departments, apprentices)
}

// A class that has to go through a chain of departments, each of which needs the one before. It has
// about enough time, some trade school and a few wishes.
pub fn random_chain(seed: u64) -> Entries {
  var rng = random.new(seed), departments = List<Department>()
  for number in 0..2 + rng.below(3) {
    after = departments.last_items(1).map(each => each.name)
    (places, weeks, shortest_turn) =
      (u32(1 + rng.below(2)), u32(2 + rng.below(4)), u32(1 + rng.below(3)))
    departments.push(department("D{number}", places, weeks, after, shortest_turn))
  }

  count = 2 + rng.below(5)
  exam_week = departments.sum(each => Int(each.required_weeks)) + 2 * count
  apprentices = List.filled_by(count, number => {
    school_weeks = List.filled_by(rng.below(3), _ => rng.below(exam_week))
    wishes = departments.filter(_ => rng.below(2) == 0).map(each => (each.name, u32(rng.below(5))))
    apprentice("P{number}", exam_week + rng.below(4), school_weeks: school_weeks, wishes: wishes)
  })

  entered(departments, apprentices)
}

// The same workshop, with each shortest turn raised to the department's required weeks.
pub fn with_raised_turns(take given: Entries) -> Entries {
  for edit each in given.departments {
    each.shortest_turn = max(each.shortest_turn, each.required_weeks)
  }

  given
}

// The same workshop, with most apprentices in the middle of a turn. Nothing keeps these turns to a
// department's places or prerequisites, since nothing keeps the manager's entries to them either.
pub fn with_current_turns(take given: Entries, seed: u64) -> Entries {
  var rng = random.new(seed +% 1)
  for edit each in given.apprentices {
    if rng.below(4) == 0 { continue }
    name = given.departments[rng.below(given.departments.size)].name
    weeks = u32(1 + rng.below(3))
    each.completed[name] = max(each.completed.get(name) else 0, weeks)
    each.current_turn = RequiredTurn { department: name, weeks }
  }

  given
}
