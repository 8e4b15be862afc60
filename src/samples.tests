// Short ways to write entries in tests.
import time { Date }
import ./entries { Absence, Apprentice, Department, Entries, Wish }

pub const start = Date { year: 2027, month: 1, day: 4 }

// The date that's this many days after the start.
pub fn day(offset: Int) -> Date {
  start.plus_days(offset) else panic("a test's date is in range")
}

pub fn entered(take departments: List<Department>, take apprentices: List<Apprentice>) -> Entries {
  Entries { start, departments, apprentices }
}

pub fn department(name: Str, places: u32, weeks: u32, after: [Text] = []) -> Department {
  Department { name, places, required_weeks: weeks, prerequisites: after }
}

// The exam is on a Wednesday, and trade school is from Monday to Friday.
pub fn apprentice(
  name: Str,
  exam_week: Int,
  completed: [(Text, u32)] = [],
  school_weeks: [Int] = [],
  wishes: [(Text, u32)] = [],
) -> Apprentice {
  Apprentice {
    name,
    exam: day(7 * exam_week + 2),
    completed: Map.of_pairs(completed),
    school: school_weeks.map(week => Absence { from: day(7 * week), to: day(7 * week + 4) }),
    wishes: wishes.map(((wished, weeks)) => Wish { department: wished, weeks }),
  }
}

// The first letter of a department's name, or a dot for none.
pub fn initial(given: Entries, seat: Size?) -> Text {
  if seat is some(number) { given.departments[number].name.first_bytes(1) } else { "." }
}
