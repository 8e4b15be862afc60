// What the entries mean, as terms for claims. They share no helper with the code that reads them.
import time { Date }
import unicode
import ../entries { Absence, Entries }
import ../workshop { Apprentice, Department, RequiredTurn, WeekRange, Workshop }

// The workshop has the departments and the apprentices that were entered, in their order.
pub spec fn is_workshop_of(shop: Workshop, entered: Entries) -> Bool {
  shop.start == entered.start
    and shop.departments.size == entered.departments.size
    and shop.apprentices.size == entered.apprentices.size
    and (every number, entry in entered.departments {
      is_department_of(shop.departments[number], entry, entered)
    })
    and (every number, entry in entered.apprentices {
      is_apprentice_of(shop.apprentices[number], entry, entered)
    })
}

pub spec fn is_department_of(
  made: Department,
  entry: entries.Department,
  entered: Entries,
) -> Bool {
  made.name == entry.name
    and made.places == entry.places
    and made.shortest_turn == entry.shortest_turn
    and made.prerequisites.size == entry.prerequisites.size
    and every at, name in entry.prerequisites { refers_to(name, made.prerequisites[at], entered) }
}

pub spec fn is_apprentice_of(
  made: Apprentice,
  entry: entries.Apprentice,
  entered: Entries,
) -> Bool {
  made.name == entry.name
    and made.exam == entry.exam
    and is_in_week(entry.exam, made.exam_week, entered.start)
    and made.owed.size == entered.departments.size
    and (every number, weeks in made.owed { is_owed(weeks, entry, number, entered) })
    and made.school.size == entry.school.size
    and (every at, absence in entry.school {
      are_weeks_of(made.school[at], absence, entered.start)
    })
    and made.wishes.size == entry.wishes.size
    and (every at, wish in entry.wishes {
      made.wishes[at].weeks == wish.weeks
        and refers_to(wish.department, made.wishes[at].department, entered)
    })
    and is_turn_of(made.current_turn, entry, entered)
}

pub spec fn is_turn_of(made: RequiredTurn?, entry: entries.Apprentice, entered: Entries) -> Bool {
  turn = entry.current_turn else return made is none
  made is some(it) and it.weeks == turn.weeks and refers_to(turn.department, it.department, entered)
}

// The apprentice owes the department's required weeks, less any that they have completed there.
pub spec fn is_owed(weeks: Int, entry: entries.Apprentice, number: Size, entered: Entries) -> Bool {
  if number >= entered.departments.size { return false }
  required = entered.departments[number].required_weeks
  (every name, completed in entry.completed {
    if refers_to(name, number, entered) { weeks == max(required - completed, 0) }
  }) and (weeks == required or any name, _ in entry.completed { refers_to(name, number, entered) })
}

pub spec fn are_weeks_of(weeks: WeekRange, absence: Absence, start: Date) -> Bool {
  is_in_week(absence.from, weeks.first, start) and is_in_week(absence.to, weeks.last, start)
}

pub spec fn is_in_week(date: Date, week: Int, start: Date) -> Bool {
  7 * week <= time.epoch_day(date) - time.epoch_day(start) < 7 * week + 7
}

pub spec fn refers_to(name: Text, number: Int, entered: Entries) -> Bool {
  0 <= number < entered.departments.size
    and key_of(name) == key_of(entered.departments[number].name)
}

// The entries have none of the mistakes in NOTES.md, leaving aside a circle of prerequisites.
pub spec fn is_acceptable(entered: Entries) -> Bool {
  time.weekday_of(entered.start) == 1
    and are_good_names(entered.departments.map(department => department.name))
    and are_good_names(entered.apprentices.map(apprentice => apprentice.name))
    and (every entry in entered.departments { is_acceptable_department(entry, entered) })
    and (every entry in entered.apprentices { is_acceptable_apprentice(entry, entered) })
}

pub spec fn is_acceptable_department(entry: entries.Department, entered: Entries) -> Bool {
  not reads_as_activity(entry.name)
    and entry.shortest_turn != 0
    and are_departments(entry.prerequisites, entered)
    and every name in entry.prerequisites {
      every number, earlier in entered.departments {
        if refers_to(name, number, entered) { earlier.required_weeks > 0 }
      }
    }
}

// A plan prints these words for weeks that aren't required turns.
pub spec fn reads_as_activity(name: Text) -> Bool {
  key_of(name) is some(key)
    and (key == "trade school" or key == "no placement" or key.ends_with("(elective)"))
}

pub spec fn is_acceptable_apprentice(entry: entries.Apprentice, entered: Entries) -> Bool {
  entered.start <= entry.exam
    and time.epoch_day(entry.exam) - time.epoch_day(entered.start) < 520 * 7
    and are_departments(entry.completed.entry_list().map(each => each.key), entered)
    and are_departments(entry.wishes.map(wish => wish.department), entered)
    and is_acceptable_turn(entry, entered)
    and every absence in entry.school { absence.from <= absence.to }
}

// A current turn is in a known department, and has from 1 to all of the weeks completed there.
pub spec fn is_acceptable_turn(entry: entries.Apprentice, entered: Entries) -> Bool {
  turn = entry.current_turn else return true
  (any number in 0..entered.departments.size { refers_to(turn.department, number, entered) })
    and any name, completed in entry.completed {
      key_of(name) == key_of(turn.department) and 0 < turn.weeks <= completed
    }
}

// No name is blank or repeated.
pub spec fn are_good_names(names: [Text]) -> Bool {
  are_distinct(names) and every name in names { key_of(name) != "" }
}

// Each name is a department's, and none is listed twice.
pub spec fn are_departments(names: [Text], entered: Entries) -> Bool {
  are_distinct(names) and every name in names {
    any number in 0..entered.departments.size { refers_to(name, number, entered) }
  }
}

pub spec fn are_distinct(names: [Text]) -> Bool {
  every later, name in names {
    every earlier in 0..later { key_of(names[earlier]) != key_of(name) }
  }
}

// To a proof, this is none only if working out the key doesn't return.
pub fn key_of(name: Str) -> Text? { unicode.name_key(name) }

pub proof fn names_one_department(name: Text, one: Int, other: Int, entered: Entries) {
  require is_acceptable(entered), refers_to(name, one, entered), refers_to(name, other, entered)
  claim one == other
}
