// What the entries mean, as terms for claims. They share no helper with the code that reads them.
import time { Date }
import unicode
import ./entries { Absence, Entries }
import ./workshop { Apprentice, Department, WeekRange, Workshop }

// The workshop has the departments and the apprentices that were entered, in their order.
pub spec fn is_as_entered(shop: Workshop, entered: Entries) -> Bool {
  shop.start == entered.start
    and shop.departments.size == entered.departments.size
    and shop.apprentices.size == entered.apprentices.size
    and (every number, entry in entered.departments {
      is_department_of(shop.departments[number], entry, entered)
    })
    and (every number, entry in entered.apprentices {
      is_apprentice_of(shop.apprentices[number], entry, entered)
    })
}

pub spec fn is_department_of(
  made: Department,
  entry: entries.Department,
  entered: Entries,
) -> Bool {
  made.name == entry.name
    and made.places == entry.places
    and made.prerequisites.size == entry.prerequisites.size
    and every at, name in entry.prerequisites { refers_to(name, made.prerequisites[at], entered) }
}

pub spec fn is_apprentice_of(
  made: Apprentice,
  entry: entries.Apprentice,
  entered: Entries,
) -> Bool {
  made.name == entry.name
    and made.exam == entry.exam
    and is_in_week(entry.exam, made.exam_week, entered.start)
    and made.owed.size == entered.departments.size
    and (every number, weeks in made.owed { is_owed(weeks, entry, number, entered) })
    and made.school.size == entry.school.size
    and (every at, absence in entry.school {
      are_weeks_of(made.school[at], absence, entered.start)
    })
    and made.wishes.size == entry.wishes.size
    and (every at, wish in entry.wishes {
      made.wishes[at].weeks == wish.weeks
        and refers_to(wish.department, made.wishes[at].department, entered)
    })
}

// The apprentice owes the department's required weeks, less any that they have completed there.
pub spec fn is_owed(weeks: Int, entry: entries.Apprentice, number: Size, entered: Entries) -> Bool {
  if number >= entered.departments.size { return false }
  required = entered.departments[number].required_weeks
  (every name, completed in entry.completed {
    if refers_to(name, number, entered) { weeks == max(required - completed, 0) }
  }) and (weeks == required or any name, _ in entry.completed { refers_to(name, number, entered) })
}

pub spec fn are_weeks_of(weeks: WeekRange, absence: Absence, start: Date) -> Bool {
  is_in_week(absence.from, weeks.first, start) and is_in_week(absence.to, weeks.last, start)
}

pub spec fn is_in_week(date: Date, week: Int, start: Date) -> Bool {
  7 * week <= time.epoch_day(date) - time.epoch_day(start) < 7 * week + 7
}

pub spec fn refers_to(name: Text, number: Int, entered: Entries) -> Bool {
  0 <= number < entered.departments.size
    and key_of(name) == key_of(entered.departments[number].name)
}

// To a proof, this is none only if working out the key doesn't return.
pub fn key_of(name: Str) -> Text? { unicode.name_key(name) }
