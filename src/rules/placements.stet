// Rules 1 to 3 and 6 of NOTES.md, as the manager would check them: by names and dates, from the
// entries to the individual plans.
part proofs/placements

import time { Date }
import ../entries { Entries }
import ../plan { IndividualPlan, Plan, Shortfall, Stretch }
import ../rota { best_rota }
import ../terms/checked_entries { is_acceptable, is_owed, is_workshop_of, refers_to }
import ../terms/dated_plans {
  missed_weeks, shortfalls_before, shows_plan, shows_stretch, shows_weeks, weeks_before,
}
import ../terms/required_turns { is_present, may_enter, still_owed, total_weeks, weeks_spent }
import ../workshop { Workshop }
import ./weekly_tables

// The same calls that the command makes. It's here for the claims about them.
pub fn plans_for(entered: Entries) -> List<IndividualPlan> {
  claim if succeeds { nobody_is_placed_while_away(result, entered) }
  claim if succeeds { nobody_is_in_two_places(result) }
  claim if succeeds { no_department_is_overfull(result, entered) }
  claim if succeeds { prerequisites_come_first(result, entered) }
  claim if succeeds { no_required_week_is_lost(result, entered) }
  claim if succeeds {
    missed_weeks(result) == total_weeks(best_rota(Workshop(entered)).owed)
  }

  planned = Plan(Workshop(entered))
  shown = planned.individual_plans()
  proof absences_are_kept_free(shown, planned, entered)
  proof stretches_follow_on(shown, planned)
  proof headcounts_fit(shown, planned, entered)
  proof prerequisites_are_shown_first(shown, planned, entered)
  proof required_weeks_add_up(shown, planned, entered)
  shown
}

// Each apprentice has a plan, and no day of a placement is a day of trade school, or comes on or
// after the day of the exam.
pub spec fn nobody_is_placed_while_away(shown: [IndividualPlan], entered: Entries) -> Bool {
  shown.size == entered.apprentices.size and every number, entry in entered.apprentices {
    shown[number].apprentice == entry.name and every stretch in shown[number].stretches {
      if stretch.activity is :required(_) | :elective(_) {
        stretch.to < entry.exam and every absence in entry.school {
          stretch.to < absence.from or absence.to < stretch.from
        }
      }
    }
  }
}

pub spec fn nobody_is_in_two_places(shown: [IndividualPlan]) -> Bool {
  every individual in shown {
    every at, stretch in individual.stretches {
      every earlier in 0..at { individual.stretches[earlier].to < stretch.from }
    }
  }
}

pub spec fn no_department_is_overfull(shown: [IndividualPlan], entered: Entries) -> Bool {
  every department in entered.departments {
    every day: Date {
      shown.count(individual => is_there(individual, department.name, day)) <= department.places
    }
  }
}

pub spec fn is_there(individual: IndividualPlan, department: Text, day: Date) -> Bool {
  any stretch in individual.stretches {
    is_placement(stretch, department) and stretch.from <= day <= stretch.to
  }
}

pub spec fn is_placement(stretch: Stretch, department: Text) -> Bool {
  stretch.activity is :required(name) | :elective(name) and name == department
}

// The stretches before a placement have all the weeks that were owed in each of its prerequisites.
pub spec fn prerequisites_come_first(shown: [IndividualPlan], entered: Entries) -> Bool {
  shown.size == entered.apprentices.size and every number, entry in entered.apprentices {
    every at in 0..shown[number].stretches.size {
      is_prepared(shown[number].stretches, at, entry, entered)
    }
  }
}

pub spec fn is_prepared(
  stretches: [Stretch],
  at: Int,
  entry: entries.Apprentice,
  entered: Entries,
) -> Bool {
  0 <= at < stretches.size and every number in 0..entered.departments.size {
    if is_placement(stretches[at], entered.departments[number].name) {
      completes_all(stretches[..at], entered.departments[number].prerequisites, entry, entered)
    }
  }
}

pub spec fn completes_all(
  done: [Stretch],
  names: [Text],
  entry: entries.Apprentice,
  entered: Entries,
) -> Bool {
  every at in 0..names.size { completes(done, names[at], entry, entered) }
}

pub spec fn completes(
  done: [Stretch],
  name: Text,
  entry: entries.Apprentice,
  entered: Entries,
) -> Bool {
  opaque
  any number, department in entered.departments {
    refers_to(name, number, entered)
      and is_owed(required_weeks(done, department.name), entry, number, entered)
  }
}

// In each department, the planned and the missed weeks add up to exactly what was owed.
pub spec fn no_required_week_is_lost(shown: [IndividualPlan], entered: Entries) -> Bool {
  shown.size == entered.apprentices.size and every at, entry in entered.apprentices {
    every number, department in entered.departments {
      is_owed(
        required_weeks(shown[at].stretches, department.name)
          + weeks_short(shown[at].missed, department.name),
        entry,
        number,
        entered,
      )
    }
  }
}

pub spec fn required_weeks(stretches: [Stretch], department: Text) -> Int {
  stretches.sum(stretch => if stretch.activity is :required(name) and name == department {
    stretch.weeks
  } else {
    0
  })
}

pub spec fn weeks_short(missed: [Shortfall], department: Text) -> Int {
  missed.sum(shortfall => if shortfall.department == department { shortfall.weeks } else { 0 })
}
