// The harms that no plan may do, as the manager would check for them: by names and dates, from the
// entries to the individual plans. The rules here don't mention week numbers or the weekly tables.
import time { Date }
import ./dated { missed_weeks, shows_plan, shows_stretch, shows_activity, weeks_before }
import ./entries { Entries }
import ./meaning { is_acceptable, is_as_entered, is_owed, refers_to }
import ./plan { IndividualPlan, Plan, Stretch }
import ./promises { occupied, total_weeks, weeks_spent }
import ./rota { best_rota }
import ./workshop { Workshop }

// The same calls that the command makes. It's here for the claims about them.
pub fn plans_for(entered: Entries) -> List<IndividualPlan> {
  claim if succeeds { nobody_is_placed_while_away(result, entered) }
  claim if succeeds { nobody_is_in_two_places(result) }
  claim if succeeds { no_department_is_overfull(result, entered) }
  claim if succeeds {
    missed_weeks(result) == total_weeks(best_rota(Workshop(entered)).owed)
  }

  planned = Plan(Workshop(entered))
  shown = planned.individual_plans()
  proof absences_are_kept_free(shown, planned, entered)
  proof stretches_follow_on(shown, planned)
  proof headcounts_fit(shown, planned, entered)
  shown
}

// Each apprentice has a plan, and no day of a placement is a day of trade school, or comes on or
// after the day of the exam.
pub spec fn nobody_is_placed_while_away(shown: [IndividualPlan], entered: Entries) -> Bool {
  shown.size == entered.apprentices.size and every number, entry in entered.apprentices {
    shown[number].apprentice == entry.name and every stretch in shown[number].stretches {
      if stretch.activity is :required(_) | :elective(_) {
        stretch.to < entry.exam and every absence in entry.school {
          stretch.to < absence.from or absence.to < stretch.from
        }
      }
    }
  }
}

pub spec fn nobody_is_in_two_places(shown: [IndividualPlan]) -> Bool {
  every individual in shown {
    every at, stretch in individual.stretches {
      every earlier in 0..at { individual.stretches[earlier].to < stretch.from }
    }
  }
}

pub spec fn no_department_is_overfull(shown: [IndividualPlan], entered: Entries) -> Bool {
  every department in entered.departments {
    every day: Date {
      shown.count(individual => is_there(individual, department.name, day)) <= department.places
    }
  }
}

pub spec fn is_there(individual: IndividualPlan, department: Text, day: Date) -> Bool {
  any stretch in individual.stretches {
    is_placement(stretch, department) and stretch.from <= day <= stretch.to
  }
}

pub spec fn is_placement(stretch: Stretch, department: Text) -> Bool {
  stretch.activity is :required(name) | :elective(name) and name == department
}

// The rest of this file proves those rules.

proof fn absences_are_kept_free(shown: [IndividualPlan], planned: Plan, entered: Entries) {
  require is_acceptable(entered), is_as_entered(planned.shop, entered), shows_plan(shown, planned)
  claim nobody_is_placed_while_away(shown, entered)

  prove every number, entry in entered.apprentices {
    every at, stretch in shown[number].stretches {
      if stretch.activity is :required(_) | :elective(_) {
        stretch.to < entry.exam and every absence in entry.school {
          stretch.to < absence.from or absence.to < stretch.from
        }
      }
    }
  } by {
    placement_is_at_work(
      stretch,
      weeks_before(shown[number].stretches, at),
      planned,
      number,
      entered,
    )
  }
}

proof fn placement_is_at_work(
  stretch: Stretch,
  first: Int,
  planned: Plan,
  number: Size,
  entered: Entries,
) {
  require is_acceptable(entered), is_as_entered(planned.shop, entered)
  require shows_stretch(stretch, first, planned, number),
    stretch.activity is :required(_) | :elective(_)
  claim stretch.to < entered.apprentices[number].exam
  claim every absence in entered.apprentices[number].school {
    stretch.to < absence.from or absence.to < stretch.from
  }

  apprentice = planned.shop.apprentices[number]
  prove meaning.is_apprentice_of(apprentice, entered.apprentices[number], entered)
  prove every week in first..first + stretch.weeks { promises.is_present(apprentice, week) } by {
    prove shows_activity(stretch.activity, planned, number, week)
  }

  time.epoch_day_is_monotonic(stretch.to, entered.apprentices[number].exam)
  prove every at, absence in entered.apprentices[number].school {
    stretch.to < absence.from or absence.to < stretch.from
  } by {
    time.epoch_day_is_monotonic(stretch.to, absence.from)
    time.epoch_day_is_monotonic(absence.to, stretch.from)
    time.epoch_day_is_monotonic(absence.to, absence.from)
    prove absence.from <= absence.to
    prove meaning.are_weeks_of(apprentice.school[at], absence, entered.start)
    spec week = max(first, apprentice.school[at].first)
    prove if week < first + stretch.weeks { promises.is_present(apprentice, week) }
  }
}

proof fn stretches_follow_on(shown: [IndividualPlan], planned: Plan) {
  require shows_plan(shown, planned)
  claim nobody_is_in_two_places(shown)

  prove every individual in shown {
    every at, stretch in individual.stretches {
      every earlier in 0..at { individual.stretches[earlier].to < stretch.from }
    }
  } by {
    prove weeks_before(individual.stretches, earlier) + individual.stretches[earlier].weeks
      <= weeks_before(individual.stretches, at)
    time.epoch_day_is_monotonic(individual.stretches[earlier].to, stretch.from)
  }
}

proof fn headcounts_fit(shown: [IndividualPlan], planned: Plan, entered: Entries) {
  require is_as_entered(planned.shop, entered), shows_plan(shown, planned)
  claim no_department_is_overfull(shown, entered)

  prove every number, department in entered.departments {
    every day: Date {
      shown.count(individual => is_there(individual, department.name, day)) <= department.places
    }
  } by {
    headcount_fits(shown, planned, number, day)
  }
}

proof fn headcount_fits(shown: [IndividualPlan], planned: Plan, department: Size, day: Date) {
  require shows_plan(shown, planned), department < planned.shop.departments.size

  spec name = planned.shop.departments[department].name
  claim shown.count(individual => is_there(individual, name, day))
    <= planned.shop.departments[department].places

  week = (time.epoch_day(day) - time.epoch_day(planned.shop.start)).floor_div(7)
  prove every number, individual in shown {
    every at, stretch in individual.stretches {
      if is_placement(stretch, name) and stretch.from <= day <= stretch.to {
        0 <= week < planned.required.size
          and (planned.required[week][number] == department
            or planned.elective[week][number] == department)
      }
    }
  } by {
    time.epoch_day_is_monotonic(day, stretch.from)
    time.epoch_day_is_monotonic(stretch.to, day)
    prove shows_stretch(stretch, weeks_before(individual.stretches, at), planned, number)
    prove shows_activity(stretch.activity, planned, number, week)
  }

  if 0 <= week < planned.required.size {
    plan.no_department_is_overfull(planned, week, department)
    count_within_two(shown, planned.required[week], planned.elective[week], name, day, department)
  }
}

proof fn count_within_two(
  shown: [IndividualPlan],
  required: [Size?],
  elective: [Size?],
  name: Text,
  day: Date,
  department: Size,
) {
  require shown.size == required.size == elective.size
  require every number, individual in shown {
    if is_there(individual, name, day) {
      required[number] == department or elective[number] == department
    }
  }

  claim shown.count(individual => is_there(individual, name, day))
    <= occupied(required, department) + occupied(elective, department)

  last = shown.size - 1
  if last >= 0 {
    count_within_two(shown[..last], required[..last], elective[..last], name, day, department)
  }
}
