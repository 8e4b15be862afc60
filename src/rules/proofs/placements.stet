// The lemmas that lead from the weekly tables to the rules in placements.stet.
part of placements

proof fn absences_are_kept_free(shown: [IndividualPlan], planned: Plan, entered: Entries) {
  require is_acceptable(entered), is_workshop_of(planned.shop, entered), shows_plan(shown, planned)
  claim nobody_is_placed_while_away(shown, entered)

  prove every number, entry in entered.apprentices {
    every at, stretch in shown[number].stretches {
      if stretch.activity is :required(_) | :elective(_) {
        stretch.to < entry.exam and every absence in entry.school {
          stretch.to < absence.from or absence.to < stretch.from
        }
      }
    }
  } by {
    placement_is_at_work(
      stretch,
      weeks_before(shown[number].stretches, at),
      planned,
      number,
      entered,
    )
  }
}

proof fn placement_is_at_work(
  stretch: Stretch,
  first: Int,
  planned: Plan,
  number: Size,
  entered: Entries,
) {
  require is_acceptable(entered), is_workshop_of(planned.shop, entered)
  require shows_stretch(stretch, first, planned, number),
    stretch.activity is :required(_) | :elective(_)
  claim stretch.to < entered.apprentices[number].exam
  claim every absence in entered.apprentices[number].school {
    stretch.to < absence.from or absence.to < stretch.from
  }

  apprentice = planned.shop.apprentices[number]

  prove every at, absence in entered.apprentices[number].school {
    stretch.to < absence.from or absence.to < stretch.from
  } by {
    spec week = max(first, apprentice.school[at].first)
    prove if week < first + stretch.weeks { is_present(apprentice, week) }
  }
}

proof fn stretches_follow_on(shown: [IndividualPlan], planned: Plan) {
  require shows_plan(shown, planned)
  claim nobody_is_in_two_places(shown)
}

proof fn headcounts_fit(shown: [IndividualPlan], planned: Plan, entered: Entries) {
  require is_workshop_of(planned.shop, entered), shows_plan(shown, planned)
  claim no_department_is_overfull(shown, entered)

  prove every number, department in entered.departments {
    every day: Date {
      shown.count(individual => is_there(individual, department.name, day)) <= department.places
    }
  } by {
    headcount_fits(shown, planned, number, day)
  }
}

proof fn headcount_fits(shown: [IndividualPlan], planned: Plan, department: Size, day: Date) {
  require shows_plan(shown, planned), department < planned.shop.departments.size

  spec name = planned.shop.departments[department].name
  claim shown.count(individual => is_there(individual, name, day))
    <= planned.shop.departments[department].places

  week = (time.epoch_day(day) - time.epoch_day(planned.shop.start)).floor_div(7)
  prove every number, individual in shown {
    every at, stretch in individual.stretches {
      if is_placement(stretch, name) and stretch.from <= day <= stretch.to {
        0 <= week < planned.required.size
          and (planned.required[week][number] == department
            or planned.elective[week][number] == department)
      }
    }
  } by {
    time.epoch_day_is_monotonic(day, stretch.from)
    prove shows_stretch(stretch, weeks_before(individual.stretches, at), planned, number)
  }

  if 0 <= week < planned.required.size {
    weekly_tables.seats_fit_the_places(planned, week, department)
  }
}

proof fn prerequisites_are_shown_first(shown: [IndividualPlan], planned: Plan, entered: Entries) {
  require is_acceptable(entered), is_workshop_of(planned.shop, entered), shows_plan(shown, planned)
  claim prerequisites_come_first(shown, entered)

  prove every number, entry in entered.apprentices {
    every at in 0..shown[number].stretches.size {
      is_prepared(shown[number].stretches, at, entry, entered)
    }
  } by {
    stretch_is_prepared(shown[number].stretches, at, planned, number, entered)
  }
}

proof fn stretch_is_prepared(
  stretches: [Stretch],
  at: Size,
  planned: Plan,
  apprentice: Size,
  entered: Entries,
) {
  require is_acceptable(entered), is_workshop_of(planned.shop, entered)
  require shows_weeks(stretches, planned, apprentice), at < stretches.size
  claim is_prepared(stretches, at, entered.apprentices[apprentice], entered)

  prove every later in 0..entered.departments.size {
    if is_placement(stretches[at], entered.departments[later].name) {
      completes_all(
        stretches[..at],
        entered.departments[later].prerequisites,
        entered.apprentices[apprentice],
        entered,
      )
    }
  } by {
    placement_is_prepared(stretches, at, planned, apprentice, later, entered)
  }
}

proof fn placement_is_prepared(
  stretches: [Stretch],
  at: Size,
  planned: Plan,
  apprentice: Size,
  later: Size,
  entered: Entries,
) {
  require is_workshop_of(planned.shop, entered), shows_weeks(stretches, planned, apprentice)
  require at < stretches.size,
    later < entered.departments.size,
    is_placement(stretches[at], entered.departments[later].name)
  claim completes_all(
    stretches[..at],
    entered.departments[later].prerequisites,
    entered.apprentices[apprentice],
    entered,
  )

  prove every position, name in entered.departments[later].prerequisites {
    completes(stretches[..at], name, entered.apprentices[apprentice], entered)
  } by {
    spec earlier = planned.shop.departments[later].prerequisites[position]
    prerequisite_is_completed(stretches, at, planned, apprentice, later, earlier)
    owed_weeks_complete(stretches[..at], name, planned.shop, apprentice, earlier, entered)
  }
}

proof fn owed_weeks_complete(
  done: [Stretch],
  name: Text,
  shop: Workshop,
  apprentice: Size,
  number: Size,
  entered: Entries,
) {
  require is_workshop_of(shop, entered),
    apprentice < shop.apprentices.size,
    refers_to(name, number, entered)
  require required_weeks(done, shop.departments[number].name)
    == shop.apprentices[apprentice].owed[number]
  claim completes(done, name, entered.apprentices[apprentice], entered)
}

proof fn prerequisite_is_completed(
  stretches: [Stretch],
  at: Size,
  planned: Plan,
  apprentice: Size,
  later: Size,
  earlier: Size,
) {
  require shows_weeks(stretches, planned, apprentice), at < stretches.size
  require later < planned.shop.departments.size,
    planned.shop.departments[later].prerequisites.has(earlier)
  require is_placement(stretches[at], planned.shop.departments[later].name)
  claim required_weeks(stretches[..at], planned.shop.departments[earlier].name)
    == planned.shop.apprentices[apprentice].owed[earlier]

  first = weeks_before(stretches, at)
  prove shows_stretch(stretches[at], first, planned, apprentice)
  prove may_enter(planned.shop, planned.required[..first], apprentice, later)
  stretches_add_up(stretches, at, planned, apprentice, earlier)
  prove planned.missed[apprentice][earlier]
    == still_owed(planned.shop, planned.required, apprentice, earlier)
}

proof fn required_weeks_add_up(shown: [IndividualPlan], planned: Plan, entered: Entries) {
  require is_workshop_of(planned.shop, entered), shows_plan(shown, planned)
  claim no_required_week_is_lost(shown, entered)

  prove every apprentice, individual in shown {
    every number, department in planned.shop.departments {
      required_weeks(individual.stretches, department.name)
          + weeks_short(individual.missed, department.name)
        == planned.shop.apprentices[apprentice].owed[number]
    }
  } by {
    spec exam_week = planned.shop.apprentices[apprentice].exam_week
    stretches_add_up(individual.stretches, individual.stretches.size, planned, apprentice, number)
    shortfalls_by_name(planned, apprentice, planned.shop.departments.size, number)
    prove every week in exam_week..planned.required.size {
      planned.required[week][apprentice] is none
    }
  }
}

proof fn stretches_add_up(
  stretches: [Stretch],
  end: Size,
  planned: Plan,
  apprentice: Size,
  department: Size,
) {
  require shows_weeks(stretches, planned, apprentice),
    end <= stretches.size,
    department < planned.shop.departments.size
  claim 0 <= weeks_before(stretches, end) <= planned.required.size
    and required_weeks(stretches[..end], planned.shop.departments[department].name)
      == weeks_spent(planned.required[..weeks_before(stretches, end)], apprentice, department)

  if end > 0 {
    stretches_add_up(stretches, end - 1, planned, apprentice, department)
    stretch = stretches[end - 1]
    first = weeks_before(stretches, end - 1)
    prove shows_stretch(stretch, first, planned, apprentice)
    is_counted =
      stretch.activity is :required(name) and name == planned.shop.departments[department].name
    prove every week in first..first + stretch.weeks {
      (apprentice < planned.required[week].size
          and planned.required[week][apprentice] == department)
        == is_counted
    }
  }
}

proof fn shortfalls_by_name(planned: Plan, apprentice: Size, end: Size, department: Size) {
  require apprentice < planned.shop.apprentices.size
  require end <= planned.shop.departments.size, department < planned.shop.departments.size
  claim weeks_short(
    shortfalls_before(planned, apprentice, end),
    planned.shop.departments[department].name,
  ) == if department < end { planned.missed[apprentice][department] } else { 0 }

  if end > 0 { shortfalls_by_name(planned, apprentice, end - 1, department) }
}
