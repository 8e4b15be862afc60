// What it means for the dated plans that people read to show a Plan's weekly tables, as terms for
// claims. They share no helper with the code that writes those plans.
import time
import ../plan { Activity, IndividualPlan, Plan, Shortfall, Stretch }
import ./required_turns { is_present, total_weeks }

pub spec fn shows_plan(shown: [IndividualPlan], planned: Plan) -> Bool {
  shown.size == planned.shop.apprentices.size and every apprentice, individual in shown {
    individual.apprentice == planned.shop.apprentices[apprentice].name
      and individual.exam == planned.shop.apprentices[apprentice].exam
      and shows_weeks(individual.stretches, planned, apprentice)
      and shows_missed(individual.missed, planned, apprentice)
  }
}

// The stretches follow one another from the start until the week of the exam.
pub spec fn shows_weeks(stretches: [Stretch], planned: Plan, apprentice: Size) -> Bool {
  apprentice < planned.shop.apprentices.size
    and weeks_before(stretches, stretches.size) == planned.shop.apprentices[apprentice].exam_week
    and every at, stretch in stretches {
      shows_stretch(stretch, weeks_before(stretches, at), planned, apprentice)
    }
}

pub spec fn weeks_before(stretches: [Stretch], at: Int) -> Int {
  if 0 <= at <= stretches.size { stretches[..at].sum(stretch => stretch.weeks) } else { 0 }
}

// The stretch has the dates and the activity of its weeks, which begin with the week `first`.
pub spec fn shows_stretch(stretch: Stretch, first: Int, planned: Plan, apprentice: Size) -> Bool {
  start = time.epoch_day(planned.shop.start)
  end = first + stretch.weeks
  apprentice < planned.shop.apprentices.size
    and 0 <= first < end <= planned.shop.apprentices[apprentice].exam_week
    and time.epoch_day(stretch.from) == start + 7 * first
    and time.epoch_day(stretch.to) == start + 7 * end - 1
    and every week in first..end { shows_activity(stretch.activity, planned, apprentice, week) }
}

pub spec fn shows_activity(activity: Activity, planned: Plan, apprentice: Size, week: Int) -> Bool {
  if apprentice >= planned.shop.apprentices.size or not 0 <= week < planned.required.size {
    return false
  }

  required = planned.required[week][apprentice]
  elective = planned.elective[week][apprentice]
  is_at_work = is_present(planned.shop.apprentices[apprentice], week)
  match activity {
    :required(name) => is_named(required, name, planned) and elective is none
    :elective(name) => is_named(elective, name, planned) and required is none
    :school => required is none and elective is none and not is_at_work
    :unplaced => required is none and elective is none and is_at_work
  }
}

spec fn is_named(seat: Size?, name: Text, planned: Plan) -> Bool {
  seat is some(number)
    and number < planned.shop.departments.size
    and planned.shop.departments[number].name == name
}

// There's one shortfall for each department in which the apprentice misses weeks, and no other.
pub spec fn shows_missed(shortfalls: [Shortfall], planned: Plan, apprentice: Size) -> Bool {
  shortfalls == shortfalls_before(planned, apprentice, planned.shop.departments.size)
}

pub spec fn shortfalls_before(planned: Plan, apprentice: Size, end: Int) -> [Shortfall] {
  if apprentice >= planned.shop.apprentices.size or not 0 < end <= planned.shop.departments.size {
    return []
  }

  weeks = planned.missed[apprentice][end - 1]
  earlier = shortfalls_before(planned, apprentice, end - 1)
  if weeks == 0 { return earlier }
  earlier + [Shortfall { department: planned.shop.departments[end - 1].name, weeks }]
}

// The weeks that the individual plans list as missed.
pub spec fn missed_weeks(shown: [IndividualPlan]) -> Int {
  shown.sum(individual => individual.missed.sum(shortfall => shortfall.weeks))
}

pub proof fn shortfalls_add_up(shown: [IndividualPlan], planned: Plan) {
  require shows_plan(shown, planned)
  claim missed_weeks(shown) == total_weeks(planned.missed)
  claim (missed_weeks(shown) == 0) == every individual in shown { individual.missed.is_empty() }

  prove every apprentice, individual in shown {
    individual.missed.sum(shortfall => shortfall.weeks) == planned.missed[apprentice].sum()
      and (planned.missed[apprentice].sum() == 0) == individual.missed.is_empty()
  } by {
    row_adds_up(planned, apprentice, planned.shop.departments.size)
  }
}

proof fn row_adds_up(planned: Plan, apprentice: Size, end: Size) {
  require apprentice < planned.shop.apprentices.size, end <= planned.shop.departments.size
  claim shortfalls_before(planned, apprentice, end).sum(shortfall => shortfall.weeks)
    == planned.missed[apprentice][..end].sum()
  claim shortfalls_before(planned, apprentice, end).is_empty()
    == (planned.missed[apprentice][..end].sum() == 0)

  if end > 0 { row_adds_up(planned, apprentice, end - 1) }
}
