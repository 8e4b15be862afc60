// A whole workshop's plan, and each apprentice's part of it.
import time { Date }
import ./electives
import ./method { Holds }
import ./places { Seating }
import ./rota
import ./terms/dated_plans {
  missed_weeks, shortfalls_add_up, shows_activity, shows_missed, shows_plan, shows_stretch,
  shows_weeks, weeks_before,
}
import ./terms/elective_turns {
  is_best_sharing, is_fair_elective_week, is_shared_in_turn, keeps_turns_whole,
}
import ./terms/required_turns { is_fair_week, total_weeks }
import ./workshop { Workshop }

pub type Plan {
  pub readonly shop: Workshop,
  pub readonly holds: Holds,  // The kind that the required turns go by.
  // Each of these has a Seating for every week up to the last exam.
  pub readonly required: List<Seating>,
  pub readonly elective: List<Seating>,
  // For each apprentice, the required weeks in each department that didn't get a place.
  pub readonly missed: List<List<u32>>,
}
  claim @elective.size == @required.size
    and every apprentice in @shop.apprentices { apprentice.exam_week <= @required.size }
  claim every week, seating in @required { is_fair_week(@shop, @holds, @required[..week], seating) }
  claim every week, seating in @elective {
    is_fair_elective_week(@shop, @holds, @required, @elective[..week], seating)
  }
  claim every week, seating in @elective {
    is_shared_in_turn(@shop, @holds, @required, @elective[..week], seating)
  }
  claim every week, seating in @elective {
    is_best_sharing(@shop, @holds, @required, @elective[..week], seating)
  }
  claim every week, seating in @elective {
    keeps_turns_whole(@shop, @holds, @required, @elective[..week], seating)
  }
  claim rota.is_tally(@shop, @required, @missed)

pub fn Plan.new(shop: Workshop) -> Plan {
  claim identical(result.shop, shop) and result.holds == rota.best_rota(shop).method.holds
  claim result.missed == rota.best_rota(shop).owed

  required = rota.full_rota(shop)
  Plan {
    elective: electives.share(required),
    shop: required.shop,
    holds: required.method.holds,
    required: required.weeks,
    missed: required.owed,
  }
}

// What an apprentice does in a week. A case that holds a name is a place in that department.
pub type Activity = required(Text) | elective(Text) | school | unplaced

// Consecutive weeks of one activity, from a Monday to a Sunday.
pub data Stretch { activity: Activity, from: Date, to: Date, weeks: Size }
pub data Shortfall { department: Text, weeks: Size }

pub data IndividualPlan {
  apprentice: Text,
  exam: Date,
  stretches: List<Stretch>,  // These cover every week from the start until the week of the exam.
  missed: List<Shortfall>,
}

// The apprentices are in the order that they were entered.
pub fn Plan.individual_plans(self) -> List<IndividualPlan> {
  claim shows_plan(result, self)
  claim missed_weeks(result) == total_weeks(@missed)
      and (missed_weeks(result) == 0)
        == every individual in result { individual.missed.is_empty() } by {
    shortfalls_add_up(result, self)
  }

  List.filled_by(@shop.apprentices.size, number => IndividualPlan {
    apprentice: @shop.apprentices[number].name,
    exam: @shop.apprentices[number].exam,
    stretches: @stretches(number),
    missed: @shortfalls(number),
  })
}

fn Plan.stretches(self, apprentice: Size) -> List<Stretch> {
  require apprentice < @shop.apprentices.size
  claim shows_weeks(result, self, apprentice)

  exam_week = @shop.apprentices[apprentice].exam_week
  var stretches = List<Stretch>(), week: Size = 0
  while week < exam_week {
    invariant week == weeks_before(stretches, stretches.size) and week <= exam_week

    stretch = @stretch_from(apprentice, week)
    week += stretch.weeks
    stretches.push(stretch)
  }

  stretches
}

// The stretch that begins in the week `first`, and goes on for as long as its activity does.
fn Plan.stretch_from(self, apprentice: Size, first: Size) -> Stretch {
  require apprentice < @shop.apprentices.size, first < @shop.apprentices[apprentice].exam_week
  claim shows_stretch(result, first, self, apprentice)

  activity = @activity(apprentice, first)
  var end = first + 1
  while end < @shop.apprentices[apprentice].exam_week and @activity(apprentice, end) == activity {
    end += 1
  }

  Stretch {
    activity,
    from: @date_after(7 * first),
    to: @date_after(7 * end - 1),
    weeks: end - first,
  }
}

fn Plan.activity(self, apprentice: Size, week: Size) -> Activity {
  require apprentice < @shop.apprentices.size, week < @shop.apprentices[apprentice].exam_week
  claim shows_activity(result, self, apprentice, week)

  if @required[week][apprentice] is some(number) {
    return :required(@shop.departments[number].name)
  }

  if @elective[week][apprentice] is some(number) {
    return :elective(@shop.departments[number].name)
  }

  if @shop.apprentices[apprentice].is_at_school(week) { :school } else { :unplaced }
}

fn Plan.date_after(self, days: Int) -> Date {
  claim time.epoch_day(result) == time.epoch_day(@shop.start) + days

  @shop.start.plus_days(days) else panic("a planned day is before an exam, so it's a valid date")
}

fn Plan.shortfalls(self, apprentice: Size) -> List<Shortfall> {
  require apprentice < @shop.apprentices.size
  claim shows_missed(result, self, apprentice)

  var shortfalls = List<Shortfall>()
  for number, weeks in @missed[apprentice] {
    if weeks > 0 {
      shortfalls.push(Shortfall { department: @shop.departments[number].name, weeks })
    }
  }

  shortfalls
}
