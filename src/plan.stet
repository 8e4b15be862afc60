// A whole workshop's plan, and each apprentice's part of it.
import time { Date }
import ./electives
import ./method { Holds }
import ./places { Seating }
import ./rota
import ./terms/dated_plans {
  missed_weeks, shortfalls_add_up, shows_activity, shows_missed, shows_plan, shows_stretch,
  shows_weeks, weeks_before,
}
import ./terms/elective_turns {
  booked_until, could_begin, elective_end, falls_behind, is_best_sharing, is_crowded_out,
  is_fair_elective_week, is_passed_over, is_shared_in_turn, keeps_turns_whole, last_week_in,
  needs_kept_place, new_turns_over, unbooked_places,
}
import ./terms/required_turns {
  could_use, holders_at_school, is_fair_week, is_outranked, occupied, still_owed, total_weeks,
  weeks_spent,
}
import ./workshop { Workshop }

pub type Plan {
  pub readonly shop: Workshop,
  pub readonly holds: Holds,  // The kind that the required turns go by.
  // Each of these has a Seating for every week up to the last exam.
  pub readonly required: List<Seating>,
  pub readonly elective: List<Seating>,
  // For each apprentice, the required weeks in each department that didn't get a place.
  pub readonly missed: List<List<u32>>,
}
  claim @elective.size == @required.size
    and every apprentice in @shop.apprentices { apprentice.exam_week <= @required.size }
  claim every week, seating in @required { is_fair_week(@shop, @holds, @required[..week], seating) }
  claim every week, seating in @elective {
    is_fair_elective_week(@shop, @holds, @required, @elective[..week], seating)
  }
  claim every week, seating in @elective {
    is_shared_in_turn(@shop, @holds, @required, @elective[..week], seating)
  }
  claim every week, seating in @elective {
    is_best_sharing(@shop, @holds, @required, @elective[..week], seating)
  }
  claim every week, seating in @elective {
    keeps_turns_whole(@shop, @holds, @required, @elective[..week], seating)
  }
  claim rota.is_tally(@shop, @required, @missed)

pub fn Plan.new(shop: Workshop) -> Plan {
  claim identical(result.shop, shop) and result.holds == rota.best_rota(shop).method.holds
  claim result.missed == rota.best_rota(shop).owed

  required = rota.full_rota(shop)
  Plan {
    elective: electives.share(required),
    shop: required.shop,
    holds: required.method.holds,
    required: required.weeks,
    missed: required.owed,
  }
}

// What an apprentice does in a week. A case that holds a name is a place in that department.
pub type Activity = required(Text) | elective(Text) | school | unplaced

// Consecutive weeks of one activity, from a Monday to a Sunday.
pub data Stretch { activity: Activity, from: Date, to: Date, weeks: Size }
pub data Shortfall { department: Text, weeks: Size }

pub data IndividualPlan {
  apprentice: Text,
  exam: Date,
  stretches: List<Stretch>,  // These cover every week from the start until the week of the exam.
  missed: List<Shortfall>,
}

// The apprentices are in the order that they were entered.
pub fn Plan.individual_plans(self) -> List<IndividualPlan> {
  claim shows_plan(result, self)
  claim missed_weeks(result) == total_weeks(@missed)
      and (missed_weeks(result) == 0)
        == every individual in result { individual.missed.is_empty() } by {
    shortfalls_add_up(result, self)
  }

  List.filled_by(@shop.apprentices.size, number => IndividualPlan {
    apprentice: @shop.apprentices[number].name,
    exam: @shop.apprentices[number].exam,
    stretches: @stretches(number),
    missed: @shortfalls(number),
  })
}

fn Plan.stretches(self, apprentice: Size) -> List<Stretch> {
  require apprentice < @shop.apprentices.size
  claim shows_weeks(result, self, apprentice)

  exam_week = @shop.apprentices[apprentice].exam_week
  var stretches = List<Stretch>(), week: Size = 0
  while week < exam_week {
    invariant week == weeks_before(stretches, stretches.size) and week <= exam_week

    stretch = @stretch_from(apprentice, week)
    week += stretch.weeks
    stretches.push(stretch)
  }

  stretches
}

// The stretch that begins in the week `first`, and goes on for as long as its activity does.
fn Plan.stretch_from(self, apprentice: Size, first: Size) -> Stretch {
  require apprentice < @shop.apprentices.size, first < @shop.apprentices[apprentice].exam_week
  claim shows_stretch(result, first, self, apprentice)

  activity = @activity(apprentice, first)
  var end = first + 1
  while end < @shop.apprentices[apprentice].exam_week and @activity(apprentice, end) == activity {
    end += 1
  }

  Stretch {
    activity,
    from: @date_after(7 * first),
    to: @date_after(7 * end - 1),
    weeks: end - first,
  }
}

fn Plan.activity(self, apprentice: Size, week: Size) -> Activity {
  require apprentice < @shop.apprentices.size, week < @shop.apprentices[apprentice].exam_week
  claim shows_activity(result, self, apprentice, week)

  if @required[week][apprentice] is some(number) {
    return :required(@shop.departments[number].name)
  }

  if @elective[week][apprentice] is some(number) {
    return :elective(@shop.departments[number].name)
  }

  if @shop.apprentices[apprentice].is_at_school(week) { :school } else { :unplaced }
}

fn Plan.date_after(self, days: Int) -> Date {
  claim time.epoch_day(result) == time.epoch_day(@shop.start) + days

  @shop.start.plus_days(days) else panic("a planned day is before an exam, so it's a valid date")
}

fn Plan.shortfalls(self, apprentice: Size) -> List<Shortfall> {
  require apprentice < @shop.apprentices.size
  claim shows_missed(result, self, apprentice)

  var shortfalls = List<Shortfall>()
  for number, weeks in @missed[apprentice] {
    if weeks > 0 {
      shortfalls.push(Shortfall { department: @shop.departments[number].name, weeks })
    }
  }

  shortfalls
}

// The harms that no plan may do, stated apart from how places are given out.

spec fn Plan.is_in(self, apprentice: Size, week: Size, department: Size) -> Bool {
  week < @required.size
    and apprentice < @shop.apprentices.size
    and (@required[week][apprentice] == department or @elective[week][apprentice] == department)
}

spec fn Plan.empty_places(self, week: Size, department: Size) -> Int {
  if week >= @required.size or department >= @shop.departments.size { return 0 }
  @shop.departments[department].places
    - occupied(@required[week], department)
    - occupied(@elective[week], department)
}

// The apprentice falls behind, and could cover a required week in the department, but isn't in it.
spec fn Plan.is_left_out(self, apprentice: Size, week: Size, department: Size) -> Bool {
  week < @required.size
    and falls_behind(@shop, @required, apprentice)
    and could_use(@shop, @required[..week], apprentice, department)
    and not @is_in(apprentice, week, department)
}

pub proof fn no_department_is_overfull(plan: Plan, week: Size, department: Size) {
  require week < plan.required.size, department < plan.shop.departments.size
  claim occupied(plan.required[week], department) + occupied(plan.elective[week], department)
    <= plan.shop.departments[department].places
}

pub proof fn nobody_is_placed_twice(plan: Plan, apprentice: Size, week: Size) {
  require week < plan.required.size, apprentice < plan.shop.apprentices.size
  claim plan.required[week][apprentice] is none or plan.elective[week][apprentice] is none
}

pub proof fn nobody_is_placed_while_away(
  plan: Plan,
  apprentice: Size,
  week: Size,
  department: Size,
) {
  require plan.is_in(apprentice, week, department)
  claim week < plan.shop.apprentices[apprentice].exam_week
  claim every block in plan.shop.apprentices[apprentice].school {
    not block.first <= week <= block.last
  }
}

pub proof fn prerequisites_come_first(plan: Plan, apprentice: Size, week: Size, department: Size) {
  require plan.is_in(apprentice, week, department)
  claim every earlier in plan.shop.departments[department].prerequisites {
    weeks_spent(plan.required[..week], apprentice, earlier)
      >= plan.shop.apprentices[apprentice].owed[earlier]
  }
}

// Anyone who could have used an elective's place is covering a requirement that week. The
// department also has an empty place for each of them who is elsewhere and falls behind, and for
// each of its holders who is at school.
pub proof fn no_elective_takes_a_needed_place(
  plan: Plan,
  week: Size,
  department: Size,
  other: Size,
) {
  require week < plan.elective.size, plan.elective[week].has(department)
  require could_use(plan.shop, plan.required[..week], other, department)
  claim plan.required[week][other] is not none
  claim plan.empty_places(week, department)
    >= holders_at_school(plan.shop, plan.holds, plan.required[..week], department)
      + range_list(0, plan.shop.apprentices.size)
        .count(each => plan.is_left_out(each, week, department))

  places_are_kept_for_those_left_out(plan, week, department)
  if plan.required[week][other] is none {
    the_outranked_leave_no_place(
      plan.shop,
      plan.holds,
      plan.required[..week],
      plan.required[week],
      other,
      department,
    )
  }
}

// Whatever else is closed, an empty place is kept for anyone who could have used an elective's
// place, and goes on to miss a week in that very department.
pub proof fn a_place_is_kept_where_a_week_is_missed(
  plan: Plan,
  week: Size,
  department: Size,
  other: Size,
) {
  require week < plan.elective.size, plan.elective[week].has(department)
  require could_use(plan.shop, plan.required[..week], other, department)
  require still_owed(plan.shop, plan.required, other, department) > 0
  claim plan.required[week][other] == department
    or plan.empty_places(week, department)
      > holders_at_school(plan.shop, plan.holds, plan.required[..week], department)

  prove every earlier in plan.shop.departments[department].prerequisites {
    still_owed(plan.shop, plan.required, other, earlier) <= 0
  }

  if plan.required[week][other] != department {
    prove needs_kept_place(plan.shop, plan.required, week, other, department)
    count_range(
      range_list(0, plan.shop.apprentices.size),
      each => needs_kept_place(plan.shop, plan.required, week, each, department),
    )
    prove range_list(0, plan.shop.apprentices.size)[other] == other
  }
}

proof fn the_outranked_leave_no_place(
  shop: Workshop,
  holds: Holds,
  past: [Seating],
  seating: Seating,
  waiting: Size,
  department: Size,
) {
  require is_fair_week(shop, holds, past, seating),
    could_use(shop, past, waiting, department),
    seating[waiting] is none
  claim occupied(seating, department) + holders_at_school(shop, holds, past, department)
    >= shop.departments[department].places

  prove is_outranked(shop, holds, past, seating, waiting, department)
}

// If a free apprentice goes without a department where they could begin a turn, then in some week
// of that turn each of its places is in a required turn, held for someone at school, booked for an
// elective turn, or kept for a different apprentice who is left out.
pub proof fn no_wish_waits_beside_a_spare_place(
  plan: Plan,
  week: Size,
  department: Size,
  waiting: Size,
) {
  require week < plan.elective.size
  require could_begin(plan.shop, plan.required, plan.elective[..week], waiting, department)
  require plan.elective[week][waiting] is none
  claim any full in week..elective_turns.elective_end(
    plan.shop,
    plan.elective[..week],
    waiting,
    department,
  ) {
    plan.is_spoken_for(full, department, week, waiting)
  }

  spec past = plan.elective[..week]
  prove is_crowded_out(
    plan.shop,
    plan.holds,
    plan.required,
    past,
    plan.elective[week],
    waiting,
    department,
  )
  prove every full in week..elective_turns.elective_end(plan.shop, past, waiting, department) {
    if new_turns_over(plan.shop, past, plan.elective[week], full, department)
        == unbooked_places(plan.shop, plan.holds, plan.required, past, full, department) {
      plan.is_spoken_for(full, department, week, waiting)
    }
  } by {
    places_are_kept_for_those_left_out(plan, full, department)
    if plan.is_left_out(waiting, full, department) {
      the_outranked_leave_no_place(
        plan.shop,
        plan.holds,
        plan.required[..full],
        plan.required[full],
        waiting,
        department,
      )
    } else {
      count_same(
        range_list(0, plan.shop.apprentices.size),
        other => plan.is_left_out(other, full, department),
        other => other != waiting and plan.is_left_out(other, full, department),
      )
    }
  }
}

// None of the department's places that week is left for `waiting`, after the electives that began
// up to the week `now`.
spec fn Plan.is_spoken_for(self, week: Size, department: Size, now: Size, waiting: Size) -> Bool {
  if not now <= week < @required.size or department >= @shop.departments.size { return false }
  everyone = range_list(0, @shop.apprentices.size)
  @shop.departments[department].places
    <= occupied(@required[week], department)
      + holders_at_school(@shop, @holds, @required[..week], department)
      + everyone.count(each => week < booked_until(@shop, @elective[..now], each, department))
      + new_turns_over(@shop, @elective[..now], @elective[now], week, department)
      + everyone.count(each => each != waiting and @is_left_out(each, week, department))
}

// Nobody begins a second elective turn in a department while a free apprentice is waiting for it,
// whatever electives either of them has had elsewhere, unless it ends before theirs would. To be
// waiting is to get a lower wish than the one at `at`, or none.
pub proof fn nobody_is_served_twice_while_another_waits(
  plan: Plan,
  week: Size,
  served: Size,
  served_week: Size,
  waiting: Size,
  at: Size,
) {
  require served_week < week < plan.elective.size
  require served < plan.shop.apprentices.size, waiting < plan.shop.apprentices.size
  require is_passed_over(plan.shop.apprentices[waiting].wishes, at, plan.elective[week][waiting])

  spec wish = plan.shop.apprentices[waiting].wishes[at]
  spec past = plan.elective[..week]

  require could_begin(plan.shop, plan.required, past, waiting, wish.department)
  require plan.elective[served_week][served] == wish.department
  require every since in served_week..week { plan.elective[since][waiting] != wish.department }

  claim plan.elective[week][served] != wish.department
    or week < booked_until(plan.shop, past, served, wish.department)
    or elective_end(plan.shop, past, served, wish.department)
      < elective_end(plan.shop, past, waiting, wish.department)

  the_served_stay_behind(past, wish.department, served, served_week, waiting)
  prove is_crowded_out(
    plan.shop,
    plan.holds,
    plan.required,
    past,
    plan.elective[week],
    waiting,
    wish.department,
  )
}

proof fn the_served_stay_behind(
  past: [Seating],
  department: Size,
  served: Size,
  served_week: Size,
  waiting: Size,
) {
  require served_week < past.size,
    every seating in past { served < seating.size and waiting < seating.size }
  require past[served_week][served] == department
  require every since in served_week..past.size { past[since][waiting] != department }
  claim last_week_in(past, waiting, department)
    < served_week
    <= last_week_in(past, served, department)

  if served_week < past.size - 1 {
    the_served_stay_behind(past[..past.size - 1], department, served, served_week, waiting)
  }
}

// The two counts agree because nobody has an elective where they could cover a required week.
proof fn places_are_kept_for_those_left_out(plan: Plan, week: Size, department: Size) {
  require week < plan.required.size

  spec everyone = range_list(0, plan.shop.apprentices.size)
  claim everyone.count(each => plan.is_left_out(each, week, department))
    == everyone.count(each => needs_kept_place(plan.shop, plan.required, week, each, department))

  prove every each in 0..plan.shop.apprentices.size {
    if plan.elective[week][each] == department {
      not could_use(plan.shop, plan.required[..week], each, department)
    }
  } by {
    if could_use(plan.shop, plan.required[..week], each, department) {
      the_outranked_leave_no_place(
        plan.shop,
        plan.holds,
        plan.required[..week],
        plan.required[week],
        each,
        department,
      )
    }
  }

  count_same(
    everyone,
    each => plan.is_left_out(each, week, department),
    each => needs_kept_place(plan.shop, plan.required, week, each, department),
  )
}
