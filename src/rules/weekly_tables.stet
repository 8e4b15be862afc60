// Rules 1 to 3 of NOTES.md, for the weekly tables of any Plan. placements.stet has them for the
// individual plans, by names and dates.
import ../plan { Plan }
import ../terms/required_turns { occupied, weeks_spent }

pub spec fn is_in(plan: Plan, apprentice: Size, week: Size, department: Size) -> Bool {
  week < plan.required.size
    and apprentice < plan.shop.apprentices.size
    and (plan.required[week][apprentice] == department
      or plan.elective[week][apprentice] == department)
}

pub proof fn seats_fit_the_places(plan: Plan, week: Size, department: Size) {
  require week < plan.required.size, department < plan.shop.departments.size
  claim occupied(plan.required[week], department) + occupied(plan.elective[week], department)
    <= plan.shop.departments[department].places
}

pub proof fn nobody_has_two_seats(plan: Plan, apprentice: Size, week: Size) {
  require week < plan.required.size, apprentice < plan.shop.apprentices.size
  claim plan.required[week][apprentice] is none or plan.elective[week][apprentice] is none
}

pub proof fn seats_are_in_weeks_at_work(
  plan: Plan,
  apprentice: Size,
  week: Size,
  department: Size,
) {
  require is_in(plan, apprentice, week, department)
  claim week < plan.shop.apprentices[apprentice].exam_week
  claim every block in plan.shop.apprentices[apprentice].school {
    not block.first <= week <= block.last
  }
}

pub proof fn seats_follow_their_prerequisites(
  plan: Plan,
  apprentice: Size,
  week: Size,
  department: Size,
) {
  require is_in(plan, apprentice, week, department)
  claim every earlier in plan.shop.departments[department].prerequisites {
    weeks_spent(plan.required[..week], apprentice, earlier)
      >= plan.shop.apprentices[apprentice].owed[earlier]
  }
}
