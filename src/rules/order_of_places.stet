// Rule 4 of NOTES.md, from the side of someone whose exam is near. The rule itself is part of
// `is_fair_week`, which a Plan claims of every week.
import ../plan { Plan }
import ../terms/required_turns { could_use, holds_place, is_outranked, occupied, time_to_spare }

// Exams still matter most. Someone who waits only sees a place that they could use go to someone
// with more time to spare if that's a holder, and then one of two things is true: they have time to
// spare themselves, or the holder has none.
pub proof fn no_exam_yields_to_time_to_spare(
  plan: Plan,
  week: Size,
  waiting: Size,
  placed: Size,
  department: Size,
) {
  require week < plan.required.size, placed < plan.shop.apprentices.size

  spec past = plan.required[..week]
  spec spare = time_to_spare(plan.shop, past, waiting)

  require could_use(plan.shop, past, waiting, department), plan.required[week][waiting] is none
  require plan.required[week][placed] == department

  claim time_to_spare(plan.shop, past, placed) <= spare
    or (holds_place(plan.shop, plan.holds, past, placed, department)
      and (spare > 0 or time_to_spare(plan.shop, past, placed) <= 0))

  prove is_outranked(plan.shop, plan.holds, past, plan.required[week], waiting, department)
}

// A holder with no time to spare would miss every week that they wait, so they're never turned away
// from their department while one of its places is empty.
pub proof fn no_holder_falls_short_beside_an_empty_place(
  plan: Plan,
  week: Size,
  holder: Size,
  department: Size,
) {
  require week < plan.required.size

  spec past = plan.required[..week]

  require could_use(plan.shop, past, holder, department)
  require holds_place(plan.shop, plan.holds, past, holder, department)
  require time_to_spare(plan.shop, past, holder) <= 0

  claim plan.required[week][holder] == department
    or occupied(plan.required[week], department) == plan.shop.departments[department].places

  if plan.required[week][holder] != department {
    prove is_outranked(plan.shop, plan.holds, past, plan.required[week], holder, department)
  }
}
