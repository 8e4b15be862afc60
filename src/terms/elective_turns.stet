// What the rules for electives speak of, as terms for claims. They share no helper with the
// planner.
//
// `required` holds the required turns of the whole plan, and `past` the electives of the weeks
// before the one in question.
import ../method { Holds }
import ../places { Seating }
import ../workshop { Apprentice, Wish, Workshop }
import ./required_turns {
  could_use, has_prerequisites, holders_at_school, is_present, may_enter, occupied,
  present_weeks_from, still_owed, was_just_placed, weeks_spent,
}

// The apprentice misses a week in a department that has places, and whose prerequisites they
// complete.
pub spec fn falls_behind(shop: Workshop, required: [Seating], apprentice: Size) -> Bool {
  any department in 0..shop.departments.size {
    still_owed(shop, required, apprentice, department) > 0
      and shop.departments[department].places > 0
      and has_prerequisites(shop, required, apprentice, department)
  }
}

// The apprentice falls behind, and could train in the department that week, but has no turn there.
pub spec fn needs_kept_place(
  shop: Workshop,
  required: [Seating],
  week: Size,
  apprentice: Size,
  department: Size,
) -> Bool {
  week < required.size
    and apprentice < required[week].size
    and required[week][apprentice] != department
    and could_use(shop, required[..week], apprentice, department)
    and falls_behind(shop, required, apprentice)
}

// The apprentice is free this week, may enter the department, and has weeks of a wish for it left.
pub spec fn could_elect(
  shop: Workshop,
  required: [Seating],
  past: [Seating],
  apprentice: Size,
  department: Size,
) -> Bool {
  past.size < required.size
    and apprentice < required[past.size].size
    and required[past.size][apprentice] is none
    and may_enter(shop, required[..past.size], apprentice, department)
    and any wish in shop.apprentices[apprentice].wishes {
      wish.department == department and weeks_spent(past, apprentice, department) < wish.weeks
    }
}

// The places that are left for electives.
pub spec fn vacancies(
  shop: Workshop,
  holds: Holds,
  required: [Seating],
  week: Size,
  department: Size,
) -> Int {
  if week >= required.size or department >= shop.departments.size { return 0 }
  kept = range_list(0, shop.apprentices.size)
    .count(apprentice => needs_kept_place(shop, required, week, apprentice, department))
  held = holders_at_school(shop, holds, required[..week], department)
  max(shop.departments[department].places - occupied(required[week], department) - held - kept, 0)
}

// Electives go to those who could take them, and only fill vacancies.
pub spec fn is_fair_elective_week(
  shop: Workshop,
  holds: Holds,
  required: [Seating],
  past: [Seating],
  seating: Seating,
) -> Bool {
  seating.size == shop.apprentices.size
    and (every department in 0..shop.departments.size {
      occupied(seating, department) <= vacancies(shop, holds, required, past.size, department)
    })
    and (every apprentice, seat in seating {
      if seat is some(department) { could_elect(shop, required, past, apprentice, department) }
    })
}

// The week after the apprentice has had this many weeks at work, from the week `first` on. If they
// don't have that many, it's after the week of their exam.
pub spec fn end_after(apprentice: Apprentice, first: Int, weeks: Int) -> Int {
  claim if weeks > 0 { result > min(first, apprentice.exam_week) }
  claim if weeks >= 0 and result <= apprentice.exam_week {
    present_weeks_from(apprentice, first) - present_weeks_from(apprentice, result) == weeks
  }

  decreases max(apprentice.exam_week - first, 0)

  if weeks <= 0 { return first }
  if first >= apprentice.exam_week { return apprentice.exam_week + 1 }
  end_after(apprentice, first + 1, weeks - Int(is_present(apprentice, first)))
}

pub spec fn wish_left(shop: Workshop, past: [Seating], apprentice: Size, department: Size) -> Int {
  if apprentice >= shop.apprentices.size { return 0 }
  wishes = shop.apprentices[apprentice].wishes
  wished = if wishes.find_where(wish => wish.department == department) is some(at) {
    wishes[at].weeks
  } else {
    0
  }

  wished - weeks_spent(past, apprentice, department)
}

// The week after the last of an elective turn that would begin this week. It's for the shortest
// turn, or for what's left of the wish if that's less.
pub spec fn elective_end(
  shop: Workshop,
  past: [Seating],
  apprentice: Size,
  department: Size,
) -> Int {
  if apprentice >= shop.apprentices.size or department >= shop.departments.size { return 0 }
  weeks =
    min(shop.departments[department].shortest_turn, wish_left(shop, past, apprentice, department))
  end_after(shop.apprentices[apprentice], past.size, weeks)
}

// The end of the last elective turn that the apprentice began in the department, or 0 if there's
// none.
pub spec fn booked_until(
  shop: Workshop,
  past: [Seating],
  apprentice: Size,
  department: Size,
) -> Int {
  seating = past.last() else return 0
  before = past[..past.size - 1]
  end = booked_until(shop, before, apprentice, department)
  has_begun = end <= before.size and apprentice < seating.size and seating[apprentice] == department
  if has_begun { elective_end(shop, before, apprentice, department) } else { end }
}

// The apprentice has no exam and no required turn from the week `first` up to `end`.
pub spec fn is_free_until(
  shop: Workshop,
  required: [Seating],
  apprentice: Size,
  first: Size,
  end: Int,
) -> Bool {
  apprentice < shop.apprentices.size
    and end <= min(shop.apprentices[apprentice].exam_week, required.size)
    and every week in first..end {
      apprentice < required[week].size and required[week][apprentice] is none
    }
}

// The apprentice could have an elective there, isn't in the middle of one, and has time for a whole
// turn.
pub spec fn could_begin(
  shop: Workshop,
  required: [Seating],
  past: [Seating],
  apprentice: Size,
  department: Size,
) -> Bool {
  could_elect(shop, required, past, apprentice, department)
    and (every each in 0..shop.departments.size {
      booked_until(shop, past, apprentice, each) <= past.size
    })
    and is_free_until(
      shop,
      required,
      apprentice,
      past.size,
      elective_end(shop, past, apprentice, department),
    )
}

// The department's vacancies in this or a later week, less the turns under way that reach it.
pub spec fn unbooked_places(
  shop: Workshop,
  holds: Holds,
  required: [Seating],
  past: [Seating],
  week: Size,
  department: Size,
) -> Int {
  vacancies(shop, holds, required, week, department) - range_list(0, shop.apprentices.size)
    .count(each => week < booked_until(shop, past, each, department))
}

// The seating begins a turn for the apprentice in the department, which reaches that week.
pub spec fn begins_turn_over(
  shop: Workshop,
  past: [Seating],
  seating: Seating,
  week: Size,
  apprentice: Size,
  department: Size,
) -> Bool {
  apprentice < seating.size
    and seating[apprentice] == department
    and booked_until(shop, past, apprentice, department) <= past.size
    and week < elective_end(shop, past, apprentice, department)
}

pub spec fn new_turns_over(
  shop: Workshop,
  past: [Seating],
  seating: Seating,
  week: Size,
  department: Size,
) -> Int {
  range_list(0, shop.apprentices.size)
    .count(each => begins_turn_over(shop, past, seating, week, each, department))
}

// Rule 11. A turn that's under way goes on in each week at work. A new one only begins if the
// apprentice has time for it, and the department has a place in each of its weeks.
pub spec fn keeps_turns_whole(
  shop: Workshop,
  holds: Holds,
  required: [Seating],
  past: [Seating],
  seating: Seating,
) -> Bool {
  seating.size == shop.apprentices.size
    and (every apprentice, seat in seating {
      every department: Size {
        if department < shop.departments.size
            and past.size < booked_until(shop, past, apprentice, department) {
          (seat == department) == is_present(shop.apprentices[apprentice], past.size)
        } else {
          seat != department or could_begin(shop, required, past, apprentice, department)
        }
      }
    })
    and every department in 0..shop.departments.size {
      every week in past.size..required.size {
        new_turns_over(shop, past, seating, week, department)
          <= unbooked_places(shop, holds, required, past, week, department)
      }
    }
}

// Whether `one` is ahead of `other` in the rotation. It begins in the order that they were entered,
// and whoever gets an elective goes behind all those who don't.
pub spec fn is_ahead(past: [Seating], one: Size, other: Size) -> Bool {
  if past.is_empty() { return one < other }
  if was_just_placed(past, one) != was_just_placed(past, other) {
    return was_just_placed(past, other)
  }

  is_ahead(past[..past.size - 1], one, other)
}

// The last week that the apprentice had an elective in the department, or -1 if they've had none.
pub spec fn last_week_in(past: [Seating], apprentice: Size, department: Size) -> Int {
  claim result < past.size

  seating = past.last() else return -1
  if apprentice < seating.size and seating[apprentice] == department { return past.size - 1 }
  last_week_in(past[..past.size - 1], apprentice, department)
}

// Whoever has gone longer without an elective in the department is ahead for it, and the rotation
// breaks a tie.
pub spec fn is_ahead_for(department: Size, past: [Seating], one: Size, other: Size) -> Bool {
  (last, other_last) = (last_week_in(past, one, department), last_week_in(past, other, department))
  if last != other_last { last < other_last } else { is_ahead(past, one, other) }
}

// An apprentice gets their first wish that they could begin a turn of, unless they're crowded out.
pub spec fn is_shared_in_turn(
  shop: Workshop,
  holds: Holds,
  required: [Seating],
  past: [Seating],
  seating: Seating,
) -> Bool {
  seating.size == shop.apprentices.size and every apprentice, seat in seating {
    every at, wish in shop.apprentices[apprentice].wishes {
      if could_begin(shop, required, past, apprentice, wish.department)
          and is_passed_over(shop.apprentices[apprentice].wishes, at, seat) {
        is_crowded_out(shop, holds, required, past, seating, apprentice, wish.department)
      }
    }
  }
}

// In some week of the turn that the apprentice would have, all the department's vacancies have gone
// to turns that were under way, or that begin for others who are ahead of them for that department.
pub spec fn is_crowded_out(
  shop: Workshop,
  holds: Holds,
  required: [Seating],
  past: [Seating],
  seating: Seating,
  apprentice: Size,
  department: Size,
) -> Bool {
  any week in past.size..min(elective_end(shop, past, apprentice, department), required.size) {
    new_turns_over(shop, past, seating, week, department)
        == unbooked_places(shop, holds, required, past, week, department)
      and every other in 0..seating.size {
        if begins_turn_over(shop, past, seating, week, other, department) {
          is_ahead_for(department, past, other, apprentice)
        }
      }
  }
}

// No other way of sharing the week in turn would give anyone a higher wish.
pub spec fn is_best_sharing(
  shop: Workshop,
  holds: Holds,
  required: [Seating],
  past: [Seating],
  seating: Seating,
) -> Bool {
  seating.size == shop.apprentices.size and every other: Seating {
    if keeps_turns_whole(shop, holds, required, past, other)
        and is_shared_in_turn(shop, holds, required, past, other) {
      every number, apprentice in shop.apprentices {
        every at, wish in apprentice.wishes {
          if other[number] == wish.department {
            not is_passed_over(apprentice.wishes, at, seating[number])
          }
        }
      }
    }
  }
}

// The seat is neither for the wish at `at`, nor for one that's listed before it.
pub spec fn is_passed_over(wishes: [Wish], at: Int, seat: Size?) -> Bool {
  at < wishes.size and every earlier in 0..=at { seat != wishes[earlier].department }
}
