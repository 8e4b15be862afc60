// Finds where more places would prevent missed requirements, by planning again with them.
import ./rota { Rota, best_rota }
import ./terms/added_places { extra_places, is_true_of, places_added, planned_misses, would_miss }
import ./terms/required_turns { excess_weeks, total_weeks }
import ./workshop { Workshop }

pub data Shortages {
  missed_weeks: Int,
  // The part of those that no places would prevent, since they don't fit before the exams.
  unpreventable_weeks: Int,
  // The departments where more places help on their own, those that need the fewest first.
  bottlenecks: List<Bottleneck>,
  // Together these prevent all the missed weeks that can be prevented, and none of their numbers
  // can be lowered. It may not be the only such set, or the smallest.
  remedy: List<Addition>,
}

// More places in a department, for every week of the plan.
pub data Addition { department: Text, places: Size }

// The fewest places that help in one department.
pub data Bottleneck { addition: Addition, prevented_weeks: Int }

pub fn find(shop: Workshop) -> Shortages {
  claim result.missed_weeks == total_weeks(best_rota(shop).owed)
  claim result.unpreventable_weeks == shop.apprentices.sum(apprentice => excess_weeks(apprentice))
  claim every each in result.bottlenecks { is_true_of(each, shop, result.missed_weeks) }
  claim would_miss(shop, extra_places(shop, result.remedy), result.unpreventable_weeks)

  // The remedy never asks for more places than one department needs to do the same alone.
  claim every each in result.bottlenecks {
    if each.prevented_weeks == result.missed_weeks - result.unpreventable_weeks {
      result.remedy.sum(more => more.places) <= each.addition.places
    }
  }

  missed_weeks = best_rota(shop).owed_weeks()
  unpreventable_weeks = shop.weeks_that_cannot_fit()
  var found = Shortages { missed_weeks, unpreventable_weeks, bottlenecks: [], remedy: [] }
  prove shop.is_enlarged_from(shop, extra_places(shop, [])) and planned_misses(shop) == missed_weeks
  if missed_weeks == unpreventable_weeks { return found }

  var by_department = List<Bottleneck?>.filled(shop.departments.size, none)
  by_department.parallel_each((number, edit each) => {
    invariant every found_there in by_department {
      if found_there is some(it) { is_true_of(it, shop, missed_weeks) }
    }

    each = bottleneck(shop, number, missed_weeks)
  })

  found.bottlenecks = by_department
    .filter_map(each => each)
    .sorted_by(each => (each.addition.places, -each.prevented_weeks))
  extra = remedy(shop, unpreventable_weeks)
  found.remedy = additions(shop, extra)

  // One department may do the same alone, with fewer places or without an empty one.
  alone = found.bottlenecks
    .filter(each => each.prevented_weeks == missed_weeks - unpreventable_weeks)
    .map(each => each.addition)
  if alone.min_by(more => more.places) is some(fewest) {
    if fewest.places < found.remedy.sum(more => more.places)
        or department_with_empty_place(shop, extra) is not none {
      found.remedy = [fewest]
    }
  }

  found
}

fn additions(shop: Workshop, extra: [Size]) -> List<Addition> {
  require extra.size == shop.departments.size
  claim extra_places(shop, result) == extra

  var named = List<Addition>()
  for number, places in extra {
    invariant every each, department in shop.departments {
      places_added(named, department.name) == if each < number { extra[each] } else { 0 }
    }

    if places > 0 { named.push(addition(shop, number, places)) }
  }

  named
}

fn addition(shop: Workshop, department: Size, extra: Size) -> Addition {
  Addition { department: shop.departments[department].name, places: extra }
}

// Adds one place at a time, until that helps or there's one for everybody who owes weeks there.
fn bottleneck(shop: Workshop, department: Size, missed_weeks: Int) -> Bottleneck? {
  claim if result is some(found) { is_true_of(found, shop, missed_weeks) }

  existing = shop.departments[department].places
  most_needed = shop.apprentices.count(apprentice => apprentice.owed[department] > 0)
  var extra = List<Size>.filled(shop.departments.size, 0)
  for enlarged in existing + 1..=most_needed {
    extra[department] = enlarged - existing
    trial = best_rota(shop.with_extra_places(extra))
    prevented_weeks = missed_weeks - trial.owed_weeks()
    if prevented_weeks > 0 and is_ever_full(trial, department) {
      more = addition(shop, department, extra[department])
      return Bottleneck { addition: more, prevented_weeks }
    }
  }

  none
}

// Returns the extra places for each department that bring the missed weeks down to `target`. If one
// of them would stay empty, it looks again without that place, for as long as that finds any.
fn remedy(shop: Workshop, target: Int) -> List<Size> {
  claim result.size == shop.departments.size and would_miss(shop, result, target)

  var limits = List<Size>.filled(shop.departments.size, shop.apprentices.size)
  var extra = remedy_within(shop, limits, target)
    else panic("nobody waits once there are places for everyone")
  while department_with_empty_place(shop, extra) is some(department) {
    limits[department] = extra[department] - 1
    extra = remedy_within(shop, limits, target) else break
  }

  extra
}

// Enlarges all the departments alike, each up to its limit, and then takes back what isn't needed.
// That also finds departments that only help together, such as one and its prerequisite.
fn remedy_within(shop: Workshop, limits: [Size], target: Int) -> List<Size>? {
  require limits.size == shop.departments.size
  claim if result is some(extra) {
    extra.size == shop.departments.size and would_miss(shop, extra, target)
  }

  for most in 0..=shop.apprentices.size {
    extra: List<Size> = limits.map(limit => min(limit, most))
    if is_enough(shop, extra, target) { return trimmed(shop, extra, target) }
  }

  none
}

// Lowers the numbers until none of them can be lowered. A place can make the planner miss more, so
// taking away several may do where taking away one doesn't.
fn trimmed(shop: Workshop, enough: [Size], target: Int) -> List<Size> {
  proved require enough.size == shop.departments.size and would_miss(shop, enough, target)
  claim result.size == shop.departments.size and would_miss(shop, result, target)

  var extra = copy enough, step = 1
  while extra.any(places => places >= step) {
    var has_shrunk = false
    for department in 0..extra.size {
      if extra[department] < step { continue }
      extra[department] -= step
      if is_enough(shop, extra, target) { has_shrunk = true } else { extra[department] += step }
    }

    step = if has_shrunk { 1 } else { step + 1 }
  }

  extra
}

fn department_with_empty_place(shop: Workshop, extra: [Size]) -> Size? {
  trial = best_rota(shop.with_extra_places(extra))
  for department, places in extra {
    if places > 0 and not is_ever_full(trial, department) { return department }
  }

  none
}

// Places that stay empty still change the backlog scores, and so can help by chance. Nobody should
// hire a trainer for those. A place that's held for someone at school counts as filled.
fn is_ever_full(trial: Rota, department: Size) -> Bool {
  for week in 0..trial.weeks.size {
    if trial.unfilled_places(week, department) == 0 { return true }
  }

  false
}

fn is_enough(shop: Workshop, extra: [Size], target: Int) -> Bool {
  claim if result { would_miss(shop, extra, target) }

  best_rota(shop.with_extra_places(extra)).owed_weeks() == target
}
