// Finds where more places would prevent missed requirements, by planning again with them.
import ./advice { extra_places, is_true_of, places_added, planned_misses, would_miss }
import ./places { headcount }
import ./promises { excess_weeks, total_weeks }
import ./rota { best_rota }
import ./workshop { Workshop }

pub data Shortages {
  missed_weeks: Int,
  // The part of those that no places would prevent, since they don't fit before the exams.
  unpreventable_weeks: Int,
  // The departments where more places help on their own, those that need the fewest first.
  bottlenecks: List<Bottleneck>,
  // Together these prevent all the missed weeks that can be prevented, and none of their places
  // can be left out. It may not be the only such set, or the smallest.
  remedy: List<Addition>,
}

// More places in a department, for every week of the plan.
pub data Addition { department: Text, places: Size }

// The fewest places that help in one department.
pub data Bottleneck { addition: Addition, prevented_weeks: Int }

pub fn find(shop: Workshop) -> Shortages {
  claim result.missed_weeks == total_weeks(best_rota(shop).owed)
  claim result.unpreventable_weeks == shop.apprentices.sum(apprentice => excess_weeks(apprentice))
  claim every each in result.bottlenecks { is_true_of(each, shop, result.missed_weeks) }
  claim would_miss(shop, extra_places(shop, result.remedy), result.unpreventable_weeks)

  // The remedy never asks for more places than one department needs to do the same alone.
  claim every each in result.bottlenecks {
    if each.prevented_weeks == result.missed_weeks - result.unpreventable_weeks {
      result.remedy.sum(more => more.places) <= each.addition.places
    }
  }

  missed_weeks = best_rota(shop).owed_weeks()
  unpreventable_weeks = shop.weeks_that_cannot_fit()
  var found = Shortages { missed_weeks, unpreventable_weeks, bottlenecks: [], remedy: [] }
  prove shop.is_enlarged_from(shop, extra_places(shop, [])) and planned_misses(shop) == missed_weeks
  if missed_weeks == unpreventable_weeks { return found }

  var by_department = List<Bottleneck?>.filled(shop.departments.size, none)
  by_department.parallel_each((number, edit each) => {
    invariant every found_there in by_department {
      if found_there is some(it) { is_true_of(it, shop, missed_weeks) }
    }

    each = bottleneck(shop, number, missed_weeks)
  })

  found.bottlenecks = by_department
    .filter_map(each => each)
    .sorted_by(each => (each.addition.places, -each.prevented_weeks))
  found.remedy = additions(shop, remedy(shop, unpreventable_weeks))
  found
}

fn additions(shop: Workshop, extra: [Size]) -> List<Addition> {
  require extra.size == shop.departments.size
  claim extra_places(shop, result) == extra

  var named = List<Addition>()
  for number, places in extra {
    invariant every each, department in shop.departments {
      places_added(named, department.name) == if each < number { extra[each] } else { 0 }
    }

    if places > 0 { named.push(addition(shop, number, places)) }
  }

  named
}

fn addition(shop: Workshop, department: Size, extra: Size) -> Addition {
  Addition { department: shop.departments[department].name, places: extra }
}

// Adds one place at a time, until that helps or there's one for everybody who owes weeks there.
fn bottleneck(shop: Workshop, department: Size, missed_weeks: Int) -> Bottleneck? {
  claim if result is some(found) { is_true_of(found, shop, missed_weeks) }

  existing = shop.departments[department].places
  most_needed = shop.apprentices.count(apprentice => apprentice.owed[department] > 0)
  var extra = List<Size>.filled(shop.departments.size, 0)
  for enlarged in existing + 1..=most_needed {
    extra[department] = enlarged - existing
    trial = best_rota(shop.with_extra_places(extra))
    prevented_weeks = missed_weeks - trial.owed_weeks()

    // Places that stay empty still change the backlog scores, and so can help by chance. Nobody
    // should hire a trainer for those.
    is_filled = trial.weeks.any(seating => headcount(seating, department) == enlarged)
    if prevented_weeks > 0 and is_filled {
      more = addition(shop, department, extra[department])
      prove extra_places(shop, [more]) == extra
      return Bottleneck { addition: more, prevented_weeks }
    }
  }

  none
}

// Returns the extra places for each department that bring the missed weeks down to `target`. It
// enlarges them all alike, and then takes back what isn't needed. That also finds departments that
// only help together, such as one and its prerequisite.
fn remedy(shop: Workshop, target: Int) -> List<Size> {
  claim result.size == shop.departments.size and would_miss(shop, result, target)

  var extra = List<Size>.filled(shop.departments.size, 0), rounds = 0
  while not is_enough(shop, extra, target) {
    if rounds == shop.apprentices.size { panic("nobody waits once there are places for everyone") }
    rounds += 1
    for edit each in extra { each += 1 }
  }

  var has_shrunk = true
  while has_shrunk {
    has_shrunk = false
    for department in 0..extra.size {
      if extra[department] == 0 { continue }
      extra[department] -= 1
      if is_enough(shop, extra, target) { has_shrunk = true } else { extra[department] += 1 }
    }
  }

  extra
}

fn is_enough(shop: Workshop, extra: [Size], target: Int) -> Bool {
  claim if result { would_miss(shop, extra, target) }

  best_rota(shop.with_extra_places(extra)).owed_weeks() == target
}
