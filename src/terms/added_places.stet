// What the advice on places means (rule 7), as terms for claims.
import ../rota { best_rota }
import ../shortages { Addition, Bottleneck }
import ../workshop { Workshop }
import ./required_turns { total_weeks }

// Its places prevent some of the missed weeks, and exactly as many as it says.
pub spec fn is_true_of(found: Bottleneck, shop: Workshop, missed_weeks: Int) -> Bool {
  found.prevented_weeks > 0
    and would_miss(shop, extra_places(shop, [found.addition]), missed_weeks - found.prevented_weeks)
}

// With these extra places in each department, the planner misses exactly this many weeks.
pub spec fn would_miss(shop: Workshop, extra: [Int], weeks: Int) -> Bool {
  any larger: Workshop {
    larger.is_enlarged_from(shop, extra) and planned_misses(larger) == weeks
  }
}

// The places that the additions give each department.
pub spec fn extra_places(shop: Workshop, additions: [Addition]) -> [Int] {
  shop.departments.map(department => places_added(additions, department.name))
}

pub spec fn places_added(additions: [Addition], department: Text) -> Int {
  additions.sum(each => if each.department == department { each.places } else { 0 })
}

// To a proof, this is none only if planning doesn't return.
pub fn planned_misses(shop: Workshop) -> Int? {
  claim result == total_weeks(best_rota(shop).owed)

  best_rota(shop).owed_weeks()
}
