// Rule 7, from the entries to the individual plans: the manager adds the advised places to the
// entries, plans again, and gets what was promised.
import ./advice { extra_places, places_added, planned_misses, would_miss }
import ./dated { missed_weeks }
import ./entries { Entries }
import ./harms { plans_for }
import ./meaning { is_acceptable, is_apprentice_of, is_as_entered, names_one_department, refers_to }
import ./plan { Plan }
import ./promises { excess_weeks, still_owed, time_to_spare, total_weeks }
import ./shortages { Addition, Bottleneck }
import ./workshop { Apprentice, Workshop }

pub proof fn each_bottleneck_prevents_its_weeks(
  entered: Entries,
  advised: Bottleneck,
  edited: Entries,
) {
  require Workshop(entered) succeeds, Workshop(edited) succeeds
  require shortages.find(Workshop(entered)) returns _
  require shortages.find(Workshop(entered)).bottlenecks.has(advised)
  require follows_advice(edited, entered, [advised.addition])
  claim if plans_for(entered) returns before and plans_for(edited) returns after {
    missed_weeks(after) == missed_weeks(before) - advised.prevented_weeks
  }

  shop = Workshop(entered)
  editing_enlarges(entered, edited, [advised.addition])
  replanning_agrees(
    shop,
    Workshop(edited),
    extra_places(shop, [advised.addition]),
    shortages.find(shop).missed_weeks - advised.prevented_weeks,
  )
}

pub proof fn the_remedy_prevents_all_it_can(entered: Entries, edited: Entries) {
  require Workshop(entered) succeeds, Workshop(edited) succeeds
  require shortages.find(Workshop(entered)) returns _
  require follows_advice(edited, entered, shortages.find(Workshop(entered)).remedy)
  claim if plans_for(edited) returns after {
    missed_weeks(after) == shortages.find(Workshop(entered)).unpreventable_weeks
  }

  shop = Workshop(entered)
  found = shortages.find(shop)
  editing_enlarges(entered, edited, found.remedy)
  replanning_agrees(
    shop,
    Workshop(edited),
    extra_places(shop, found.remedy),
    found.unpreventable_weeks,
  )
}

// No plan for the same apprentices misses less than the remedy's, whatever its places.
pub proof fn no_places_prevent_the_rest(shop: Workshop, other: Plan) {
  require other.shop.apprentices == shop.apprentices
  claim if shortages.find(shop) returns found {
    total_weeks(other.missed) >= found.unpreventable_weeks
  }

  prove every number, apprentice in shop.apprentices {
    other.missed[number].sum() >= excess_weeks(apprentice)
  } by {
    turns_need_weeks_at_work(other, number, other.required.size)
  }
}

// Each week at work covers at most one required week.
proof fn turns_need_weeks_at_work(planned: Plan, number: Size, week: Size) {
  require number < planned.shop.apprentices.size, week <= planned.required.size
  claim time_to_spare(planned.shop, planned.required[..week], number)
    <= time_to_spare(planned.shop, planned.required[..0], number)

  if week > 0 {
    turns_need_weeks_at_work(planned, number, week - 1)
    if planned.required[week - 1][number] is some(department) {
      sum_differs_at(
        range_list(0, planned.shop.departments.size),
        department,
        each => still_owed(planned.shop, planned.required[..week], number, each),
        each => still_owed(planned.shop, planned.required[..week - 1], number, each),
      )
    } else {
      sum_same(
        range_list(0, planned.shop.departments.size),
        each => still_owed(planned.shop, planned.required[..week], number, each),
        each => still_owed(planned.shop, planned.required[..week - 1], number, each),
      )
    }
  }
}

// The edited entries are the same as those entered, but with the places added.
spec fn follows_advice(edited: Entries, entered: Entries, additions: [Addition]) -> Bool {
  edited.start == entered.start
    and identical(edited.apprentices, entered.apprentices)
    and edited.departments.size == entered.departments.size
    and every number, entry in entered.departments {
      edited.departments[number].name == entry.name
        and edited.departments[number].required_weeks == entry.required_weeks
        and edited.departments[number].prerequisites == entry.prerequisites
        and edited.departments[number].places == entry.places + places_added(additions, entry.name)
    }
}

proof fn editing_enlarges(entered: Entries, edited: Entries, additions: [Addition]) {
  require Workshop(entered) succeeds, Workshop(edited) succeeds
  require follows_advice(edited, entered, additions)

  spec shop = Workshop(entered)
  spec larger = Workshop(edited)
  claim larger.is_enlarged_from(shop, extra_places(shop, additions))

  prove is_as_entered(shop, entered) and is_as_entered(larger, edited)
  prove every number, department in shop.departments {
    larger.departments[number].prerequisites == department.prerequisites
  } by {
    prove every at, name in entered.departments[number].prerequisites {
      larger.departments[number].prerequisites[at] == department.prerequisites[at]
    } by {
      names_one_department(
        name,
        department.prerequisites[at],
        larger.departments[number].prerequisites[at],
        entered,
      )
    }
  }

  prove larger.departments.map(each => each.prerequisites)
    == shop.departments.map(each => each.prerequisites)
  prove every number, apprentice in shop.apprentices {
    larger.apprentices[number] == apprentice
  } by {
    same_apprentice(
      apprentice,
      larger.apprentices[number],
      entered.apprentices[number],
      entered,
      edited,
      additions,
    )
  }

  prove larger.apprentices == shop.apprentices
  prove larger.available_weeks == shop.available_weeks
}

proof fn same_apprentice(
  one: Apprentice,
  other: Apprentice,
  entry: entries.Apprentice,
  entered: Entries,
  edited: Entries,
  additions: [Addition],
) {
  require is_acceptable(entered), follows_advice(edited, entered, additions)
  require is_apprentice_of(one, entry, entered), is_apprentice_of(other, entry, edited)
  claim one == other

  prove every name: Text {
    every number: Int {
      refers_to(name, number, entered) == refers_to(name, number, edited)
    }
  }

  prove every number, weeks in one.owed { other.owed[number] == weeks }
  prove every at, block in one.school { other.school[at] == block }
  prove every at, wish in one.wishes { other.wishes[at] == wish } by {
    names_one_department(
      entry.wishes[at].department,
      wish.department,
      other.wishes[at].department,
      entered,
    )
  }
}

proof fn replanning_agrees(shop: Workshop, larger: Workshop, extra: [Int], weeks: Int) {
  require would_miss(shop, extra, weeks), larger.is_enlarged_from(shop, extra)
  claim planned_misses(larger) == weeks

  // There's only one workshop that has these extra places.
  prove every other: Workshop {
    if other.is_enlarged_from(shop, extra) { identical(other, larger) }
  }
}
