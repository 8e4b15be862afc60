// Rule 7 of NOTES.md, from the entries to the individual plans: the manager adds the advised places
// to the entries, plans again, and gets what was promised.
part proofs/advised_places

import ../entries { Entries }
import ../plan { Plan }
import ../shortages { Addition, Bottleneck }
import ../terms/added_places { extra_places, places_added, planned_misses, would_miss }
import ../terms/checked_entries {
  is_acceptable, is_apprentice_of, is_workshop_of, names_one_department,
}
import ../terms/dated_plans { missed_weeks }
import ../terms/required_turns { excess_weeks, still_owed, time_to_spare, total_weeks }
import ../workshop { Apprentice, Workshop }
import ./placements { plans_for }

pub proof fn each_bottleneck_prevents_its_weeks(
  entered: Entries,
  advised: Bottleneck,
  edited: Entries,
) {
  require Workshop(entered) succeeds, Workshop(edited) succeeds
  require shortages.find(Workshop(entered)) returns _
  require shortages.find(Workshop(entered)).bottlenecks.has(advised)
  require follows_advice(edited, entered, [advised.addition])
  claim if plans_for(entered) returns before and plans_for(edited) returns after {
    missed_weeks(after) == missed_weeks(before) - advised.prevented_weeks
  }

  shop = Workshop(entered)
  editing_enlarges(entered, edited, [advised.addition])
  replanning_agrees(
    shop,
    Workshop(edited),
    extra_places(shop, [advised.addition]),
    shortages.find(shop).missed_weeks - advised.prevented_weeks,
  )
}

pub proof fn the_remedy_prevents_all_it_can(entered: Entries, edited: Entries) {
  require Workshop(entered) succeeds, Workshop(edited) succeeds
  require shortages.find(Workshop(entered)) returns _
  require follows_advice(edited, entered, shortages.find(Workshop(entered)).remedy)
  claim if plans_for(edited) returns after {
    missed_weeks(after) == shortages.find(Workshop(entered)).unpreventable_weeks
  }

  shop = Workshop(entered)
  found = shortages.find(shop)
  editing_enlarges(entered, edited, found.remedy)
  replanning_agrees(
    shop,
    Workshop(edited),
    extra_places(shop, found.remedy),
    found.unpreventable_weeks,
  )
}

// No plan for the same apprentices misses less than the remedy's, whatever its places.
pub proof fn no_places_prevent_the_rest(shop: Workshop, other: Plan) {
  require other.shop.apprentices == shop.apprentices
  claim if shortages.find(shop) returns found {
    total_weeks(other.missed) >= found.unpreventable_weeks
  }

  prove every number, apprentice in shop.apprentices {
    other.missed[number].sum() >= excess_weeks(apprentice)
  } by {
    turns_need_weeks_at_work(other, number, other.required.size)
  }
}

// The edited entries are the same as those entered, but with the places added.
spec fn follows_advice(edited: Entries, entered: Entries, additions: [Addition]) -> Bool {
  edited.start == entered.start
    and identical(edited.apprentices, entered.apprentices)
    and edited.departments.size == entered.departments.size
    and every number, entry in entered.departments {
      edited.departments[number].name == entry.name
        and edited.departments[number].required_weeks == entry.required_weeks
        and edited.departments[number].prerequisites == entry.prerequisites
        and edited.departments[number].shortest_turn == entry.shortest_turn
        and edited.departments[number].places == entry.places + places_added(additions, entry.name)
    }
}
