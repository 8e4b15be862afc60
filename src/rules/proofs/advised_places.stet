// The lemmas behind the rules in advised_places.stet.
part of advised_places

proof fn editing_enlarges(entered: Entries, edited: Entries, additions: [Addition]) {
  require Workshop(entered) succeeds, Workshop(edited) succeeds
  require follows_advice(edited, entered, additions)

  spec shop = Workshop(entered)
  spec larger = Workshop(edited)
  claim larger.is_enlarged_from(shop, extra_places(shop, additions))

  prove is_workshop_of(shop, entered) and is_workshop_of(larger, edited)
  prove every number, department in shop.departments {
    larger.departments[number].prerequisites == department.prerequisites
  } by {
    prove every at, name in entered.departments[number].prerequisites {
      larger.departments[number].prerequisites[at] == department.prerequisites[at]
    } by {
      names_one_department(
        name,
        department.prerequisites[at],
        larger.departments[number].prerequisites[at],
        entered,
      )
    }
  }

  prove larger.departments.map(each => each.prerequisites)
    == shop.departments.map(each => each.prerequisites)
  prove every number, apprentice in shop.apprentices {
    larger.apprentices[number] == apprentice
  } by {
    same_apprentice(
      apprentice,
      larger.apprentices[number],
      entered.apprentices[number],
      entered,
      edited,
      additions,
    )
  }
}

proof fn same_apprentice(
  one: Apprentice,
  other: Apprentice,
  entry: entries.Apprentice,
  entered: Entries,
  edited: Entries,
  additions: [Addition],
) {
  require is_acceptable(entered), follows_advice(edited, entered, additions)
  require is_apprentice_of(one, entry, entered), is_apprentice_of(other, entry, edited)
  claim one == other
}

proof fn replanning_agrees(shop: Workshop, larger: Workshop, extra: [Int], weeks: Int) {
  require would_miss(shop, extra, weeks), larger.is_enlarged_from(shop, extra)
  claim planned_misses(larger) == weeks

  // There's only one workshop that has these extra places.
  prove every other: Workshop {
    if other.is_enlarged_from(shop, extra) { identical(other, larger) }
  }
}

// Each week at work covers at most one required week.
proof fn turns_need_weeks_at_work(planned: Plan, number: Size, week: Size) {
  require number < planned.shop.apprentices.size, week <= planned.required.size
  claim time_to_spare(planned.shop, planned.required[..week], number)
    <= time_to_spare(planned.shop, planned.required[..0], number)

  if week > 0 {
    turns_need_weeks_at_work(planned, number, week - 1)
    if planned.required[week - 1][number] is some(department) {
      sum_differs_at(
        range_list(0, planned.shop.departments.size),
        department,
        each => still_owed(planned.shop, planned.required[..week], number, each),
        each => still_owed(planned.shop, planned.required[..week - 1], number, each),
      )
    } else {
      sum_same(
        range_list(0, planned.shop.departments.size),
        each => still_owed(planned.shop, planned.required[..week], number, each),
        each => still_owed(planned.shop, planned.required[..week - 1], number, each),
      )
    }
  }
}
