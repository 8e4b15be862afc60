// The lemmas behind the claims in bookings.stet.
part of bookings

proof fn whole_turns_are_fair(booked: Bookings, seating: Seating) {
  spec shop = booked.required.shop
  spec required = booked.required.weeks
  spec past = booked.weeks

  require past.size < required.size,
    keeps_turns_whole(shop, booked.required.method.holds, required, past, seating)

  claim is_fair_elective_week(shop, booked.required.method.holds, required, past, seating)

  prove every department in 0..shop.departments.size {
    occupied(seating, department)
      <= vacancies(shop, booked.required.method.holds, required, past.size, department)
  } by {
    prove every each, seat in seating {
      if seat == department {
        begins_turn_over(shop, past, seating, past.size, each, department)
          or past.size < booked_until(shop, past, each, department)
      }
    }
  }
}

// What the `begun` turns do to the bookings.
proof fn turns_are_booked(booked: Bookings, seating: Seating, begun: [ElectiveTurn?]) {
  spec shop = booked.required.shop
  spec required = booked.required.weeks
  spec past = booked.weeks

  require past.size < required.size,
    keeps_turns_whole(shop, booked.required.method.holds, required, past, seating)
  require begun.size == seating.size,
    every apprentice, turn in begun { is_begun(turn, booked, seating, apprentice) }

  claim every apprentice, turn in begun {
    is_latest(turn else booked.latest[apprentice], booked.required, past + [seating], apprentice)
  }

  claim every department in 0..shop.departments.size {
    every week in past.size + 1..required.size {
      unbooked_places(
        shop,
        booked.required.method.holds,
        required,
        past + [seating],
        week,
        department,
      )
        == unbooked_places(shop, booked.required.method.holds, required, past, week, department)
          - begun.count(turn => reaches(turn, department, week))
    }
  }

  prove every apprentice, turn in begun {
    is_latest(turn else booked.latest[apprentice], booked.required, past + [seating], apprentice)
  } by {
    latest_turn_is_known(booked, seating, apprentice, turn)
  }

  prove every department in 0..shop.departments.size {
    every week in past.size + 1..required.size {
      unbooked_places(
        shop,
        booked.required.method.holds,
        required,
        past + [seating],
        week,
        department,
      )
        == unbooked_places(shop, booked.required.method.holds, required, past, week, department)
          - begun.count(turn => reaches(turn, department, week))
    }
  } by {
    prove every each, turn in begun {
      Int(week < booked_until(shop, past + [seating], each, department))
        == Int(week < booked_until(shop, past, each, department))
          + Int(reaches(turn, department, week))
    }
  }
}

spec fn is_begun(
  turn: ElectiveTurn?,
  booked: Bookings,
  seating: Seating,
  apprentice: Size,
) -> Bool {
  shop = booked.required.shop
  if apprentice < seating.size
      and seating[apprentice] is some(department)
      and could_begin(shop, booked.required.weeks, booked.weeks, apprentice, department) {
    turn is some(it)
      and it.department == department
      and it.end == elective_end(shop, booked.weeks, apprentice, department)
  } else {
    turn is none
  }
}

proof fn latest_turn_is_known(
  booked: Bookings,
  seating: Seating,
  apprentice: Size,
  begun: ElectiveTurn?,
) {
  spec shop = booked.required.shop
  spec past = booked.weeks

  require past.size < booked.required.weeks.size,
    keeps_turns_whole(shop, booked.required.method.holds, booked.required.weeks, past, seating)
  require apprentice < seating.size, is_begun(begun, booked, seating, apprentice)

  claim is_latest(
    begun else booked.latest[apprentice],
    booked.required,
    past + [seating],
    apprentice,
  )

  prove is_latest(booked.latest[apprentice], booked.required, past, apprentice)

  if (begun else booked.latest[apprentice]) is some(turn) and past.size + 1 < turn.end {
    can_still_finish(booked.required, past, seating, apprentice, turn.department, turn.end)
  }
}

proof fn can_still_finish(
  required: Rota,
  past: [Seating],
  seating: Seating,
  apprentice: Size,
  department: Size,
  end: Int,
) {
  require can_finish(required, past, apprentice, department, end),
    past.size + 1 < end,
    apprentice < seating.size
  require (seating[apprentice] == department)
    == is_present(required.shop.apprentices[apprentice], past.size)
  claim can_finish(required, past + [seating], apprentice, department, end)
}
