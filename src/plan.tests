import ./samples { apprentice, day, department, entered }

test "an individual plan runs from the start to the week of the exam" {
  shop = Workshop(
    entered(
      [department("Bench", 1, 2), department("Robotics", 1, 0)],
      [apprentice("Ada", 5, school_weeks: [2, 7], wishes: [("Robotics", 1)]), apprentice("Ben", 0)],
    )
  )

  expect Plan(shop).individual_plans() == [
    IndividualPlan {
      apprentice: "Ada",
      exam: day(37),
      stretches: [
        Stretch { activity: :required("Bench"), from: day(0), to: day(13), weeks: 2 },
        Stretch { activity: :school, from: day(14), to: day(20), weeks: 1 },
        Stretch { activity: :elective("Robotics"), from: day(21), to: day(27), weeks: 1 },
        Stretch { activity: :unplaced, from: day(28), to: day(34), weeks: 1 },
      ],
      missed: [],
    },
    IndividualPlan {
      apprentice: "Ben",
      exam: day(2),
      stretches: [],
      missed: [Shortfall { department: "Bench", weeks: 2 }],
    },
  ]
}

test "an empty workshop has an empty plan" {
  expect Plan(Workshop(entered([], []))).individual_plans().is_empty()
}

test "the largest numbers are planned like any others" {
  most = u32.max_value()
  shop = Workshop(
    entered(
      [department("A", most, most), department("B", most, most)],
      [apprentice("Ada", 2, wishes: [("A", most)]), apprentice("Ben", 2, completed: [("B", most)])],
    )
  )

  expect Plan(shop).missed == [[most, most - 2], [most - 2, 0]]
}

test "the largest shortest turn is planned like any other" {
  most = u32.max_value()
  shop = Workshop(
    entered(
      [department("A", 1, 1, shortest_turn: most), department("B", 1, 0, shortest_turn: most)],
      [apprentice("Ada", 4, wishes: [("A", most), ("B", 3)])],
    )
  )

  expect Plan(shop).required == [[0], [none], [none], [none]]
  expect Plan(shop).elective == [[none], [1], [1], [1]]
}
