// These tests run the real main on a simulated machine.
import tasks
import server/scenarios { CommandResult, run_command }

const example: [u8] = embed "../examples/workshop.json"
const example_plan: [u8] = embed "../examples/workshop.txt"

fn with_tool(scene: fn()) {
  scenarios.run(main, autostart: false, files: [("workshop.json", example.utf8_lossy())], scene)
}

// The JSON of a workshop that starts on 2027-01-11, from that of its departments and apprentices.
fn workshop_of(departments: Str, apprentices: Str) -> Text {
  "\{\"start\": \"2027-01-11\", \"departments\": [{departments}], \"apprentices\": [{apprentices}]}"
}

// A workshop where everyone needs two weeks of welding.
fn welding_for(apprentices: Str) -> Text {
  workshop_of(`{"name": "Welding", "places": 1, "required_weeks": 2}`, apprentices)
}

// A workshop with these departments, where Ada is the only apprentice.
fn ada_in(departments: Str, exam: Str) -> Text {
  workshop_of(departments, `{"name": "Ada", "exam": "EXAM"}`.replace("EXAM", exam))
}

// A department with one place, where everyone needs a week.
fn one_week_of(name: Str) -> Text {
  `{"name": "NAME", "places": 1, "required_weeks": 1}`.replace("NAME", name)
}

fn refusal(message: Str) -> CommandResult {
  CommandResult { exit_code: 2, stderr: "turns: {message}\n" }
}

test "the example misses a requirement, so it exits with 1" with scenarios {
  with_tool(() => {
    expect run_command("workshop.json")
      == CommandResult { exit_code: 1, stdout: example_plan.utf8_lossy() }
  })
}

test "a plan that meets every requirement exits with 0, and a name can't forge a line"
    with scenarios {
  stdout = """
    Zoë\u{fffd}Li, exam on 2027-01-25
      2027-01-11 to 2027-01-24  2  Welding

    Every requirement is met.

    """
  with_tool(() => {
    expect run_command("", input: welding_for(`{"name": "Zoë\nLi", "exam": "2027-01-25"}`))
      == CommandResult { stdout }
  })
}

test "weeks that can't fit are told apart from a lack of places" with scenarios {
  stdout = """
    Ada, exam on 2027-01-15
      MISSED  2  Welding

    The plan misses 2 weeks of required training.
    2 weeks can't fit before the exams, whatever the places.

    """
  with_tool(() => {
    expect run_command("", input: welding_for(`{"name": "Ada", "exam": "2027-01-15"}`))
      == CommandResult { exit_code: 1, stdout }
  })
}

test "a named file is planned, with loosely spelled names and an absence across a weekend"
    with scenarios {
  input = `
    {
      "start": "2027-01-11",
      "departments": [
        {"name": "Bench", "places": 1, "required_weeks": 2},
        {"name": "Robotics", "places": 1, "required_weeks": 0, "prerequisites": ["bench "]}
      ],
      "apprentices": [
        {"name": "Ada", "exam": "2027-02-17", "completed": {" BENCH": 1},
         "wishes": [{"department": "robotics", "weeks": 1}],
         "school": [{"from": "2027-01-17", "to": "2027-01-18"}]},
        {"name": "Ben", "exam": "2027-01-13"}
      ]
    }
    `
  stdout = """
    Ada, exam on 2027-02-17
      2027-01-11 to 2027-01-24  2  trade school
      2027-01-25 to 2027-01-31  1  Bench
      2027-02-01 to 2027-02-07  1  Robotics (elective)
      2027-02-08 to 2027-02-14  1  no placement

    Ben, exam on 2027-01-13
      MISSED  2  Bench

    The plan misses 2 weeks of required training.
    2 weeks can't fit before the exams, whatever the places.

    """
  with_tool(() => {
    scenarios.write_file("workshop.json", input)
    expect run_command("workshop.json") == CommandResult { exit_code: 1, stdout }
  })
}

test "shortest turns and current turns are read" with scenarios {
  input = `
    {
      "start": "2027-01-11",
      "departments": [{"name": "Welding", "places": 1, "required_weeks": 3, "shortest_turn": 3}],
      "apprentices": [
        {"name": "Ann", "exam": "2027-03-10", "completed": {"Welding": 1},
         "current_turn": {"department": "Welding", "weeks": 1},
         "school": [{"from": "2027-01-11", "to": "2027-01-15"},
                    {"from": "2027-01-18", "to": "2027-01-22"}]},
        {"name": "Ben", "exam": "2027-03-10"},
        {"name": "Cem", "exam": "2027-03-10", "completed": {"Welding": 3},
         "wishes": [{"department": "Welding", "weeks": 1}]}
      ]
    }
    `
  stdout = """
    Ann, exam on 2027-03-10
      2027-01-11 to 2027-01-24  2  trade school
      2027-01-25 to 2027-02-07  2  Welding
      2027-02-08 to 2027-03-07  4  no placement

    Ben, exam on 2027-03-10
      2027-01-11 to 2027-02-07  4  no placement
      2027-02-08 to 2027-02-28  3  Welding
      2027-03-01 to 2027-03-07  1  no placement

    Cem, exam on 2027-03-10
      2027-01-11 to 2027-02-28  7  no placement
      2027-03-01 to 2027-03-07  1  Welding (elective)

    Every requirement is met.

    """
  with_tool(() => {
    expect run_command("", input: input) == CommandResult { stdout }
  })
}

test "wrong input exits with 2, and prints no plan" with scenarios {
  with_tool(() => {
    expect run_command("x") == refusal(`"x": no such file or folder`)
    expect run_command("", input: "\{") == refusal("must be JSON, but ends too soon")
    expect run_command("", input: welding_for(`{"name": "Ada", "exam": "2027-02-30"}`))
      == refusal(`"apprentices[0].exam": must be a date, such as 2026-01-02`)
    expect run_command("", input: welding_for(`{"name": "Ada", "exam": "2027-02-03", "shool": []}`))
      == refusal(`"apprentices[0]": line 1: shool isn't allowed here. Did you mean school?`)
    expect run_command("", input: welding_for(`{"name": "Ada", "exam": "2026-02-03"}`))
      == refusal("Ada: the exam is before the start")
    expect run_command("", input: welding_for("").replace(`"places": 1`, `"places": -1`))
      == refusal(`"departments[0].places": must be 0 to 4294967295`)
  })
}

test "a department that would pass for another activity is refused" with scenarios {
  with_tool(() => {
    expect run_command("", input: ada_in(one_week_of("no placement"), "2027-02-10"))
      == refusal("the department no placement would pass for another activity in the plans")
    expect run_command("", input: ada_in(one_week_of(" Trade School "), "2027-02-10"))
      == refusal("the department  Trade School  would pass for another activity in the plans")

    twins =
      one_week_of("Welding") + `, {"name": "Welding (Elective)", "places": 1, "required_weeks": 0}`
    expect run_command("", input: ada_in(twins, "2027-02-10"))
      == refusal("the department Welding (Elective) would pass for another activity in the plans")
  })
}

test "prerequisites that go in a circle are refused" with scenarios {
  circle = `
    {"name": "Turning", "places": 1, "required_weeks": 2, "prerequisites": ["Milling"]},
    {"name": "Milling", "places": 1, "required_weeks": 2, "prerequisites": ["Turning"]}
    `
  with_tool(() => {
    expect run_command("", input: ada_in(circle, "2027-02-24"))
      == refusal("the prerequisites go in a circle: Turning needs Milling needs Turning")
  })
}

test "a shortest turn of 0 is refused" with scenarios {
  welding = `{"name": "Welding", "places": 1, "shortest_turn": 0}`
  with_tool(() => {
    expect run_command("", input: ada_in(welding, "2027-02-10"))
      == refusal("Welding: its shortest turn has to be at least 1 week")
  })
}

test "a current turn that's too long, or in an unknown department, is refused" with scenarios {
  annika = welding_for(`
    {"name": "Annika", "exam": "2027-04-07", "completed": {"Welding": 1}, "current_turn": TURN}
    `)
  with_tool(() => {
    expect run_command("", input: annika.replace("TURN", `{"department": "Welding", "weeks": 2}`))
      == refusal("Annika: the current turn has more weeks than are completed in Welding")
    expect run_command("", input: annika.replace("TURN", `{"department": "Weldng", "weeks": 1}`))
      == refusal("Annika: there's no department Weldng")
  })
}

test "an exam that is 520 weeks or more after the start is refused" with scenarios {
  with_tool(() => {
    expect run_command("", input: ada_in(one_week_of("Turning"), each("2207-02-10", "2036-12-29")))
      == refusal("Ada: the exam is 520 weeks or more after the start")
  })
}

test "an exam on the last day that's allowed is planned" with scenarios {
  stdout = """
    Ada, exam on 2036-12-28
      2027-01-11 to 2027-01-17    1  Trade school workshop
      2027-01-18 to 2036-12-21  518  no placement

    Every requirement is met.

    """
  with_tool(() => {
    expect run_command("", input: ada_in(one_week_of("Trade school workshop"), "2036-12-28"))
      == CommandResult { stdout }
  })
}

test "damaged input is refused or planned, without a panic or a hang" (
  position: u16,
  new_byte: u8?,
) {
  var input = copy example
  index = Int(position) % input.size
  if new_byte is some(byte) { input[index] = byte } else { input.truncate(index) }
  given = json.decode_strict<Entries>(input) catch _ { return }
  shop = Workshop(given) catch _ { return }
  _ = tasks.isolated(
    limits: tasks.Limits { cpu: :total(20s), memory: 1 << 29 },
    () => report.text(Plan(shop).individual_plans(), shortages.find(shop)).size,
  )
}
