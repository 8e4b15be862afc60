// These tests run the real main on a simulated machine.
import tasks
import server/scenarios { CommandResult, run_command }

const example: [u8] = embed "../examples/workshop.json"
const example_plan: [u8] = embed "../examples/workshop.txt"

fn with_tool(scene: fn()) {
  scenarios.run(main, autostart: false, files: [("workshop.json", example.utf8_lossy())], scene)
}

// A workshop where everyone needs two weeks of welding.
fn welding_for(apprentice: Str) -> Text {
  `{"start": "2027-01-04", "departments": [{"name": "Welding", "places": 1, "required_weeks": 2}],`
    + `"apprentices": [`
    + apprentice
    + `]}`
}

fn refusal(message: Str) -> CommandResult {
  CommandResult { exit_code: 2, stderr: "turns: {message}\n" }
}

test "the example misses a requirement, so it exits with 1" with scenarios {
  with_tool(() => {
    expect run_command("workshop.json")
      == CommandResult { exit_code: 1, stdout: example_plan.utf8_lossy() }
  })
}

test "a plan that meets every requirement exits with 0, and a name can't forge a line"
    with scenarios {
  stdout = """
    Zoë\u{fffd}Li, exam on 2027-01-18
      2027-01-04 to 2027-01-17  2  Welding

    Every requirement is met.

    """
  with_tool(() => {
    expect run_command("", input: welding_for(`{"name": "Zoë\nLi", "exam": "2027-01-18"}`))
      == CommandResult { stdout }
  })
}

test "weeks that can't fit are told apart from a lack of places" with scenarios {
  stdout = """
    Ada, exam on 2027-01-08
      MISSED  2  Welding

    The plan misses 2 weeks of required training.
    2 weeks can't fit before the exams, whatever the places.

    """
  with_tool(() => {
    expect run_command("", input: welding_for(`{"name": "Ada", "exam": "2027-01-08"}`))
      == CommandResult { exit_code: 1, stdout }
  })
}

test "an apprentice who is behind doesn't close their department to electives" with scenarios {
  input = `{"start": "2027-01-11",`
    + `"departments": [{"name": "Turning", "places": 5, "required_weeks": 6}],`
    + `"apprentices": [{"name": "Ada", "exam": "2027-02-10"},`
    + `{"name": "Ben", "exam": "2027-02-10", "completed": {"Turning": 6},`
    + `"wishes": [{"department": "Turning", "weeks": 3}]}]}`
  stdout = """
    Ada, exam on 2027-02-10
      2027-01-11 to 2027-02-07  4  Turning
      MISSED                    2  Turning

    Ben, exam on 2027-02-10
      2027-01-11 to 2027-01-31  3  Turning (elective)
      2027-02-01 to 2027-02-07  1  no placement

    The plan misses 2 weeks of required training.
    2 weeks can't fit before the exams, whatever the places.

    """
  with_tool(() => {
    expect run_command("", input: input) == CommandResult { exit_code: 1, stdout }
  })
}

test "a shortest turn is planned with, in the advice too" with scenarios {
  input = `{"start": "2027-01-11", "departments": [`
    + `{"name": "Welding", "places": 1, "required_weeks": 4, "shortest_turn": 6}],`
    + `"apprentices": [{"name": "Ada", "exam": "2027-02-10"},`
    + `{"name": "Ben", "exam": "2027-02-17"}]}`
  stdout = """
    Ada, exam on 2027-02-10
      2027-01-11 to 2027-02-07  4  Welding

    Ben, exam on 2027-02-17
      2027-01-11 to 2027-02-07  4  no placement
      2027-02-08 to 2027-02-14  1  Welding
      MISSED                    3  Welding

    The plan misses 3 weeks of required training.
    1 more place in Welding would prevent 3 weeks.
    To prevent all that can be prevented (3 weeks), add:
      1 more place in Welding

    """
  with_tool(() => {
    expect run_command("", input: input) == CommandResult { exit_code: 1, stdout }
  })
}

test "a turn that's under way keeps its place empty during trade school" with scenarios {
  input = `{"start": "2027-01-11", "departments": [`
    + `{"name": "Welding", "places": 1, "required_weeks": 3, "shortest_turn": 3}],`
    + `"apprentices": [{"name": "Ann", "exam": "2027-03-10", "completed": {"Welding": 1},`
    + `"current_turn": {"department": "Welding", "weeks": 1}, "school": [`
    + `{"from": "2027-01-11", "to": "2027-01-15"}, {"from": "2027-01-18", "to": "2027-01-22"}]},`
    + `{"name": "Ben", "exam": "2027-03-10"},`
    + `{"name": "Cem", "exam": "2027-03-10", "completed": {"Welding": 3},`
    + `"wishes": [{"department": "Welding", "weeks": 1}]}]}`
  stdout = """
    Ann, exam on 2027-03-10
      2027-01-11 to 2027-01-24  2  trade school
      2027-01-25 to 2027-02-07  2  Welding
      2027-02-08 to 2027-03-07  4  no placement

    Ben, exam on 2027-03-10
      2027-01-11 to 2027-02-07  4  no placement
      2027-02-08 to 2027-02-28  3  Welding
      2027-03-01 to 2027-03-07  1  no placement

    Cem, exam on 2027-03-10
      2027-01-11 to 2027-02-28  7  no placement
      2027-03-01 to 2027-03-07  1  Welding (elective)

    Every requirement is met.

    """
  with_tool(() => {
    expect run_command("", input: input) == CommandResult { stdout }
  })
}

test "a turn that's under way is planned with, in the advice too" with scenarios {
  input = `{"start": "2027-01-11", "departments": [`
    + `{"name": "Welding", "places": 1, "required_weeks": 3, "shortest_turn": 3}],`
    + `"apprentices": [{"name": "Ben", "exam": "2027-01-27"},`
    + `{"name": "Ann", "exam": "2027-01-27", "completed": {"Welding": 1},`
    + `"current_turn": {"department": "Welding", "weeks": 1}}]}`
  stdout = """
    Ben, exam on 2027-01-27
      2027-01-11 to 2027-01-24  2  no placement
      MISSED                    3  Welding

    Ann, exam on 2027-01-27
      2027-01-11 to 2027-01-24  2  Welding

    The plan misses 3 weeks of required training.
    1 week can't fit before the exams, whatever the places.
    1 more place in Welding would prevent 2 weeks.
    To prevent all that can be prevented (2 weeks), add:
      1 more place in Welding

    """
  with_tool(() => {
    expect run_command("", input: input) == CommandResult { exit_code: 1, stdout }
  })
}

test "two holders with no time to spare take turns in one place" with scenarios {
  input = `{"start": "2027-01-11", "departments": [`
    + `{"name": "Welding", "places": 1, "required_weeks": 4, "shortest_turn": 4}],`
    + `"apprentices": [{"name": "Ann", "exam": "2027-02-24", "completed": {"Welding": 1},`
    + `"current_turn": {"department": "Welding", "weeks": 1},`
    + `"school": [{"from": "2027-01-11", "to": "2027-01-15"},`
    + `{"from": "2027-01-18", "to": "2027-01-22"}, {"from": "2027-01-25", "to": "2027-01-29"}]},`
    + `{"name": "Ben", "exam": "2027-02-24", "completed": {"Welding": 1},`
    + `"current_turn": {"department": "Welding", "weeks": 1},`
    + `"school": [{"from": "2027-02-01", "to": "2027-02-05"},`
    + `{"from": "2027-02-08", "to": "2027-02-12"}, {"from": "2027-02-15", "to": "2027-02-19"}]}]}`
  stdout = """
    Ann, exam on 2027-02-24
      2027-01-11 to 2027-01-31  3  trade school
      2027-02-01 to 2027-02-21  3  Welding

    Ben, exam on 2027-02-24
      2027-01-11 to 2027-01-31  3  Welding
      2027-02-01 to 2027-02-21  3  trade school

    Every requirement is met.

    """
  with_tool(() => {
    expect run_command("", input: input) == CommandResult { stdout }
  })
}

test "no place is kept for those who only miss a closed department" with scenarios {
  input = `{"start": "2027-01-11", "departments": [`
    + `{"name": "Turning", "places": 2, "required_weeks": 4},`
    + `{"name": "Welding", "places": 2, "required_weeks": 4},`
    + `{"name": "Forge", "places": 0, "required_weeks": 1}],`
    + `"apprentices": [{"name": "Ann", "exam": "2027-04-07"},`
    + `{"name": "Bob", "exam": "2027-04-07"},`
    + `{"name": "Di", "exam": "2027-02-10", "completed": {"Turning": 4, "Welding": 4, "Forge": 1},`
    + `"wishes": [{"department": "Welding", "weeks": 4}]}]}`
  stdout = """
    Ann, exam on 2027-04-07
      2027-01-11 to 2027-02-07  4  Turning
      2027-02-08 to 2027-03-07  4  Welding
      2027-03-08 to 2027-04-04  4  no placement
      MISSED                    1  Forge

    Bob, exam on 2027-04-07
      2027-01-11 to 2027-02-07  4  Turning
      2027-02-08 to 2027-03-07  4  Welding
      2027-03-08 to 2027-04-04  4  no placement
      MISSED                    1  Forge

    Di, exam on 2027-02-10
      2027-01-11 to 2027-02-07  4  Welding (elective)

    The plan misses 2 weeks of required training.
    1 more place in Forge would prevent 2 weeks.
    To prevent all that can be prevented (2 weeks), add:
      1 more place in Forge

    """
  with_tool(() => {
    expect run_command("", input: input) == CommandResult { exit_code: 1, stdout }
  })
}

test "or one that needs it, but a place is still kept for anyone else who misses a week"
    with scenarios {
  input = `{"start": "2027-01-11", "departments": [`
    + `{"name": "Turning", "places": 2, "required_weeks": 2},`
    + `{"name": "Welding", "places": 2, "required_weeks": 2},`
    + `{"name": "Forge", "places": 0, "required_weeks": 1},`
    + `{"name": "Hardening", "places": 1, "required_weeks": 1, "prerequisites": ["Forge"]}],`
    + `"apprentices": [{"name": "Ann", "exam": "2027-03-10"},`
    + `{"name": "Bob", "exam": "2027-02-03", "completed": {"Forge": 1, "Hardening": 1}},`
    + `{"name": "Di", "exam": "2027-01-27",`
    + `"completed": {"Turning": 2, "Welding": 2, "Forge": 1, "Hardening": 1},`
    + `"wishes": [{"department": "Welding", "weeks": 2}]},`
    + `{"name": "Eva", "exam": "2027-01-27",`
    + `"completed": {"Turning": 2, "Welding": 2, "Forge": 1, "Hardening": 1},`
    + `"wishes": [{"department": "Welding", "weeks": 2}]}]}`
  stdout = """
    Ann, exam on 2027-03-10
      2027-01-11 to 2027-01-24  2  Turning
      2027-01-25 to 2027-02-07  2  Welding
      2027-02-08 to 2027-03-07  4  no placement
      MISSED                    1  Forge
      MISSED                    1  Hardening

    Bob, exam on 2027-02-03
      2027-01-11 to 2027-01-24  2  Turning
      2027-01-25 to 2027-01-31  1  Welding
      MISSED                    1  Welding

    Di, exam on 2027-01-27
      2027-01-11 to 2027-01-17  1  Welding (elective)
      2027-01-18 to 2027-01-24  1  no placement

    Eva, exam on 2027-01-27
      2027-01-11 to 2027-01-17  1  no placement
      2027-01-18 to 2027-01-24  1  Welding (elective)

    The plan misses 3 weeks of required training.
    1 week can't fit before the exams, whatever the places.
    1 more place in Forge would prevent 2 weeks.
    To prevent all that can be prevented (2 weeks), add:
      1 more place in Forge

    """
  with_tool(() => {
    expect run_command("", input: input) == CommandResult { exit_code: 1, stdout }
  })
}

test "someone with the next exam doesn't wait where a move makes room" with scenarios {
  input = `{"start": "2027-01-11", "departments": [`
    + `{"name": "Turning", "places": 2, "required_weeks": 2},`
    + `{"name": "Welding", "places": 2, "required_weeks": 4},`
    + `{"name": "Inspection", "places": 1, "required_weeks": 2}],`
    + `"apprentices": [{"name": "Ada", "exam": "2027-02-24",`
    + `"completed": {"Turning": 2, "Welding": 2, "Inspection": 2}},`
    + `{"name": "Ben", "exam": "2027-02-10", "completed": {"Turning": 2, "Inspection": 2}},`
    + `{"name": "Cem", "exam": "2027-02-10", "completed": {"Welding": 1, "Inspection": 2}},`
    + `{"name": "Dee", "exam": "2027-02-10", "completed": {"Turning": 1, "Welding": 2}},`
    + `{"name": "Eva", "exam": "2027-02-17", "completed": {"Turning": 1, "Welding": 1}}]}`
  stdout = """
    Ada, exam on 2027-02-24
      2027-01-11 to 2027-02-07  4  no placement
      2027-02-08 to 2027-02-21  2  Welding

    Ben, exam on 2027-02-10
      2027-01-11 to 2027-02-07  4  Welding

    Cem, exam on 2027-02-10
      2027-01-11 to 2027-01-24  2  Welding
      2027-01-25 to 2027-02-07  2  Turning
      MISSED                    1  Welding

    Dee, exam on 2027-02-10
      2027-01-11 to 2027-01-17  1  Turning
      2027-01-18 to 2027-01-24  1  Inspection
      2027-01-25 to 2027-01-31  1  Welding
      2027-02-01 to 2027-02-07  1  Inspection
      MISSED                    1  Welding

    Eva, exam on 2027-02-17
      2027-01-11 to 2027-01-17  1  Inspection
      2027-01-18 to 2027-01-24  1  Turning
      2027-01-25 to 2027-01-31  1  Inspection
      2027-02-01 to 2027-02-14  2  Welding
      MISSED                    1  Welding

    The plan misses 3 weeks of required training.
    3 weeks can't fit before the exams, whatever the places.

    """
  with_tool(() => {
    expect run_command("", input: input) == CommandResult { exit_code: 1, stdout }
  })
}

test "a held place isn't taken where a move frees an open one" with scenarios {
  input = `{"start": "2027-01-11", "departments": [`
    + `{"name": "Turning", "places": 2, "required_weeks": 3, "shortest_turn": 2},`
    + `{"name": "Welding", "places": 1, "required_weeks": 2},`
    + `{"name": "Inspection", "places": 2, "required_weeks": 3}],`
    + `"apprentices": [{"name": "Ada", "exam": "2027-02-17",`
    + `"completed": {"Turning": 2, "Welding": 1}},`
    + `{"name": "Ben", "exam": "2027-02-17", "completed": {"Inspection": 3}},`
    + `{"name": "Cem", "exam": "2027-01-20",`
    + `"completed": {"Turning": 3, "Welding": 1, "Inspection": 2}},`
    + `{"name": "Dee", "exam": "2027-02-24",`
    + `"completed": {"Turning": 2, "Welding": 1, "Inspection": 3},`
    + `"current_turn": {"department": "Turning", "weeks": 1}},`
    + `{"name": "Eva", "exam": "2027-01-27", "completed": {"Turning": 3, "Inspection": 3}}]}`
  stdout = """
    Ada, exam on 2027-02-17
      2027-01-11 to 2027-01-17  1  Inspection
      2027-01-18 to 2027-01-24  1  Turning
      2027-01-25 to 2027-01-31  1  Welding
      2027-02-01 to 2027-02-14  2  Inspection

    Ben, exam on 2027-02-17
      2027-01-11 to 2027-01-31  3  Turning
      2027-02-01 to 2027-02-14  2  Welding

    Cem, exam on 2027-01-20
      2027-01-11 to 2027-01-17  1  Inspection
      MISSED                    1  Welding

    Dee, exam on 2027-02-24
      2027-01-11 to 2027-01-17  1  Turning
      2027-01-18 to 2027-02-14  4  no placement
      2027-02-15 to 2027-02-21  1  Welding

    Eva, exam on 2027-01-27
      2027-01-11 to 2027-01-24  2  Welding

    The plan misses 1 week of required training.
    1 week can't fit before the exams, whatever the places.

    """
  with_tool(() => {
    expect run_command("", input: input) == CommandResult { exit_code: 1, stdout }
  })
}

test "with a chain of prerequisites, places are held for longer if that misses fewer weeks"
    with scenarios {
  input = `{"start": "2027-01-11", "departments": [`
    + `{"name": "Bench", "places": 1, "required_weeks": 4},`
    + `{"name": "Turning", "places": 1, "required_weeks": 4, "prerequisites": ["Bench"]}],`
    + `"apprentices": [{"name": "Ann", "exam": "2027-04-07"},`
    + `{"name": "Bob", "exam": "2027-04-07"}]}`
  stdout = """
    Ann, exam on 2027-04-07
      2027-01-11 to 2027-02-07  4  Bench
      2027-02-08 to 2027-03-07  4  Turning
      2027-03-08 to 2027-04-04  4  no placement

    Bob, exam on 2027-04-07
      2027-01-11 to 2027-02-07  4  no placement
      2027-02-08 to 2027-03-07  4  Bench
      2027-03-08 to 2027-04-04  4  Turning

    Every requirement is met.

    """
  with_tool(() => {
    expect run_command("", input: input) == CommandResult { stdout }
  })
}

test "electives then keep their shortest turns, and get no held place" with scenarios {
  input = `{"start": "2027-01-11", "departments": [`
    + `{"name": "Bench", "places": 1, "required_weeks": 4},`
    + `{"name": "Turning", "places": 1, "required_weeks": 4, "prerequisites": ["Bench"]}],`
    + `"apprentices": [{"name": "Ann", "exam": "2027-04-14",`
    + `"school": [{"from": "2027-01-25", "to": "2027-01-29"}]},`
    + `{"name": "Bob", "exam": "2027-04-14"},`
    + `{"name": "Cem", "exam": "2027-02-10", "completed": {"Bench": 4, "Turning": 4},`
    + `"wishes": [{"department": "Turning", "weeks": 2}]},`
    + `{"name": "Dee", "exam": "2027-02-10", "completed": {"Bench": 4, "Turning": 4},`
    + `"wishes": [{"department": "Turning", "weeks": 2}]},`
    + `{"name": "Eva", "exam": "2027-02-10", "completed": {"Bench": 4, "Turning": 4},`
    + `"wishes": [{"department": "Bench", "weeks": 1}]}]}`
  stdout = """
    Ann, exam on 2027-04-14
      2027-01-11 to 2027-01-24  2  Bench
      2027-01-25 to 2027-01-31  1  trade school
      2027-02-01 to 2027-02-14  2  Bench
      2027-02-15 to 2027-03-14  4  Turning
      2027-03-15 to 2027-04-11  4  no placement

    Bob, exam on 2027-04-14
      2027-01-11 to 2027-02-14  5  no placement
      2027-02-15 to 2027-03-14  4  Bench
      2027-03-15 to 2027-04-11  4  Turning

    Cem, exam on 2027-02-10
      2027-01-11 to 2027-01-17  1  Turning (elective)
      2027-01-18 to 2027-01-24  1  no placement
      2027-01-25 to 2027-01-31  1  Turning (elective)
      2027-02-01 to 2027-02-07  1  no placement

    Dee, exam on 2027-02-10
      2027-01-11 to 2027-01-17  1  no placement
      2027-01-18 to 2027-01-24  1  Turning (elective)
      2027-01-25 to 2027-01-31  1  no placement
      2027-02-01 to 2027-02-07  1  Turning (elective)

    Eva, exam on 2027-02-10
      2027-01-11 to 2027-02-07  4  no placement

    Every requirement is met.

    """
  with_tool(() => {
    expect run_command("", input: input) == CommandResult { stdout }
  })
}

test "and the advice counts on the longer holds" with scenarios {
  input = `{"start": "2027-01-11", "departments": [`
    + `{"name": "Bench", "places": 1, "required_weeks": 4},`
    + `{"name": "Turning", "places": 1, "required_weeks": 4, "prerequisites": ["Bench"]},`
    + `{"name": "Welding", "places": 1, "required_weeks": 2}],`
    + `"apprentices": [{"name": "Ann", "exam": "2027-04-07", "completed": {"Welding": 2}},`
    + `{"name": "Bob", "exam": "2027-04-07", "completed": {"Welding": 2}},`
    + `{"name": "Cem", "exam": "2027-01-27", "completed": {"Bench": 4, "Turning": 4}},`
    + `{"name": "Dee", "exam": "2027-01-27", "completed": {"Bench": 4, "Turning": 4}}]}`
  stdout = """
    Ann, exam on 2027-04-07
      2027-01-11 to 2027-02-07  4  Bench
      2027-02-08 to 2027-03-07  4  Turning
      2027-03-08 to 2027-04-04  4  no placement

    Bob, exam on 2027-04-07
      2027-01-11 to 2027-02-07  4  no placement
      2027-02-08 to 2027-03-07  4  Bench
      2027-03-08 to 2027-04-04  4  Turning

    Cem, exam on 2027-01-27
      2027-01-11 to 2027-01-24  2  Welding

    Dee, exam on 2027-01-27
      2027-01-11 to 2027-01-24  2  no placement
      MISSED                    2  Welding

    The plan misses 2 weeks of required training.
    1 more place in Welding would prevent 2 weeks.
    To prevent all that can be prevented (2 weeks), add:
      1 more place in Welding

    """
  with_tool(() => {
    expect run_command("", input: input) == CommandResult { exit_code: 1, stdout }
  })
}

test "wrong input exits with 2, and prints no plan" with scenarios {
  with_tool(() => {
    expect run_command("x") == refusal(`"x": no such file or folder`)
    expect run_command("", input: "\{") == refusal("must be JSON, but ends too soon")
    expect run_command("", input: welding_for(`{"name": "Ada", "exam": "2027-02-30"}`))
      == refusal(`"apprentices[0].exam": must be a date, such as 2026-01-02`)
    expect run_command("", input: welding_for(`{"name": "Ada", "exam": "2027-02-03", "shool": []}`))
      == refusal(`"apprentices[0]": line 1: shool isn't allowed here. Did you mean school?`)
    expect run_command("", input: welding_for(`{"name": "Ada", "exam": "2026-02-03"}`))
      == refusal("Ada: the exam is before the start")
    expect run_command("", input: welding_for("").replace(`"places": 1`, `"places": -1`))
      == refusal(`"departments[0].places": must be 0 to 4294967295`)
  })
}

// A workshop with these departments, where Ada is the only apprentice.
fn ada_in(departments: Str, exam: Str) -> Text {
  `{"start": "2027-01-11", "departments": [`
    + departments
    + `],`
    + `"apprentices": [{"name": "Ada", "exam": "`
    + exam
    + `"}]}`
}

// A department with one place, where everyone needs a week.
fn one_week_of(name: Str) -> Text { `{"name": "` + name + `", "places": 1, "required_weeks": 1}` }

test "a department that would pass for another activity is refused" with scenarios {
  with_tool(() => {
    expect run_command("", input: ada_in(one_week_of("no placement"), "2027-02-10"))
      == refusal("the department no placement would pass for another activity in the plans")
    expect run_command("", input: ada_in(one_week_of(" Trade School "), "2027-02-10"))
      == refusal("the department  Trade School  would pass for another activity in the plans")

    twins =
      one_week_of("Welding") + `, {"name": "Welding (Elective)", "places": 1, "required_weeks": 0}`
    expect run_command("", input: ada_in(twins, "2027-02-10"))
      == refusal("the department Welding (Elective) would pass for another activity in the plans")
  })
}

test "a shortest turn of 0 is refused" with scenarios {
  welding = `{"name": "Welding", "places": 1, "shortest_turn": 0}`
  with_tool(() => {
    expect run_command("", input: ada_in(welding, "2027-02-10"))
      == refusal("Welding: its shortest turn has to be at least 1 week")
  })
}

test "a current turn that's too long, or in an unknown department, is refused" with scenarios {
  annika = `{"name": "Annika", "exam": "2027-04-07", "completed": {"Welding": 1}, "current_turn": `
  with_tool(() => {
    expect run_command("", input: welding_for(annika + `{"department": "Welding", "weeks": 2}}`))
      == refusal("Annika: the current turn has more weeks than are completed in Welding")
    expect run_command("", input: welding_for(annika + `{"department": "Weldng", "weeks": 1}}`))
      == refusal("Annika: there's no department Weldng")
  })
}

test "an exam that is 520 weeks or more after the start is refused" with scenarios {
  with_tool(() => {
    expect run_command("", input: ada_in(one_week_of("Turning"), each("2207-02-10", "2036-12-29")))
      == refusal("Ada: the exam is 520 weeks or more after the start")
  })
}

test "an exam on the last day that's allowed is planned" with scenarios {
  stdout = """
    Ada, exam on 2036-12-28
      2027-01-11 to 2027-01-17    1  Trade school workshop
      2027-01-18 to 2036-12-21  518  no placement

    Every requirement is met.

    """
  with_tool(() => {
    expect run_command("", input: ada_in(one_week_of("Trade school workshop"), "2036-12-28"))
      == CommandResult { stdout }
  })
}

test "damaged input is refused or planned, without a panic or a hang" (
  position: u16,
  new_byte: u8?,
) {
  var input = copy example
  index = Int(position) % input.size
  if new_byte is some(byte) { input[index] = byte } else { input.truncate(index) }
  given = json.decode_strict<Entries>(input) catch _ { return }
  shop = Workshop(given) catch _ { return }
  _ = tasks.isolated(
    limits: tasks.Limits { cpu: :total(20s), memory: 1 << 29 },
    () => report.text(Plan(shop).individual_plans(), shortages.find(shop)).size,
  )
}
