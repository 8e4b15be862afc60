#!/usr/bin/env python3
# Runs the built program, $PROGRAM, on large workshops. Each check_ function is one case.
import datetime
import itertools
import json
import os
import re
import subprocess

START = datetime.date(2027, 1, 4)


def date(week, day=0):
    return str(START + datetime.timedelta(weeks=week, days=day))


def workshop(class_size, department_count):
    """Four classes with exams a year apart, each at trade school for four weeks in twelve."""
    names = [f"Department {number}" for number in range(department_count)]
    weeks = 108 // department_count
    departments = [
        {
            "name": name,
            "places": 4 * class_size // department_count + 1,
            "required_weeks": weeks,
            "prerequisites": [names[(number - 1) // 3]] if number else [],
        }
        for number, name in enumerate(names)
    ]
    apprentices = []
    for year in range(4):
        exam = 52 * year + 48
        for number in range(class_size):
            done = names[: (3 - year) * department_count // 4]
            apprentices.append({
                "name": f"Apprentice {year}-{number}",
                "exam": date(exam, 2),
                "completed": {name: weeks for name in done},
                "school": [
                    {"from": date(week), "to": date(week + 3, 4)}
                    for week in range(4 * (year % 3), exam, 12)
                ],
                "wishes": [{"department": names[number % department_count], "weeks": 4}],
            })
    return {"start": date(0), "departments": departments, "apprentices": apprentices}


def call(entries):
    return subprocess.run(
        [os.environ["PROGRAM"]], input=json.dumps(entries), capture_output=True, text=True
    )


def run(entries, exit_code):
    done = call(entries)
    assert done.returncode == exit_code, (done.returncode, done.stderr)
    assert done.stdout.count(", exam on ") == len(entries["apprentices"])
    return done.stdout


def elective_weeks(printed):
    return sum(map(int, re.findall(r" (\d+)  Department \d+ \(elective\)$", printed, re.MULTILINE)))


def turns(printed):
    """Each turn's activity and weeks at work, with those of each plan in a list of their own."""
    plans = []
    for plan in printed.split("\n\n")[:-1]:
        rows = re.findall(r"^  \S+ to \S+ +(\d+)  (.*)$", plan, re.MULTILINE)
        runs = itertools.groupby((row for row in rows if row[1] != "trade school"), lambda row: row[1])
        plans.append([(name, sum(int(weeks) for weeks, _ in run)) for name, run in runs])
    return plans


def follow_advice(entries, printed):
    for count, name in re.findall(r"^  (\d+) more places? in (.*)$", printed, re.MULTILINE):
        next(each for each in entries["departments"] if each["name"] == name)["places"] += int(count)


def check_advice():
    entries = workshop(class_size=30, department_count=12)
    last = entries["departments"][-1]
    last["places"] = 2
    printed = run(entries, exit_code=1)
    assert f"1 more place in {last['name']} would prevent" in printed

    # Following the advice leaves nothing missed.
    follow_advice(entries, printed)
    assert run(entries, exit_code=0).endswith("Every requirement is met.\n")


def check_late_joiner():
    # In a roomy workshop, someone who joins too late to finish costs the others no elective weeks.
    entries = workshop(class_size=30, department_count=12)
    for department in entries["departments"]:
        department["places"] *= 3
    wished = sum(wish["weeks"] for each in entries["apprentices"] for wish in each["wishes"])
    assert elective_weeks(run(entries, exit_code=0)) == wished
    entries["apprentices"].append({"name": "Late joiner", "exam": date(100, 2)})
    assert elective_weeks(run(entries, exit_code=1)) == wished


def check_latest_exams():
    # 600 apprentices want the same 18 departments for the longest plan that's allowed. Their
    # favorite has 20 places for 519 weeks, which makes 17.3 weeks each.
    names = [f"Department {number}" for number in range(18)]
    wishes = [{"department": name, "weeks": 519} for name in names]
    entries = {
        "start": date(0),
        "departments": [{"name": name, "places": 20} for name in names],
        "apprentices": [
            {"name": f"Apprentice {number}", "exam": date(519, 6), "wishes": wishes}
            for number in range(600)
        ],
    }
    printed = run(entries, exit_code=0)
    assert printed.count(f" to {date(518, 6)} ") == 600
    assert elective_weeks(printed) == 18 * 20 * 519
    assert {plan.count("Department 0 ") for plan in printed.split("\n\n")[:-1]} == {17, 18}

    entries["apprentices"][-1]["exam"] = "9999-12-31"
    done = call(entries)
    assert (done.returncode, done.stdout) == (2, "") and "Apprentice 599" in done.stderr


def check_shortest_turns():
    # In a roomy workshop nobody runs out of time to spare, so no turn is broken.
    entries = workshop(class_size=30, department_count=12)
    for department in entries["departments"]:
        department["places"] *= 3
        department["shortest_turn"] = 4
    plans = turns(run(entries, exit_code=0))
    assert min(weeks for plan in plans for name, weeks in plan if name != "no placement") == 4

    # Following the advice leaves nothing missed.
    entries["departments"][-1]["places"] = 2
    follow_advice(entries, run(entries, exit_code=1))
    run(entries, exit_code=0)


def check_long_electives():
    # 600 apprentices contest electives of 1 to 341 weeks, for the longest plan that's allowed.
    shortest = {f"Department {number}": 20 * number + 1 for number in range(18)}
    entries = {
        "start": date(0),
        "departments": [
            {"name": name, "places": 20, "shortest_turn": weeks} for name, weeks in shortest.items()
        ],
        "apprentices": [
            {
                "name": f"Apprentice {number}",
                "exam": date(519, 6),
                "school": [
                    {"from": date(week), "to": date(week + 3, 4)}
                    for week in range(number % 12, 519, 12)
                ],
                "wishes": [{"department": name, "weeks": 519} for name in shortest],
            }
            for number in range(600)
        ],
    }
    given = [turn for plan in turns(run(entries, exit_code=0)) for turn in plan]
    electives = [(name, weeks) for name, weeks in given if name != "no placement"]
    assert len(electives) > 600
    assert all(weeks % shortest[name.removesuffix(" (elective)")] == 0 for name, weeks in electives)


def check_current_turns():
    # 600 apprentices are each one week into a turn, in a department that's open to them.
    entries = workshop(class_size=150, department_count=18)
    for department in entries["departments"]:
        department["places"] *= 5
        department["shortest_turn"] = 4
    for each in entries["apprentices"]:
        name = f"Department {len(each['completed'])}"
        each["completed"][name] = 1
        each["current_turn"] = {"department": name, "weeks": 1}

    # Three more weeks would leave a short rest, so they all stay for the five that they owe.
    plans = turns(run(entries, exit_code=0))
    assert [plan[0] for plan in plans] == [
        (each["current_turn"]["department"], 5) for each in entries["apprentices"]
    ]


def check_chain():
    # 600 new apprentices go through 18 departments, 100 at a time, which takes 138 weeks.
    entries = {
        "start": date(0),
        "departments": [
            {
                "name": f"Department {number}",
                "places": 100,
                "required_weeks": 6,
                "prerequisites": [f"Department {number - 1}"] if number else [],
            }
            for number in range(18)
        ],
        "apprentices": [
            {"name": f"Apprentice {number}", "exam": date(138, 2)} for number in range(600)
        ],
    }
    plans = turns(run(entries, exit_code=0))
    assert {weeks for plan in plans for name, weeks in plan if name != "no placement"} == {6}


def main():
    check_advice()
    check_late_joiner()
    check_latest_exams()
    check_shortest_turns()
    check_long_electives()
    check_current_turns()
    check_chain()


if __name__ == "__main__":
    main()
