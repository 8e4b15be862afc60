# Apprentice Department Turns
This program plans which apprentice trains in which department of a workshop, week by week, when places are scarce. It puts approaching exams first, and gives the places that are left to the apprentices' wishes, as *electives*. A training manager gets a plan for each apprentice, and advice on where more places would prevent missed training.

## Making a plan
Describe the workshop in a JSON file. This one is examples/workshop.json:

    {
      "start": "2027-01-11",
      "departments": [
        {"name": "Turning", "places": 1, "required_weeks": 3},
        {"name": "Welding", "places": 1, "required_weeks": 3},
        {"name": "Inspection", "places": 2, "required_weeks": 1, "prerequisites": ["Turning"]},
        {"name": "Robotics", "places": 1, "prerequisites": ["Turning"]}
      ],
      "apprentices": [
        {"name": "Ada", "exam": "2027-02-10", "completed": {"Turning": 3}},
        {"name": "Ben", "exam": "2027-02-10", "completed": {"Turning": 3, "Welding": 1},
         "wishes": [{"department": "Robotics", "weeks": 1}]},
        {"name": "Cem", "exam": "2027-04-14",
         "school": [{"from": "2027-02-01", "to": "2027-02-12"}],
         "wishes": [{"department": "Robotics", "weeks": 2}]}
      ]
    }

Build the program, and give it the file. It reads standard input if you name none.

    stet build
    tmp/main examples/workshop.json

It prints this, where the numbers in the middle are weeks:

    Ada, exam on 2027-02-10
      2027-01-11 to 2027-01-17  1  Welding
      2027-01-18 to 2027-01-24  1  Inspection
      2027-01-25 to 2027-02-07  2  Welding

    Ben, exam on 2027-02-10
      2027-01-11 to 2027-01-17  1  Inspection
      2027-01-18 to 2027-01-24  1  Welding
      2027-01-25 to 2027-01-31  1  Robotics (elective)
      2027-02-01 to 2027-02-07  1  no placement
      MISSED                    1  Welding

    Cem, exam on 2027-04-14
      2027-01-11 to 2027-01-31  3  Turning
      2027-02-01 to 2027-02-14  2  trade school
      2027-02-15 to 2027-03-07  3  Welding
      2027-03-08 to 2027-03-14  1  Inspection
      2027-03-15 to 2027-03-28  2  Robotics (elective)
      2027-03-29 to 2027-04-11  2  no placement

    The plan misses 1 week of required training.
    1 more place in Welding would prevent 1 week.
    To prevent all that can be prevented (1 week), add:
      1 more place in Welding

Each "would prevent" line is about one department alone. The places in the last list work together.

The program exits with 0 if every requirement is met, 1 if the plan misses some, 2 for wrong input, and 3 if the output couldn't be written.

| Field | Meaning |
|-|-|
| `start` | The Monday of the first week |
| `departments`: `name`, `places` | How many apprentices it can take in a week |
| `required_weeks` (optional) | How long every apprentice has to spend there |
| `prerequisites` (optional) | Departments whose required weeks have to be completed first |
| `shortest_turn` (optional) | The fewest weeks that a turn there should last. It's 1 if left out, and may be more than the required weeks |
| `apprentices`: `name`, `exam` | All their required weeks are due by the Sunday before the exam |
| `completed` (optional) | The weeks already spent in each department |
| `school` (optional) | Absences for trade school, each with a first and a last day. One day takes its whole week |
| `wishes` (optional) | Extra weeks in departments, with the favorite first |
| `current_turn` (optional) | The required turn that they were in during their last week at work before the start, such as `{"department": "Welding", "weeks": 2}`. Count its weeks in `completed` too |

## How the places are shared
A contested place goes to whoever has the least *time to spare*. That's their weeks at work before the exam, less the weeks that they still owe. An elective goes to whoever has gone longest without one in that department.

A *turn* is an apprentice's consecutive weeks at work in one department. Trade school pauses it, and doesn't count towards it. Someone in a required turn is a *holder* until it has lasted the shortest turn, and also while they owe fewer weeks there than that. A holder isn't moved, and their place stays empty while they're at school, unless someone with no time to spare (zero weeks or less) needs it. Any other required turn can be interrupted. A place that nobody holds is *open*.

In a chain of prerequisites, these *usual holds* can leave a whole class taking turns in the first department. So the required turns are also planned with *longer holds*, which last until the requirement is complete. That plan is used only if it misses fewer weeks in total, and the report doesn't say which one you got. Electives always go by the entered shortest turns. The advice makes the same choice for each number of places that it tries.

When you plan again, enter each apprentice's *current turn*. It's counted on from its entered weeks, and is held like any other, unless they still owe one of the department's prerequisites.

NOTES.md has the finer rules, such as the exact order of places.

## The library
Apart from main.stet, the modules in src/ do no input or output. You can call them from a file beside them:

```stet
import ./entries { Entries }
import ./plan { Plan }
import ./shortages
import ./workshop { Workshop }

pub fn show(entered: Entries) {
  shop = Workshop(entered)  // This fails with a workshop.Mistake if the entries are wrong.
  for each in Plan(shop).individual_plans() {
    Console.print("{each.apprentice}: {each.stretches}, missing {each.missed}")
  }

  for each in shortages.find(shop).remedy { Console.print("{each.department}: +{each.places}") }
}
```

The working code is directly in src/. rota.stet plans the required turns, one_week.stet gives the steps for one week, electives.stet shares what's left, and shortages.stet finds the advice. The proved rules are in src/rules/, the terms that claims use are in src/terms/, and the lemmas are in the folders named proofs.

## What's proved
The proofs begin once the JSON has been read, and end before the plans and the advice are written as text. They cover the runs that finish without a panic.

- **The entries** are planned as they were given. They're refused if they have a mistake that NOTES.md lists, and are otherwise accepted, or refused as a circle of prerequisites.
- **Every plan is possible.** No department has more apprentices than places, and nobody is in two at once. Nobody is placed during trade school, from the week of their exam on, or before completing the listed prerequisites.
- **No week is lost.** Each plan covers every week before that of the exam, and in each department the planned and missed weeks add up to exactly what was owed.
- **The order of places is kept.** An apprentice at work only goes without a required turn if each place that they could use went to someone who comes first, or is held for such a person. The same goes for losing a place that they hold. A holder at work with no time to spare never loses their place while one there stays empty.
- **Room is made.** Nobody with the next exam waits, and nobody takes a held place, if they could have an open one that's empty or went to someone less urgent, even if others have to move between open places for it.
- **Turns stay whole.** A required turn that's still too short goes on in the next week at work, unless it has completed the requirement or someone else with no time to spare has a place there, or holds one from school. A current turn may also end if, at the start, a prerequisite is owed or the department has too few places for its holders. An elective only begins if all of it fits, and is never broken.
- **The longer holds** are only used if they miss fewer weeks. They're always tried, unless the usual ones miss only the weeks that can't fit before the exams.
- **Electives take no needed place.** Anyone who could have covered a requirement with an elective's place has a required turn that week. Places also stay empty for holders at school, and for those who are elsewhere and fall behind, as NOTES.md defines it.
- **Electives are shared fairly.** They go only to those who wished for them, for no more weeks than they wished. Someone who could begin one only gets a lower wish, or none, if in some week of it the places for electives went to turns under way, or to others who are ahead of them. No other sharing of the week that keeps this rule gives anyone a higher wish.
- **The advice is true.** If you add the places of one "would prevent" line and plan again, the plans miss exactly that many weeks fewer in total. With the last list, they miss only the weeks that no places would prevent. That list never has more places than a line that prevents as much. The program tries its advice before giving it, and the proof is that your new plan misses as many weeks as that trial.
- **The command** reports the plans and the advice for the workshop that it read. Apart from `--help`, it exits with 0 or 1 only once the report is written, and with 1 exactly if weeks are missed.

## What's only tested
- Reading the JSON, telling which names are the same, finding circles of prerequisites, and writing the report and the refusals are only tested.
- So is the choice of department when several have room, and of who is moved. Tests check that a week only changes if it overlooked a move, and that juniors with time to wait cost a class with one exam date no more than it gains by the longer holds.
- Tests check that no plan misses more weeks than it would with the shortest turns raised to the required weeks.
- Tests check that planning again from any week finds the same holders, if both plans use the same kind of holds.
- Tests check that each department that would help alone is named with the fewest places, that no number in the last list can be lowered, and that its places get filled.
- It's only tested that the program finishes and doesn't panic. It checks at run time that enough places prevent all that can be prevented, and panics if they don't.

The tests also audit generated workshops of up to nine departments and 24 apprentices against the rules, and follow their advice.

## Limits
**The entries**
- A weekly school day takes every week, so it shouldn't be entered as an absence.
- An exam that is 520 weeks or more after the start is refused. A mistyped year that's nearer than that is planned as entered.
- Weiß and Weiss count as one name. Names that differ only in an invisible character count as two, though they print alike. That also goes for the names that a department can't have.
- Only the prerequisites that a department lists are checked. Someone who is entered as having completed one isn't asked for its prerequisites in turn.

**Required turns**
- The planner doesn't try every plan, so it can miss a week that a cleverer one would fit in. Of 500 tight test workshops that have a complete plan, it finds one for 495.
- The order in which the departments are entered can change the missed weeks.
- Shortest turns can cost required weeks. A place that's held during school trains nobody, and a holder keeps out someone whose exam is nearer until that apprentice has no time to spare.
- A chain of prerequisites can still miss many weeks that a cleverer plan wouldn't. The longer holds are for all departments or none, and have the same costs as shortest turns. Only the total decides, so an apprentice can miss a week that the other plan would have given them.
- Nobody is moved from an open place to a held one so that another can train. That can cost the other apprentice a week, even if neither has time to spare.
- Weeks owed in a department with no places still count against the time to spare. So someone who can't use those weeks can take a place from someone who then misses it.

**Electives**
- Someone who is at school whenever an elective comes free may never get it.
- A turn for a lower wish can cost the favorite.

**Planning again**
- Planning again forgets earlier electives, and may break one off.
- It may also choose the other kind of holds, and the longer ones don't give way to a `current_turn` that's still short. With them, even a long current turn is held. A department can then start with more holders than places, and the short turn can end.

**The advice**
- The advice is about this planner's own plans, so it can ask for places that a cleverer plan wouldn't need. An added place that it didn't advise can even make it miss more.
- After you follow a "would prevent" line, the weeks that are still missed may fall on someone who missed none before.
- The last list may not be the shortest that would do. In about 1 of 20,000 small, tight workshops it names a place that would stay empty. Such a place changes the planner's choices, so the list still works.

## Running times
If nothing is missed, a plan for 300 apprentices over four years takes well under a second. If places are short, the advice takes longer, and nothing is printed until it's done. These times are for four classes over four years, with one department that's far too small, on four cores. Other shortages can take more or less.

| Apprentices | Departments | With short chains of prerequisites | In one long chain |
|-|-|-|-|
| 120 | 12 | 5 s | 6 s |
| 300 | 18 | 50 s | 70 s |
| 600 | 18 | 190 s | 250 s |
