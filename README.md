# Apprentice Department Turns
Shares a workshop's training places among its apprentices, week by week. A contested place goes to whoever has the least *time to spare*: their weeks at work before their exam, less the weeks that they still owe. Someone who could train in several departments may be given another of them, so that one more apprentice can train that week. A department keeps one empty place for each apprentice who will miss a requirement and could train there that week, but is placed elsewhere. It keeps none if all that they miss is in departments that have no places, or that list a prerequisite which they never complete. The places that are left go to wishes, as electives. Whoever has gone longest without an elective in a department is ahead for it, and a rotation breaks ties. A department can set a shortest turn, so that nobody is sent there for single weeks. You get a plan for each apprentice, and the departments where more places would prevent missed requirements.

## The command
    stet build
    tmp/main examples/workshop.json

It reads standard input if no file is named. [The output](examples/workshop.txt) for [that example](examples/workshop.json) includes:

    Ben, exam on 2027-02-10
      2027-01-11 to 2027-01-17  1  Inspection
      2027-01-18 to 2027-01-24  1  Welding
      2027-01-25 to 2027-01-31  1  Robotics (elective)
      2027-02-01 to 2027-02-07  1  no placement
      MISSED                    1  Welding

    The plan misses 1 week of required training.
    1 more place in Welding would prevent 1 week.
    To prevent all that can be prevented (1 week), add:
      1 more place in Welding

The numbers in the middle are weeks. Each "would prevent" line is about adding places in that department alone. The last list goes together, so it also has departments that only help in combination.

It exits with 0 if every requirement is met, 1 if the plan misses some, 2 for wrong input, and 3 if the output couldn't be written.

| Field | Meaning |
|-|-|
| `start` | The Monday of the first week |
| `departments`: `name`, `places` | How many apprentices it can take in a week. The name can't be "trade school" or "no placement", or end in "(elective)" |
| `required_weeks` (optional) | How long every apprentice has to spend there |
| `prerequisites` (optional) | Departments whose required weeks have to be completed first |
| `shortest_turn` (optional) | The fewest weeks at work that a turn there should last. It's 1 if left out, can't be 0, and may be more than the required weeks |
| `apprentices`: `name`, `exam` | Training ends on the Sunday before the exam, which has to be less than 520 weeks after the start. From 2027-01-11, the last day allowed is 2036-12-28 |
| `completed` (optional) | The weeks already spent in each department, which is how the years differ |
| `school` (optional) | Absences, each with a first and a last day. One day of absence takes its whole week |
| `wishes` (optional) | Extra weeks in departments, with the favorite first |
| `current_turn` (optional): `department`, `weeks` | The required turn that they were in during their last week at work before the start, and the weeks at work that it has lasted. Those have to be from 1 to what `completed` gives for that department |

### Shortest turns
A *turn* is an apprentice's consecutive weeks at work in one department. Trade school pauses it, and doesn't count towards it.

Someone in a required turn *holds* their place until the turn has lasted the shortest turn, and also while they owe fewer weeks there than that. They aren't moved, and while they're at school their place stays empty. Exams still matter most, so each week a department's places go in this order:
1. Its holders with no time to spare (zero weeks or less) who are at work.
2. Its holders with no time to spare who are at school.
3. Others with no time to spare. They only take a held place if they can't get another that week.
4. Its other holders who are at work.
5. Its other holders who are at school.
6. Everyone else.

An elective is given for the shortest turn, or for what's left of the wish if that's less. It only begins if all of it fits, and is then never broken. A wish that doesn't fit is passed over for the next.

**Shortest turns can cost required weeks.** A place that stays empty during school trains nobody, and a holder keeps out someone whose exam is nearer until that apprentice has no time to spare. So a workshop that meets every requirement without them may miss some with them. The advice plans with the shortest turns, and counts a held place as filled.

### Longer holds
Whoever waits loses time to spare. So in a chain of prerequisites, a whole class could take turns in the first department while the later ones stand empty, and all fall short.

The required turns are therefore planned a second time, as if each department's shortest turn were at least its required weeks. A place is then held until the requirement is complete, through trade school too, and so is that of every `current_turn`. **That plan is used only if it misses fewer weeks in total,** and then for the whole workshop. The report doesn't say which one you got.

The order of places then goes by these longer holds, so those with no time to spare still come first. Electives keep the entered shortest turns, and get no held place. The advice makes the same choice for each number of places that it tries.

### Planning again in the middle of a turn
A new plan only knows who is in the middle of a turn if you enter it:

    {"name": "Ann", "exam": "2027-04-07", "completed": {"Turning": 6, "Welding": 2},
     "current_turn": {"department": "Welding", "weeks": 2}}

The turn's weeks are also in `completed`, and don't lower what's owed a second time. Elective turns can't be entered.

From the first week on, Ann holds her place in Welding like any other holder. So she carries on there, and if the plan starts with her trade school, her place stays empty. If her first week at work is a required one in Welding, it's the third week of the same turn. The plan shows nothing before the start, and for ties nobody counts as placed in the week before it.

Someone holds nothing if they owe nothing there, have no week at work left, or still owe one of the department's prerequisites. If a department has more holders than places, its places go in the order above.

## The library
The modules in src/, apart from main.stet, do no input or output. From a file beside them:

```stet
import ./entries { Entries }
import ./plan { Plan }
import ./shortages
import ./workshop { Workshop }

pub fn show(entered: Entries) {
  shop = Workshop(entered)  // This fails with a workshop.Mistake if the entries are wrong.
  for each in Plan(shop).individual_plans() {
    Console.print("{each.apprentice}: {each.stretches}, missing {each.missed}")
  }

  for each in shortages.find(shop).remedy { Console.print("{each.department}: +{each.places}") }
}
```

## What's proved
The proofs begin at the `Entries`, once the JSON has been read, and end at the individual plans and the `Shortages`, before they're written as text. They're about runs that finish without a panic.

**The entries** (src/meaning.stet and `Workshop.new`)
- The `Workshop` has the places, shortest turns, prerequisites, exams, weeks of trade school, wishes, current turns and weeks owed that were entered.
- Entries are refused if they have a wrong start, name, shortest turn, prerequisite, exam, absence or current turn, as NOTES.md lists them. Any others are accepted, or refused as a circle of prerequisites. Finding those circles is only tested.

**The individual plans,** by the names and dates that were entered (src/harms.stet, src/dated.stet and src/plan.stet)
- No department has more apprentices than places on any day, and nobody is in two at once.
- Nobody is placed in a week that has a day of their trade school, or from the week of their exam on.
- The prerequisites that a department lists are completed in earlier weeks, for electives too.
- In each department, an apprentice's planned and missed weeks add up to exactly the required weeks that they hadn't completed. So a current turn's weeks count only once.
- Each plan covers every week from the start until the week of the exam, and shows exactly the turns that the rules below are about.

**Required turns** (src/plan.stet, src/whole_turns.stet and src/promises.stet)

These rules are about who comes first, and when room has to be made. Which department someone gets, and who is moved, is only tested. Here and under Electives, a holder is one by the longer holds if the plan uses those.
- The longer holds are only used if they miss fewer weeks than the entered ones. They're always tried and compared, unless the entered ones miss only the weeks that can't fit before the exams.
- An apprentice at work only goes without a required turn if every department that they could use is full. A holder at work only loses their place if that department is full.
- In both cases, each place there went to someone who comes before them, or is held for such a person at school. The order is by the six groups above, then by less time to spare, then by the ties in NOTES.md.
- Nobody gets a place that's held for someone at school who comes before them.
- A holder at work with no time to spare never loses their place while one in that department stays empty.
- Someone only takes another's held place if, in every department that they could use, the places that nobody holds went to more urgent apprentices.
- Nobody with the next exam waits, and nobody takes a held place, if moving others from one open place to another would find them one that's empty, or that went to someone less urgent. An *open* place is one that nobody holds. The *next exam* is in the earliest exam week of all who could have a required turn that week.
- A turn that's still shorter than the shortest turn goes on in the next week at work, unless it has completed the requirement, or someone else with no time to spare has a place there that week or holds one from school.
- A current turn counts on from its entered weeks, and is held like one that the plan began. So if it's too short or would leave a short rest, it goes on in the first week at work, with the same exceptions. It may also end if, at the start, a prerequisite is owed, or the department has no places or more holders than places.

**Electives** (the same files)

An apprentice is *waiting* for a department if they could begin a turn there that week. That is, they still wish for it, have completed its prerequisites, are at work and in no other turn, and have time for the whole turn. Electives from before the start don't count in these rules.
- Electives go only to those who wished for them, for no more weeks than they wished.
- A turn only begins if the apprentice has time for all of it, and the department has a place for electives in each week from its first to its last. It then goes on in each week at work, and is only shorter than the shortest turn if it completes the wish.
- If an apprentice could have covered a requirement with an elective's place, then they have a required turn that week. If that turn is in another department and they fall behind, the elective's department still has an empty place for them, one for each such apprentice. It also has one for each of its holders who is at school. To *fall behind* is to miss a week in a department that has places, and whose prerequisites they complete. Anyone who goes on to miss a week in the elective's own department has such a place.
- Someone who is waiting for a department only goes without an elective if it's full in some week of their turn. That counts the places that are held for someone at school, or kept empty for another apprentice as in the rule above.
- Someone who is waiting for a department only gets a lower wish, or none, if in some week of their turn all its places for electives went to turns already under way, or to others who are ahead of them there. No other way of sharing the week that keeps this rule would give anyone a higher wish.
- So nobody begins a second turn in a department while someone who has gone longer without one there is waiting for it, and gets a lower wish or none. The exception is a turn that ends sooner than theirs would.

**The advice** (src/following.stet)
- If you add the places of one "would prevent" line to the entries and plan again, the plans miss exactly that many weeks fewer in total. The weeks that are still missed may fall on other apprentices, even on one who missed none before.
- If you add all the places in the last list, the plans miss only the weeks that can't fit before the exams. No places would prevent those.
- The last list never has more places than a "would prevent" line that prevents as many weeks.
- The program tries its advice before it gives it. What's proved is that such a trial misses as many weeks as the plans that you'd get.

**The command** (src/main.stet)
- The plans and the advice that it reports are those of the workshop that it read, and the total that it passes to the closing lines is the sum of the plans' missed weeks.
- Apart from `--help`, it exits with 0 or 1 only once the report has been written, and with 1 exactly if a plan has missed weeks.

## What's only tested
- Reading the JSON, and the wording of refusals. The proofs also take `unicode.name_key`'s word for which names are the same.
- Writing the text (src/report.stet). Generated reports are read back and compared.
- Which department an apprentice gets when several have room, and moving them for someone with a later exam. Also that a week's choice of departments only changes if it overlooked a move, and that this puts out nobody who comes first. One test is that juniors with time to wait cost a class with one exam date nothing, apart from what it gains by the longer holds.
- That the longer holds give the same required turns as entering shortest turns of at least the required weeks, so that no plan misses more weeks than it would with those.
- That a department is named, with the fewest places, whenever more places there alone would help and would be filled.
- That no number in the last list can be lowered, and that its places are used or held. Limits gives a rare exception.
- That planning again from any week, with the current turns entered, begins with the same holders as the first plan had then, as long as both use the longer holds or neither does.
- That consecutive weeks of one activity make a single line.
- That the program always finishes, and doesn't panic. In particular, it's checked at run time that enough places do prevent all that can be prevented, and the program panics if they don't.

Generated workshops of up to nine departments and 24 apprentices, with and without shortest turns, are also audited from their entries to their individual plans, and their advice is followed. So are smaller ones with current turns, and with chains of prerequisites.

## Limits
- An exam that is 520 weeks or more after the start is refused. A mistyped year that's nearer than that is planned as entered.
- The planner doesn't try every possible plan, so it can miss a week that a cleverer arrangement would fit in. Of 500 tight test workshops that have a complete plan, it finds one for 495. Its advice is about its own plans, so it can ask for places that a cleverer plan wouldn't need, and an added place that it didn't advise can even make it miss more.
- A chain of prerequisites can still miss weeks that a cleverer plan wouldn't, and many of them. The longer holds are for all departments or none, leave places empty during trade school, and give way to anyone with no time to spare. They also let a junior keep a place from someone whose exam is nearer. Only the total decides, so an apprentice can miss a week that the other plan would have given them.
- Planning again may choose the other kind of holds. The longer ones don't give way to a `current_turn` that's still short. With them everyone who has a current turn is a holder, so a department can start with more holders than places, and the short turn can then end.
- Nobody is moved from an open place to a held one so that another can train, not even someone with no time to spare, who could take it. That can cost the other apprentice a week, even one who has no time to spare either.
- Weeks owed in a department with no places still count against the time to spare. So someone who can't use those weeks can take a place from someone who then misses it.
- The last list may not be the shortest that would do. It may also name a place that would stay empty, when no better list is found. Such a place helps by changing the planner's choices, so the list still works. That happens in about 1 of 20,000 small, tight workshops.
- Names that differ only in an invisible character are different names, though they print alike. That also goes for the names that a department can't have.
- Only the prerequisites that a department lists are checked. Someone who is entered as having completed one isn't asked for its prerequisites in turn.

If nothing is missed, a plan for 300 apprentices over four years takes well under a second. If places are short, the advice takes longer, and nothing is printed until it's done. These times are for four classes over four years, with one department that's far too small, on four cores. Other shortages can take more or less.

| Apprentices | Departments | With short chains of prerequisites | In one long chain |
|-|-|-|-|
| 120 | 12 | 5 s | 6 s |
| 300 | 18 | 50 s | 70 s |
| 600 | 18 | 190 s | 250 s |

NOTES.md has the finer rules.
