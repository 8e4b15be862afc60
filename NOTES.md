# Notes
README.md explains turns, holders, the longer holds and the current turn. In a plan that uses the longer holds, "holder" and "held" go by those in every rule here.

## Rules that must always hold
1. No department has more apprentices than places in any week, and nobody is in two departments at once.
2. Nobody is placed during trade school, or from the week of their exam on.
3. Nobody enters a department, even as an elective, before completing its prerequisites.
4. Nobody goes a week without required training, or loses a place that they hold, unless each place there went to someone who comes before them in the order of places below. A place that's held for someone at school has gone to them.
5. An elective never takes a place that another apprentice could use to cover an unmet requirement.
6. Every required week is either planned or reported as missed, and none counts twice.
7. If the plan says that more places would prevent missed weeks, then planning again with those places does prevent them.
8. A free apprentice who may enter a department, still wishes for it and has time for a whole turn only gets a lower wish, or none, if it's full in some week of that turn. Each of its places is then in a required turn, held for someone at school, kept for a different apprentice who could use it, or in an elective turn that was already under way or went to someone who is ahead of them for that department.
9. Entries are refused exactly when they have one of the mistakes listed below.
10. No required turn is shorter than its department's shortest turn, unless it completes the requirement, the exam ends it, or someone with no time to spare needs the place. A current turn is held just like one that the plan began, but also gives way to rules 1 and 3: if the department starts with more holders than places, or a prerequisite is still owed.
11. An elective turn only begins if all of it fits, and is never broken. It's only shorter than the shortest turn if it completes the wish.
12. Nobody with the next exam waits, and nobody takes a held place, if allowed moves would find them an open one. A move is allowed if it's between open places, isn't of a holder, and puts out nobody who comes first.
13. No plan misses more weeks than it would with the shortest turns raised to the required weeks.

## Other rules
### Required turns
- The *order of places* in a department has six groups: its holders with no time to spare who are at work; such holders at school; others with no time to spare; its other holders at work; its other holders at school; everyone else.
- Within a group, the more *urgent* comes first. That's whoever has less time to spare, then the earlier exam, then whoever had a required turn the week before, and then whoever was entered first. Nobody counts as placed in the week before the start. This goes for someone who can't finish in any case too, even if it costs a place to someone who would just have made it.
- Someone with no time to spare only takes a held place if they can't get another that week.
- A hold ends once the holder owes nothing there, or has no week at work left. A required turn may begin even if the exam will cut it short.
- A turn ends in the first week at work that isn't a required one in its department, and the apprentice may train elsewhere that week. So a holder at school whose place is taken is still a holder on their return. Required and elective weeks are separate turns, and completed weeks belong to none, apart from those of a current turn.
- An apprentice who could go to several departments is moved to another of them if that lets someone else train too. But if the whole plan misses fewer weeks that way, they're only moved for someone with the next exam, or who would otherwise take a held place. The *next exam* is in the earliest exam week of all who could have a required turn that week.
- If a week's first choice of departments overlooks a move, the most urgent apprentice whom it would help gets it, with the fewest moves. Someone less urgent is only put out if those moves can't reach an empty place. A place that a move frees goes by the order of places, so it may go to someone else who was waiting for it.

### Electives
- An apprentice's own required turns come before their wishes, however far off their exam is.
- An elective turn is for the shortest turn, or what's left of the wish if that's less. The apprentice has time for it if they have that many weeks at work before the exam, with no required turn among them. It takes its place from its first week to its last, school weeks included. A wish that doesn't fit is passed over for the next.
- Each week, a department keeps one empty place for each apprentice who falls behind, could cover a required week there that week, and isn't placed in it. That's what "could use" means in rules 5 and 8. To *fall behind* is to miss a week in any department that has places, and whose listed prerequisites the apprentice completes. Someone who could use several departments has one place kept in each. Only the empty places that are neither kept nor held go to electives.
- Whoever has gone longest without an elective in a department is *ahead* for it. Never having had one there in this plan counts as longest, and required weeks don't count. A rotation breaks ties. It begins in the order that the apprentices were entered, and whoever has any elective in a week moves to the back. Someone who is away, busy or turned down keeps their position in it.
- If several ways of sharing a week keep rule 8, the plan takes the one in which everyone's wish is at least as high as in any of the others.

### The entries
- Completed weeks beyond the required ones are ignored, and don't count against a wish.
- Names are compared without regard to case or to spaces at their ends.
- These entries are refused: JSON that doesn't have the fields in README.md, an unknown field, a start that isn't a Monday, a blank or repeated name, a department whose name is "trade school" or "no placement" or ends in "(elective)", a shortest turn of 0, an unknown department or one that's listed twice, prerequisites that go in a circle or have no required weeks, an exam before the start or 520 weeks or more after it, an absence that ends before it begins, and a `current_turn` whose weeks are 0 or more than `completed` gives for its department.

### The advice
- A department is only named as helping on its own if its extra places would all be filled in some week. A place that's held for someone at school counts as filled.
