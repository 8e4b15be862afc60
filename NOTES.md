# Notes

## Open questions about the spec
- Should the longer holds give way to a `current_turn` that's still shorter than the entered shortest turn? They don't, since the order of places goes by the longer holds, and rule 15 needs that. With them, everyone with a `current_turn` is a holder. So a department can start with more holders than places where it otherwise wouldn't, and rule 11 then lets the short turn end.

## Rules that must always hold
1. No department has more apprentices than places in any week, and nobody is in two departments at once.
2. Nobody is placed during trade school, or from the week of their exam on.
3. Nobody enters a department, even as an elective, before completing its prerequisites.
4. Nobody goes a week without required training, or loses a place that they hold, unless each place there went to someone who comes before them in the order of places below. A place that's held for someone at school has gone to them.
5. An elective never takes a place that another apprentice could use to cover an unmet requirement.
6. Every required week is either planned or reported as missed.
7. If the plan says that more places would prevent missed weeks, then planning again with those places does prevent them.
8. A free apprentice who may enter a department, still wishes for it and has time for a whole turn, only goes without if, in some week of that turn, each of its places is taken, held for someone at school, or kept for a different apprentice who could use it.
9. A free apprentice who has time for a whole turn only goes without that wish, or gets a lower one, if in some week of the turn each of its places for electives went to a turn that was already under way, or to someone who is ahead of them for that department.
10. Entries are refused exactly when they have one of the mistakes listed below.
11. No turn is shorter than its department's shortest turn, unless it completes the requirement or the wish, the exam ends it, or someone with no time to spare needs the place. One that was under way at the start also gives way to rules 1 and 3: if more holders were entered than the department has places, or a prerequisite is still owed.
12. An elective turn only begins if all of it fits, and is never broken.
13. A turn that's under way at the start is held just like one that the plan began, and its earlier weeks count only once towards the requirement.
14. Nobody with the next exam waits, and nobody takes a held place, if allowed moves would find them an open one. A move is allowed if it's between open places, isn't of a holder, and puts out nobody who comes first.
15. No plan misses more weeks than it would with the shortest turns raised to the required weeks.

## Other rules
- A turn is an apprentice's consecutive weeks at work in one department. Trade school pauses it and doesn't count towards it. Required and elective weeks are separate turns, and completed weeks belong to none, apart from those of a `current_turn`.
- A `current_turn` goes on, counted from its entered weeks, if the apprentice's first week at work is a required one in that department. Otherwise it ends there. It's never part of an elective turn.
- A `current_turn` is accepted even if the apprentice still owes one of that department's prerequisites, but they hold nothing. So are entries that give a department more holders than places. The places then go in the usual order, and the other holders' turns end.
- Someone in a required turn holds their place until it has lasted the shortest turn, and while they owe fewer weeks there than that. The hold ends once they owe nothing there, or have no week at work left. A required turn may begin even if the exam will cut it short.
- The required turns are also planned with *longer holds*, as if each shortest turn were at least the department's required weeks. That plan is used only if it misses fewer weeks in total. Every required turn is then held until its requirement is complete, and so is every `current_turn`. "Holder" and "held" in all these rules then go by the longer holds, while electives keep the entered shortest turns. Each trial of more places for the advice makes this choice anew.
- The order of places in a department is: its holders with no time to spare (zero weeks or less) at work; such holders at school; others with no time to spare; its other holders at work; its other holders at school; everyone else. Within each group, less time to spare comes first.
- Someone with no time to spare only takes a held place if they can't get another that week. Others are moved to find them one, whoever has the next exam, but nobody is moved from an open place to a held one.
- A holder at work who gets no place there has ended that turn, and may train elsewhere that week. A holder at school whose place is taken is still a holder on their return.
- An elective turn is for the shortest turn, or what's left of the wish if that's less. The apprentice has time for it if they have that many weeks at work before the exam, with no required turn among them. It takes its place from its first week to its last, school weeks included. A place that's held for someone at school isn't one for electives.
- Each week, a department keeps one empty place for each apprentice who falls behind, could cover a required week there that week, and isn't placed in it. That's what "could use" means in rules 5 and 8. To fall behind is to miss a week in any department that has places, and whose listed prerequisites the apprentice completes. Someone who could use several departments has one place kept in each. A department with fewer empty places keeps them all, and any others go to electives.
- An apprentice who can't finish in any case still comes first, even if that costs a place to someone who would just have made it.
- A department's weeks may be split, so someone with less time to spare can interrupt a turn that isn't held.
- Each apprentice has one exam, by which all their required weeks are due.
- If two apprentices have the same time to spare, the earlier exam comes first, then whoever had a required turn the week before, then whoever was entered first. Nobody counts as placed in the week before the start, even with a `current_turn`.
- An apprentice who could go to several departments is moved to another of them if that lets someone else train too, unless they hold their place. But if the whole plan misses fewer weeks that way, they're only moved for someone with the next exam: the earliest exam week of all who could have a required turn that week.
- If a week's first choice of departments overlooks a move, the most urgent apprentice whom it would help gets it, with the fewest moves. Someone less urgent is only put out if those moves can't reach an empty place. A place that a move frees still goes by the order of places, so it may go to someone else who was waiting for it.
- An apprentice's own required turns come before their wishes, however far off their exam is.
- Whoever has gone longest without an elective in a department is ahead for its elective places. Never having had one there in this plan counts as longest, and required weeks don't count. The rotation breaks ties.
- The rotation begins in the order that the apprentices were entered, and whoever has any elective in a week moves to the back. Someone who is away, busy or turned down keeps their position in it.
- If several ways of sharing a week keep rule 9, the plan takes the one in which everyone's wish is at least as high as in any of the others.
- Completed weeks beyond the required ones are ignored, and don't count against a wish.
- Names are compared without regard to case or to spaces at their ends.
- These entries are refused: JSON that doesn't have the fields in README.md, an unknown field, a start that isn't a Monday, a blank or repeated name, a department whose name is "trade school" or "no placement" or ends in "(elective)", a shortest turn of 0, an unknown department or one that's listed twice, prerequisites that go in a circle or have no required weeks, an exam before the start or 520 weeks or more after it, an absence that ends before it begins, and a `current_turn` whose weeks are 0 or more than `completed` gives for its department.
- A department is only named as helping on its own if its extra places would all be filled in some week. A place that's held for someone at school counts as filled.
- The last list never has more places than a "would prevent" line that prevents as much. Otherwise it may not be the shortest list that would do.
