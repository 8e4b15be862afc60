# Notes

## Open questions about the spec
- **Should an apprentice who can't finish in any case still come first?** They have the least time to spare, so they do, as the spec says. That can cost a place to someone who would just have made it.
- **How far does "could use" go in the rule on electives?** It's read widely. A place is also kept from electives while an apprentice who will miss a requirement could train there, even if the plan has that apprentice in another department that week. The place then stays empty.
- **Is trade school taught in blocks?** That's assumed. Places are given by the week, so one day of school takes the whole week, and a weekly school day can't be entered.
- **Do a department's weeks have to be consecutive?** It's assumed that they don't. Someone with less time to spare can interrupt a turn.
- **Does an apprentice have several exams?** Each has one date, by which all their required weeks are due.

## Rules that must always hold
1. No department has more apprentices than places in any week, and nobody is in two departments at once.
2. Nobody is placed during trade school, or from the week of their exam on.
3. Nobody enters a department, even as an elective, before completing its prerequisites.
4. Nobody goes a week without required training while a place that they could use is empty, or held by someone with more time to spare.
5. An elective never takes a place that another apprentice could use to cover an unmet requirement.
6. Every required week is either planned or reported as missed.
7. If the plan says that more places would prevent missed weeks, then planning again with those places does prevent them.

## Other rules
- If two apprentices have the same time to spare, the earlier exam comes first, then whoever had a required turn the week before, then whoever was entered first.
- An apprentice who could go to several departments is moved to another of them if that lets someone else train too.
- An apprentice's own required turns come before their wishes, however far off their exam is.
- The rotation begins in the order that the apprentices were entered. Someone who is away, busy or turned down keeps their position in it.
- Only the prerequisites that a department lists are checked. Someone who is entered as having completed one isn't asked for its prerequisites in turn.
- Completed weeks beyond the required ones are ignored, and don't count against a wish.
- Names are compared without regard to case or to spaces at their ends.
- These entries are refused: an unknown field, a blank or repeated name, an unknown department or one that's listed twice, prerequisites that go in a circle or have no required weeks, an exam before the start, and an absence that ends before it begins.
- A department is only named as helping on its own if its extra places would all be filled in some week.
