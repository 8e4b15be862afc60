# Reviews

## 2027-01-09, at 53072fa

### What was tried
- About 50 odd inputs: repeated keys, wrong types and limits in `current_turn`, the largest numbers and dates, control characters, other encodings, a file cut short or given twice, a full disk, and the program piped into itself. Each was planned or refused as it should be.
- 230,000 small, tight workshops and 800 with three classes over three years. A separate program read the printed plans back, and checked each week's places, their order, the holds, the places kept from electives, and whether a move was overlooked. For about 16,000 it also followed the advice. Apart from the bug and the gaps below, all was right, and nothing panicked.
- Planning 24 of the larger workshops again from each of 44 weeks, with `current_turn`. Of 4,073 held turns that the first plan carried on, the new plans broke off 2 (see 4 below).
- Speed: 120 apprentices in 30 departments that are short of places take 6 s.

### Bug: a held place is taken, and the turn broken, though moving others would free an open one
```json
{"start": "2027-01-11",
 "departments": [
  {"name": "Turning", "places": 1, "required_weeks": 4, "shortest_turn": 3},
  {"name": "Welding", "places": 1, "required_weeks": 4, "shortest_turn": 2},
  {"name": "Inspection", "places": 1, "required_weeks": 5},
  {"name": "Milling", "places": 1, "required_weeks": 2, "shortest_turn": 2},
  {"name": "Grinding", "places": 1, "required_weeks": 3, "shortest_turn": 3}],
 "apprentices": [
  {"name": "Ada", "exam": "2027-03-01", "completed": {"Turning": 4, "Inspection": 4, "Milling": 1, "Grinding": 1}},
  {"name": "Ben", "exam": "2027-02-22", "completed": {"Welding": 3, "Inspection": 5, "Milling": 1, "Grinding": 3}},
  {"name": "Cem", "exam": "2027-01-25", "completed": {"Turning": 3, "Welding": 4, "Inspection": 4, "Milling": 2, "Grinding": 2}},
  {"name": "Dee", "exam": "2027-07-19", "completed": {"Turning": 3, "Welding": 2, "Inspection": 1, "Milling": 1, "Grinding": 3},
   "current_turn": {"department": "Welding", "weeks": 1}},
  {"name": "Eva", "exam": "2027-02-01", "completed": {"Turning": 3, "Welding": 4, "Inspection": 5, "Grinding": 3}}]}
```

**The right answer:** Dee holds the place in Welding, and carries on there in the week of 2027-01-11. Ben has no time to spare, but README.md says that such apprentices "only take a held place if they can't get another that week". NOTES.md adds: "Others are moved to find them one, whoever has the next exam". Nobody else holds a place, and the other four all fit into open ones: Ada in Inspection, Ben in Milling, Cem in Grinding and Eva in Turning. Planned on from that week, only the 2 weeks that can't fit before the exams are missed.

**What the program did:** In that week Ben gets Welding, Dee has "no placement", and Grinding stays empty. Dee's turn ends after 1 week, where the shortest is 2. The plan misses 3 weeks, and asks for one more place in Welding.

It also happens to a turn that the plan began: start on 2027-01-04, with the other four at trade school that week, and give Dee 1 completed week of Welding and no `current_turn`. It's rare: 1 of the 230,000 workshops had it, and this example was worked up from that one. The limit in README.md about overlooked moves doesn't cover it, since that's about those with the next exam, and here that's Cem.

### For the owner to decide
Each of these keeps the written rules, but could hurt a user. All were seen. Departments have one place, and "exam in 4" means 4 weeks after the start.

1. **One day of trade school takes the whole week.** An apprentice who is at school every Monday is never placed, and all their weeks "can't fit before the exams". An absence that's entered from the Sunday before also costs a week more.
2. **Someone who can't finish anyway comes first.** Ann owes 6 weeks of Welding and Bob 3, both with the exam in 3. Ann gets all three weeks, so both fall short, though Bob could have finished. Weeks owed in a department with no places do the same: Ann (exam in 6, owing 2 of Welding and 5 there) costs Bob (exam in 2, owing 2 of Welding) a week, though she could have done her Welding after his exam.
3. **Following a "would prevent" line can cost another apprentice a requirement.** The line is about the total. Of Inspection and Robotics, Ann owes 2 and 2 and Bob 0 and 1 (exams in 5), and Cy 2 and 1 and Di 1 and 2 (exams in 3). "1 more place in Inspection would prevent 1 week" is true, but Bob, who missed nothing, then misses his week. 191 of 3,000 tight workshops had such a line. README.md now says so.
4. **Planning again forgets the electives.** Ann and Bob each wish for 6 weeks of Robotics, whose shortest turn is 3. Plan again after week 4, with the wishes lowered: Bob's elective turn is broken off after 1 week, and Ann, who has already had one, is first again. Required turns carry on, but if someone with no time to spare has to take one of two held places, the new plan may pick the other.
5. **A `current_turn` that can't be carried on is dropped without a word.** These are the two open questions in NOTES.md. With two holders entered for one place, one waits 3 weeks in the middle of a turn, and the report only says "Every requirement is met". The same goes for a turn whose prerequisite is still owed. Either may well be a slip in the entries.
6. **The last list can name the wrong department.** Ann (exam in 4) owes 2 weeks of Welding, whose shortest turn is 2, and 2 of Inspection. Bob (exam in 2) owes 1 of Turning and 1 of Welding. Bob misses Welding, though a complete plan exists. The only advice is "1 more place in Turning", where nobody but Bob trains. One more place in Welding would do as well, but isn't named, since it would stay empty too. 9 of 60,000 tight workshops had a place in the list that would stay empty.
7. **Moves for the next exam are overlooked** in 14 of the 800 three-year workshops. In 5 of those, the apprentice who waited goes on to miss a requirement.
8. **Nobody is moved from an open place to a held one,** as the owner has settled. Ann owes 1 week each of Turning and Welding, and Bob 2 of Turning, both with the exam in 2. A junior holds Welding. Ann gets Turning and Bob misses a week, and Ann takes the junior's place a week later anyway.
9. **A place that's held during school costs required weeks.** A junior holds Welding through 4 weeks of school. Two others owe 2 weeks each, with the exam in 4. The place stays empty for 2 weeks and one of them misses both, while without the shortest turn nothing is missed.
10. **Some slips in the entries are planned as entered.** An exam that's typed a year late puts that apprentice last. "Welding" with a zero-width space after it is a second department that prints alike. Someone entered as having completed Welding, but not its prerequisite Turning, goes to Inspection, which needs Welding, before any Turning.

## 2027-01-09, second review, at 91fd922

No new bug was found. The one above is still open. **The owner should read 11 below,** where the rules themselves make a whole class fail.

### What was tried
- Workshops built from a known complete plan. All 1,071 plain rotations of one class were solved. So were 1,147 of 1,200 workshops with three classes. The other 53 had shortest turns and an exam right after the known plan's end, and missed up to 16 weeks. Chains of prerequisites do far worse (11).
- Changing one thing in each of 4,000 workshops. Nothing else changed when the dates were shifted, absences were repeated or shuffled, or an unused department or an apprentice with nothing to plan was added. Wishes never changed a required turn. The order of the entries does matter (13). In all 2,661 last lists, the places did what was promised, and no number could be lowered.
- 200,000 workshops with up to three places in a department and many holders, audited for overlooked moves, also where a less urgent apprentice got the place. Moves were only ever overlooked in plans that move apprentices just for the next exam.
- The library example in README.md, names in other scripts, other ways to write a date, links, pipes, odd file names, and closed input and output.
- Speed with school entered day by day, closed departments, shortest turns and long chains (16).

### The open bug also happens with no place left empty
Add this apprentice to its input:

```json
{"name": "Fay", "exam": "2029-01-08", "completed": {"Turning": 4, "Welding": 4, "Inspection": 5, "Milling": 2}}
```

**The right answer** for the week of 2027-01-11 is the same as above, and Fay waits, since she has 101 weeks to spare and holds nothing. **The program** gives Fay Grinding, and Ben still takes Dee's held place. It now asks for a place in Grinding as well as in Welding. The bug was in 5 of the 200,000 workshops, and 3 of those were of this kind, so a check that only looks for an empty place would miss them.

### For the owner to decide
As above, each of these keeps the written rules, and all were seen. Departments have one place unless it says otherwise.

11. **With a chain of prerequisites, a whole class can fail where there's ample room.** Bench, Turning, Milling and Inspection each have 2 places and 12 required weeks, and each needs the one before. Twelve new apprentices have their exam in 156. Sent through in pairs, all would be done after 108 weeks.
    - **The plan misses 244 weeks. All twelve fall short, nobody ever reaches Inspection, and the advice is to add 7 places to the 8.** Whoever waits loses time to spare, so they all take turns at the Bench, and Turning stands empty for the first 67 weeks.
    - The smallest case tried: two apprentices, exam in 12, owe 4 weeks of Bench and then 4 of Turning. One after the other they'd both finish, but they miss 3 weeks.
    - This follows from giving each week's place to whoever has the least time to spare, so mending it means changing rule 4 in NOTES.md. README.md only warns that the planner "can miss a week", and its 495 of 500 gives no hint of this.
    - With `shortest_turn` set to 12, nothing is missed, but neither the advice nor README.md suggests that. Shortest turns of 4 still miss 182 weeks.
12. **Someone who is at school whenever an elective comes free never gets it.** Robotics has a shortest turn of 4, and all exams are in 24. Cy is entered first, wishes for 4 weeks, and is at school in the first week and every fourth after it. Ann and Bob each wish for 12. They get three turns each, and Cy gets none.
13. **The order of the departments can decide whether a requirement is met.** Ann (exam in 2) owes 1 week each of Turning and Welding, Bob and Cy (exams in 3) 1 of Turning, and Di (exam in 5) 2 of each. With Turning entered first, every requirement is met. With Welding first, Cy misses a week and the advice asks for a place. Reversing the departments changed the missed weeks in 147 of 1,000 three-year workshops, by up to 21. Neither README.md nor NOTES.md says that this order matters.
14. **Closing one required department can stop electives in others.** Turning and Welding each have 2 places and 4 required weeks, and Forge has no places and 1 required week. Ann and Bob are new (exams in 12). Di owes nothing, and wishes for 4 weeks of Welding before her exam in 4. Welding stays empty for those weeks, kept for Ann and Bob, who are in Turning and only miss Forge. With a place in Forge, Di gets her wish.
15. **A lower wish can cost the favorite.** Exams are in 4. Ann wishes for 1 week of Robotics, and Bob for 3 of Robotics and then 4 of Stores, whose shortest turn is 4. Bob is put in Stores for all 4 weeks, while Robotics stands empty for the last 3.
16. **The advice can take minutes, and no plan is printed until it's done.** With 18 departments in one chain, 300 apprentices took 71 s and 600 took 272 s, where README.md gives 20 and 75. Without a chain, 300 took at most 27 s.
17. **A "would prevent" line can be true but useless.** One workshop of 300 was told that 140 more places, in a department that has 14, would prevent 1 of its 517 missed weeks.
18. **Two real names can count as one, and one as two.** Apprentices called Weiß and Weiss are refused as a repeated name. A Turkish department entered as Işık isn't found as IŞIK. Both are refusals, so no plan is wrong.
