Ada, exam on 2027-02-10
  2027-01-11 to 2027-01-17  1  Welding
  2027-01-18 to 2027-01-24  1  Inspection
  2027-01-25 to 2027-02-07  2  Welding

Ben, exam on 2027-02-10
  2027-01-11 to 2027-01-17  1  Inspection
  2027-01-18 to 2027-01-24  1  Welding
  2027-01-25 to 2027-01-31  1  Robotics (elective)
  2027-02-01 to 2027-02-07  1  no placement
  MISSED                    1  Welding

Cem, exam on 2027-04-14
  2027-01-11 to 2027-01-31  3  Turning
  2027-02-01 to 2027-02-14  2  trade school
  2027-02-15 to 2027-03-07  3  Welding
  2027-03-08 to 2027-03-14  1  Inspection
  2027-03-15 to 2027-03-28  2  Robotics (elective)
  2027-03-29 to 2027-04-11  2  no placement

The plan misses 1 week of required training.
1 more place in Welding would prevent 1 week.
To prevent all that can be prevented (1 week), add:
  1 more place in Welding
