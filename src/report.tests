import time { Date }
import ./plan { Plan, Shortfall, Stretch }
import ./samples { day }
import ./shortages { Bottleneck }
import ./workshop { Workshop }

test "every kind of line, and a department's name can't forge one" {
  forged: Text = "Paint\nEvery requirement is met."
  individual = IndividualPlan {
    apprentice: "Ada",
    exam: day(100),
    stretches: [
      Stretch { activity: :required(forged), from: day(0), to: day(69), weeks: 10 },
      Stretch { activity: :school, from: day(70), to: day(83), weeks: 2 },
      Stretch { activity: :elective("Robotics"), from: day(84), to: day(90), weeks: 1 },
      Stretch { activity: :unplaced, from: day(91), to: day(97), weeks: 1 },
    ],
    missed: [
      Shortfall { department: forged, weeks: 4 },
      Shortfall { department: "Welding", weeks: 7 },
    ],
  }

  found = Shortages {
    missed_weeks: 11,
    unpreventable_weeks: 3,
    bottlenecks: [
      Bottleneck { addition: Addition { department: "Welding", places: 1 }, prevented_weeks: 5 },
      Bottleneck { addition: Addition { department: forged, places: 2 }, prevented_weeks: 1 },
    ],
    remedy: [
      Addition { department: forged, places: 1 },
      Addition { department: "Welding", places: 6 },
    ],
  }

  expect text([individual], found) == """
    Ada, exam on 2027-04-14
      2027-01-04 to 2027-03-14  10  Paint\u{fffd}Every requirement is met.
      2027-03-15 to 2027-03-28   2  trade school
      2027-03-29 to 2027-04-04   1  Robotics (elective)
      2027-04-05 to 2027-04-11   1  no placement
      MISSED                     4  Paint\u{fffd}Every requirement is met.
      MISSED                     7  Welding

    The plan misses 11 weeks of required training.
    3 weeks can't fit before the exams, whatever the places.
    1 more place in Welding would prevent 5 weeks.
    2 more places in Paint\u{fffd}Every requirement is met. would prevent 1 week.
    To prevent all that can be prevented (8 weeks), add:
      1 more place in Paint\u{fffd}Every requirement is met.
      6 more places in Welding

    """
}

// The names come from `label`, so this also covers a new activity, or a new wording of an old one.
test "no department can be named as another activity prints" (other: Activity, is_loud: Bool) {
  var names: List<Text> = [
    if is_loud { " {label(other).upper_ascii()}\u{a0}" } else { label(other) },
  ]
  if other is :required(name) | :elective(name) { names.push(name) }
  expect Workshop(samples.entered(names.map(name => samples.department(name, 1, 1)), [])) fails _
}

fn read_size(word: Str) -> Size { Size(word.to_int() else panic("a number")) }
fn read_date(word: Str) -> Date { Date.parse(word) else panic("a date") }

fn read_activity(words: [Str]) -> Activity {
  match words {
    ["trade", "school"] => :school
    ["no", "placement"] => :unplaced
    [department, "(elective)"] => :elective(department)
    [department] => :required(department)
    else => panic("an activity")
  }
}

// Reads a report whose names are single words.
fn read_back(printed: Str) -> (List<IndividualPlan>, Shortages) {
  var plans = List<IndividualPlan>()
  var found = Shortages { missed_weeks: 0, unpreventable_weeks: 0, bottlenecks: [], remedy: [] }
  for row in printed.lines() {
    words = row.words().list()
    match words[..] {
      [] | ["Every", "requirement", "is", "met."] => {}
      [name, "exam", "on", exam] => plans.push(IndividualPlan {
        apprentice: name.trim_suffix(","),
        exam: read_date(exam),
        stretches: [],
        missed: [],
      })
      [from, "to", to, count, ..] => plans[plans.size - 1].stretches.push(Stretch {
        activity: read_activity(words[4..]),
        from: read_date(from),
        to: read_date(to),
        weeks: read_size(count),
      })
      ["MISSED", count, department] =>
        plans[plans.size - 1].missed.push(Shortfall { department, weeks: read_size(count) })
      ["The", "plan", "misses", count, ..] => found.missed_weeks = read_size(count)
      [count, _, "can't", "fit", ..] => found.unpreventable_weeks = read_size(count)
      [count, "more", _, "in", department, "would", "prevent", prevented, _] =>
        found.bottlenecks.push(Bottleneck {
          addition: Addition { department, places: read_size(count) },
          prevented_weeks: read_size(prevented),
        })
      ["To", _, _, _, _, _, "prevented", count, _, "add:"] => {
        expect read_size(count.trim_prefix("(")) == found.missed_weeks - found.unpreventable_weeks
      }
      [count, "more", _, "in", department] =>
        found.remedy.push(Addition { department, places: read_size(count) })
      else => panic("a line of a report")
    }
  }

  (plans, found)
}

test "the report reads back as the plans and the shortages" (seed: u64, has_classes: Bool) {
  shop =
    Workshop(if has_classes { samples.random_classes(seed) } else { samples.random_entries(seed) })
  plans = Plan(shop).individual_plans()
  found = shortages.find(shop)
  printed = text(plans, found)
  expect read_back(printed) == (plans, found)
  expect printed.contains("Every requirement is met.") == plans.all(each => each.missed.is_empty())
}
