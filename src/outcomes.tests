// Short ways to write what's planned and advised in tests.
import ./entries { Entries }
import ./plan { Activity, Plan }
import ./shortages { Addition, Bottleneck, Shortages }
import ./workshop { Workshop }

// A line for each apprentice, with the initial of their department in each week up to the last
// exam. Required turns are in capitals and electives in lower case. Any other week is a dot.
pub fn chart(given: Entries) -> List<Text> {
  shop = Workshop(given)
  Plan(shop).individual_plans().map(individual => {
    marks = individual.stretches.map(stretch => mark(stretch.activity).repeat(stretch.weeks))
    marks.join("").pad_end(shop.week_count(), '.')
  })
}

fn mark(activity: Activity) -> Text {
  match activity {
    :required(department) => department.first_bytes(1)
    :elective(department) => department.first_bytes(1).lower_ascii()
    :school | :unplaced => "."
  }
}

pub fn advice(given: Entries) -> Shortages { shortages.find(Workshop(given)) }

pub fn more(name: Str, count: Size) -> Addition { Addition { department: name, places: count } }

pub fn helps(name: Str, count: Size, prevented_weeks: Int) -> Bottleneck {
  Bottleneck { addition: more(name, count), prevented_weeks }
}

// The advice where the only missed weeks are those that can't fit before the exams.
pub fn no_place_helps(missed_weeks: Int) -> Shortages {
  Shortages { missed_weeks, unpreventable_weeks: missed_weeks, bottlenecks: [], remedy: [] }
}

// The advice where one more place in this department, and in no other, does all that places can.
pub fn one_more_place(name: Str, prevented_weeks: Int, unpreventable_weeks: Int = 0) -> Shortages {
  Shortages {
    missed_weeks: prevented_weeks + unpreventable_weeks,
    unpreventable_weeks,
    bottlenecks: [helps(name, 1, prevented_weeks)],
    remedy: [more(name, 1)],
  }
}
