// Short ways to write what's planned and advised in tests.
import ./entries { Entries }
import ./plan { Activity, Plan }
import ./workshop { Workshop }

// A line for each apprentice, with the initial of their department in each week up to the last
// exam. Required turns are in capitals and electives in lower case. Any other week is a dot.
pub fn chart(given: Entries) -> List<Text> {
  shop = Workshop(given)
  Plan(shop).individual_plans().map(individual => {
    marks = individual.stretches.map(stretch => mark(stretch.activity).repeat(stretch.weeks))
    marks.join("").pad_end(shop.week_count(), '.')
  })
}

fn mark(activity: Activity) -> Text {
  match activity {
    :required(department) => department.first_bytes(1)
    :elective(department) => department.first_bytes(1).lower_ascii()
    :school | :unplaced => "."
  }
}
