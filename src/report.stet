// Writes the individual plans and the shortages as text for the training manager.
import printf
import unicode
import ./plan { Activity, IndividualPlan }
import ./shortages { Addition, Shortages }
import ./terms/dated_plans { missed_weeks }

pub fn text(plans: [IndividualPlan], found: Shortages) -> Text {
  // The closing lines are about the same missed weeks as the plans above them.
  proved require found.missed_weeks == missed_weeks(plans)

  (plans.map(individual_text) + [shortages_text(found)]).join("\n")
}

fn individual_text(individual: IndividualPlan) -> Text {
  var rows = individual.stretches.map(stretch => {
    row: List<Text> = [
      "  {stretch.from} to {stretch.to}",
      "{stretch.weeks}",
      label(stretch.activity),
    ]
    row
  })

  for missed in individual.missed { rows.push(["  MISSED", "{missed.weeks}", missed.department]) }
  line("{individual.apprentice}, exam on {individual.exam}")
    + unicode.format_table(rows, [:left, :right, :left])
}

fn label(activity: Activity) -> Text {
  match activity {
    :required(department) => department
    :elective(department) => "{department} (elective)"
    :school => "trade school"
    :unplaced => "no placement"
  }
}

fn shortages_text(found: Shortages) -> Text {
  if found.missed_weeks == 0 { return line("Every requirement is met.") }
  var out = line("The plan misses {weeks(found.missed_weeks)} of required training.")
  if found.unpreventable_weeks > 0 {
    out += line(
      "{weeks(found.unpreventable_weeks)} can't fit before the exams, whatever the places."
    )
  }

  for each in found.bottlenecks {
    out += line("{more_places(each.addition)} would prevent {weeks(each.prevented_weeks)}.")
  }

  if not found.remedy.is_empty() {
    preventable = found.missed_weeks - found.unpreventable_weeks
    out += line("To prevent all that can be prevented ({weeks(preventable)}), add:")
    for each in found.remedy { out += line("  {more_places(each)}") }
  }

  out
}

fn more_places(addition: Addition) -> Text {
  "{addition.places.with_noun("more place", "more places")} in {addition.department}"
}

fn weeks(count: Int) -> Text { count.with_noun("week", "weeks") }

// A name can't break the line or control the terminal.
fn line(words: Str) -> Text { printf.replace_control_chars(words) + "\n" }
