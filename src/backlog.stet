// Estimates which departments are the bottlenecks, so that an apprentice who has a choice goes
// there while there's a place.
import ./places { Choices, new_queue }
import ./workshop { Workshop }

// For each apprentice, a score for each department: roughly how many weeks it needs to teach all
// that's due by that apprentice's exam. Those who have no choice to make get an empty list.
pub fn scores(
  shop: Workshop,
  owed: [List<u32>],
  week: Size,
  choices: [Choices],
) -> List<List<F64>> {
  var scores = List.filled(owed.size, List<F64>())
  var due = List.filled(shop.departments.size, 0)
  by_exam = new_queue(owed.size)
    .filter(apprentice => week < shop.apprentices[apprentice].exam_week)
    .sorted_by(apprentice => shop.apprentices[apprentice].exam_week)
  for class in by_exam.chunks_by(apprentice => shop.apprentices[apprentice].exam_week) {
    for apprentice in class {
      for department, weeks in owed[apprentice] { due[department] += weeks }
    }

    // There's no hurry to reach a department that has no places.
    backlogs = List.filled_by(due.size, department => {
      capacity = shop.departments[department].places
      if capacity == 0 { 0.0 } else { F64(due[department]) / F64(capacity) }
    })

    for apprentice in class {
      if choices[apprentice].size < 2 { continue }
      scores[apprentice] = passed_to_prerequisites(shop, owed[apprentice], backlogs)
    }
  }

  scores
}

// A prerequisite scores higher than any department that's waiting for it.
fn passed_to_prerequisites(shop: Workshop, owed: [u32], take scores: List<F64>) -> List<F64> {
  for later in reverse shop.teaching_order {
    if owed[later] == 0 { continue }
    for earlier in shop.departments[later].prerequisites {
      scores[earlier] = max(scores[earlier], scores[later] + F64(owed[earlier]))
    }
  }

  scores
}
