// Short ways to write one week's lineup in tests.
import ./lineup { Lineup, Standing }
import ./places { Choices, new_queue }

pub fn holder(department: Size, time_to_spare: Int = 1, is_at_work: Bool = true) -> Standing {
  Standing { hold: department, is_at_work, time_to_spare }
}

pub fn newcomer(time_to_spare: Int = 1) -> Standing {
  Standing { hold: none, is_at_work: true, time_to_spare }
}

// The queue is in the order of the apprentices' numbers.
pub fn line_up(
  standings: [Standing],
  choices: [Choices],
  places: [Size],
  may_displace: Bool = true,
) -> Lineup {
  count = standings.size
  Lineup(new_queue(count), standings, choices, places, List.filled(count, may_displace))
}
