// Who is in line for one week's required turns, and for which places.
import ./places { Choices, Seating, headcounts, is_before, is_queue_of }

pub data Standing {
  hold: Size?,  // The department where the apprentice holds a place.
  is_at_work: Bool,
  time_to_spare: Int,
}

pub fn Standing.has_no_time_to_spare(self) -> Bool { @time_to_spare <= 0 }

// The order of places in a department. Within a group, the queue decides.
pub type Group =
  | holders_at_work_with_no_time_to_spare
  | holders_at_school_with_no_time_to_spare
  | others_with_no_time_to_spare
  | other_holders_at_work
  | other_holders_at_school
  | everyone_else

table group_for(is_holder: Bool, has_no_time_to_spare: Bool, is_at_work: Bool) -> Group {
  true  | true  | true  => :holders_at_work_with_no_time_to_spare
  true  | true  | false => :holders_at_school_with_no_time_to_spare
  false | true  | _     => :others_with_no_time_to_spare
  true  | false | true  => :other_holders_at_work
  true  | false | false => :other_holders_at_school
  false | false | _     => :everyone_else
}

// The apprentice's group in the department where they hold a place, or in any other.
pub fn Standing.group(self, as_holder: Bool) -> Group {
  group_for(as_holder, @has_no_time_to_spare(), @is_at_work)
}

// What the apprentice asks for as a holder.
pub fn Standing.own_place(self) -> Choices {
  if @hold is some(department) { [department] } else { [] }
}

pub type Lineup {
  pub readonly queue: List<Size>,   // Every apprentice, with the most urgent first.
  pub readonly places: List<Size>,  // For each department.
  // The rest are for each apprentice.
  pub readonly standings: [Standing],
  pub readonly choices: List<Choices>,    // Where they could train, so nowhere during school.
  pub readonly may_displace: List<Bool>,  // Whether others are moved to make room for them.
}
  claim is_well_formed(@queue, @standings, @choices, @places)

pub spec fn is_well_formed(
  queue: [Size],
  standings: [Standing],
  choices: [Choices],
  places: [Size],
) -> Bool {
  choices.size == standings.size
    and is_queue_of(queue, standings.size)
    and (every wanted in choices {
      every department in wanted { department < places.size }
    })
    and (every each in standings {
      if each.hold is some(department) { department < places.size }
    })
    and every one, first in standings {
      every other, second in standings {
        if is_before(queue, one, other) { first.time_to_spare <= second.time_to_spare }
      }
    }
}

pub fn Lineup.new(
  take queue: List<Size>,
  standings: [Standing],
  take choices: List<Choices>,
  take places: List<Size>,
  take may_displace: List<Bool>,
) -> Lineup {
  proved require is_well_formed(queue, standings, choices, places)
  claim result.queue == old queue and result.standings == standings
  claim result.choices == old choices and result.places == old places
  claim result.may_displace == old may_displace

  Lineup { queue, places, standings, choices, may_displace }
}

pub fn Lineup.has_holders(self) -> Bool { @standings.any(each => each.hold is not none) }

// For each department, the places that nobody holds.
pub fn Lineup.open_places(self) -> List<Size> {
  claim result.size == @places.size and every department, count in result {
    count == max(
      @places[department]
        - range_list(0, @standings.size).count(each => @standings[each].hold == department),
      0,
    )
  }

  holders = headcounts(@standings.map(each => each.hold), @places.size)
  List<Size>.filled_by(@places.size, at => max(@places[at] - holders[at], 0))
}

// For each department, how many of its holders have time to spare, and so could lose their place.
pub fn Lineup.holders_with_time_to_spare(self) -> List<Size> {
  claim result.size == @places.size and every department, count in result {
    count == range_list(0, @standings.size)
      .count(each => @standings[each].hold == department and @standings[each].time_to_spare > 0)
  }

  headcounts(
    @standings.map(each => if each.has_no_time_to_spare() { none } else { each.hold }),
    @places.size,
  )
}

// Makes each apprentice's seat their first choice. The other choices keep their order, so someone
// who doesn't get that seat falls back on the one that they preferred before.
pub fn Lineup.prefer(edit self, seats: Seating) {
  claim @is_reordered_from(old self)

  for apprentice, edit usable in @choices {
    if usable.size > 1 {
      usable.sort_by(department => seats[apprentice] != department)
    }
  }
}

// Nothing differs but the order of each apprentice's choices.
pub spec fn Lineup.is_reordered_from(self, other: Lineup) -> Bool {
  @queue == other.queue
    and @places == other.places
    and @standings == other.standings
    and @may_displace == other.may_displace
    and every apprentice, usable in @choices {
      every department: Size {
        usable.has(department) == other.choices[apprentice].has(department)
      }
    }
}
