// What the training manager enters. It refers to departments by name and to time by dates, and
// nothing in it has been checked yet.
import json { Json }
import time { Date }

pub data Entries {
  start: Date,  // The Monday of the first week to plan.
  departments: List<Department>,
  apprentices: List<Apprentice>,
}

pub data Department {
  name: Text,
  places: u32,              // How many apprentices it can take in a week.
  required_weeks: u32 = 0,  // How long every apprentice has to spend here.
  prerequisites: List<Text> = [],
  shortest_turn: u32 = 1,  // In weeks at work. It may be more than the required weeks.
}

pub data Apprentice {
  name: Text,
  exam: Date,
  completed: Map<Text, u32> = Map(),  // The weeks spent in each department before the start.
  school: List<Absence> = [],
  wishes: List<Wish> = [],  // The favorite comes first.
  current_turn: RequiredTurn? = none,
}

// The required turn that an apprentice was in during their last week at work before the start, and
// the weeks at work that it has lasted. Those are among their completed weeks.
pub data RequiredTurn { department: Text, weeks: u32 }

// Both days are included.
pub data Absence { from: Date, to: Date }

// A wish for weeks in a department, on top of any that are required there.
pub data Wish { department: Text, weeks: u32 }

pub Entries is Json
