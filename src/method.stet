// The ways of planning the required turns. None of them always misses the fewest weeks.

pub data Method { holds: Holds, moves: Moves, tactic: Tactic }

// How long a required turn holds its place. The usual holds go by the shortest turn, and the longer
// ones last until the requirement is complete.
//
// In a chain of prerequisites, everyone takes turns in the first department while the later ones
// stand empty. The longer holds send them through one after another.
pub type Holds = usual | longer

// For whom an apprentice is moved to another of their departments. A move lets one more train that
// week, but may take a place that a nearer exam turns out to have needed.
pub type Moves = for_anyone | for_next_exam

// How an apprentice chooses when several of their departments have room.
pub type Tactic = stay_on | bottleneck_first

// Every method, in the order that breaks a tie. The usual holds win one, since they're what was
// entered. Then moving for anyone does, since fewer wait, and then staying on, since it makes for
// longer turns.
pub const methods: [Method; 8] = [
  Method { holds: :usual, moves: :for_anyone, tactic: :stay_on },
  Method { holds: :usual, moves: :for_anyone, tactic: :bottleneck_first },
  Method { holds: :usual, moves: :for_next_exam, tactic: :stay_on },
  Method { holds: :usual, moves: :for_next_exam, tactic: :bottleneck_first },
  Method { holds: :longer, moves: :for_anyone, tactic: :stay_on },
  Method { holds: :longer, moves: :for_anyone, tactic: :bottleneck_first },
  Method { holds: :longer, moves: :for_next_exam, tactic: :stay_on },
  Method { holds: :longer, moves: :for_next_exam, tactic: :bottleneck_first },
]
