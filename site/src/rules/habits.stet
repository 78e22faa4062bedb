// The four choices that the route is worked out from: their limits, and where they start.
import json { Json }
import ./cloth { centimeter, millimeter }

// The most bare cloth that a dark thread may cross in one carry.
pub const max_allowance = 100 * millimeter
pub type Allowance = Int where 0 <= it <= max_allowance

// The longest thread that the needle takes.
pub const min_longest_cm = 20
pub const max_longest_cm = 100
pub type Longest = Int where min_longest_cm <= it <= max_longest_cm

// What each thread has to hold the needle by. It's snipped off afterward.
pub const max_spare_cm = 10
pub type Spare = Int where 0 <= it <= max_spare_cm

pub const starting_habits = Habits {
  allowance: 10 * millimeter,
  is_tidy: false,
  longest_cm: 50,
  spare_cm: 0,
}

// How an embroiderer likes to work. Older saves lack the two lengths, so those have defaults. A
// save that lacks either of the others isn't read at all.
pub data Habits {
  allowance: Allowance,
  is_tidy: Bool,
  longest_cm: Longest = starting_habits.longest_cm,
  spare_cm: Spare = starting_habits.spare_cm,
}

pub Habits is Json

pub fn Habits.longest(self) -> Int { @longest_cm * centimeter }
pub fn Habits.spare(self) -> Int { @spare_cm * centimeter }
pub fn Habits.untidied(self) -> Habits { Habits { ..self, is_tidy: false } }
