// Which side is up, and how the thread is routed across the back.
import storage
import ../rules/floss { Floss }
import ../rules/habits { Allowance, Longest, Spare, starting_habits }
import ../rules/plan { Plan }
import ./work

pub const turn_time = 900ms

pub var is_up = false

live saved_habits = storage.slot("habits", starting_habits)
pub live habits = @saved_habits.value
pub live plan = Plan(work.runs, @habits)

// Every page test checks this after each event.
tested claim @plan.habits == @habits

var picked: Floss? = none

// The one color that the back is showing, if any. It's forgotten while the design has none of it.
pub live followed = if work.front.any(stitch => stitch.floss == @picked) { @picked } else { none }

// This runs for as long as the hoop is turning.
pub action flip() {
  restart if running

  @is_up = not @is_up
  if @is_up { @picked = none }
  await sleep(turn_time)
}

pub fn read_again() { @saved_habits.read_again() }

pub fn set_allowance(allowance: Allowance) {
  @saved_habits.change(habits => habits.allowance = allowance)
}

pub fn set_longest(longest_cm: Longest) {
  @saved_habits.change(habits => habits.longest_cm = longest_cm)
}

pub fn set_spare(spare_cm: Spare) { @saved_habits.change(habits => habits.spare_cm = spare_cm) }

pub fn set_tidy(is_tidy: Bool) { @saved_habits.change(habits => habits.is_tidy = is_tidy) }

pub fn stop_following() { @picked = none }

pub fn toggle_following(floss: Floss) {
  @picked = if @picked == floss { none } else { floss }
}
