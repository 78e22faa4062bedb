// Which side is up, and how the thread is routed across the back.
import ../rules/plan { Plan }
import ../rules/route { Habits }
import ./hand
import ./work

pub var is_up = false

pub live habits = Habits { allowance: 100, is_tidy: false }
pub live plan = Plan(work.runs, @habits)

pub fn flip() {
  hand.drop_stroke()
  @is_up = not @is_up
}
