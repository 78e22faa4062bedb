// What's said in more than one of the screen, the printout and the saved picture.
import ./rules/cloth { millimeter }
import ./rules/habits { Habits, Spare }
import ./rules/plan { Plan }
import ./rules/step { Step }

pub table Choice | label: Str {
  allowance      | "Bare cloth a dark thread may cross"
  longest        | "Longest thread"
  spare          | "Spare for the needle"
  tidy           | "Tidy the back"
}

pub fn Choice.setting(self, habits: Habits) -> Text {
  match self {
    :allowance => "{habits.allowance / millimeter} mm"
    :longest => "{habits.longest_cm} cm"
    :spare => "{habits.spare_cm} cm"
    :tidy => if habits.is_tidy { "yes" } else { "no" }
  }
}

pub fn total_needed(plan: Plan) -> Text { "{in_centimeters(plan.needed_mm())} cm in all" }

pub fn what_to_sew(step: Step) -> Text {
  "{step.floss.title}, {step.stitches.size.with_noun("stitch", "stitches")}"
}

pub fn how_to_start(step: Step) -> Text {
  match step.new_thread_mm {
    some(length_mm) => "Start a new thread of {in_centimeters(length_mm)} cm."
    none => "Pick up the waiting thread."
  }
}

pub fn how_to_end(step: Step) -> Str {
  if step.fastens_off { "Fasten off." } else { "Leave the needle waiting." }
}

pub fn what_is_spare(spare_cm: Spare) -> Text {
  if spare_cm == 0 { return "Nothing is added for holding the needle." }
  "Each thread includes {spare_cm} cm for holding the needle."
}

pub fn in_centimeters(millimeters: Int) -> Text {
  require millimeters >= 0

  "{(millimeters / 10).with_commas()}.{millimeters % 10}"
}

expect [0, 7, 120, 12_345].map(length => in_centimeters(length))
  == ["0.0", "0.7", "12.0", "1,234.5"]
