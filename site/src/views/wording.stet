// What's said both on the screen and on paper.
import ../rules/habits { Spare }
import ../rules/step { Step }
import ../rules/usage { in_centimeters }

pub fn what_to_sew(step: Step) -> Text {
  "{step.floss.title}, {step.stitches.size.with_noun("stitch", "stitches")}"
}

pub fn how_to_start(step: Step) -> Text {
  match step.new_thread {
    some(length) => "Start a new thread of {in_centimeters(length)} cm."
    none => "Pick up the waiting thread."
  }
}

pub fn how_to_end(step: Step) -> Str {
  if step.fastens_off { "Fasten off." } else { "Leave the needle waiting." }
}

pub fn what_is_spare(spare_cm: Spare) -> Text {
  if spare_cm == 0 { return "Nothing is added for holding the needle." }
  "Each thread includes {spare_cm} cm for holding the needle."
}
