// What the buttons round the hoop do, and the keys that do the same.
import widgets/shortcuts { Command }
import ./state/back
import ./state/hand
import ./state/sewing
import ./state/steps
import ./state/work

pub type Action = flip | undo | redo | replay | open_steps | stop

// This is live, since the claims in app.stet would have to prove that a constant's keys are valid.
pub live commands: List<Command<Action>> = [
  Command { id: :flip, label: "Flip the hoop", keys: "f" },
  Command { id: :undo, label: "Undo", keys: "mod+z" },
  Command { id: :redo, label: "Redo", keys: "mod+shift+z" },
  Command { id: :redo, label: "Redo", keys: "mod+y" },
  Command { id: :stop, label: "Stop", keys: "escape" },
]

// Every command drops a stroke that's half drawn.
pub fn perform(chosen: Action) {
  hand.drop_stroke()

  // A replay can be watched from either side, and the needle skips to the end of anything else.
  if not (sewing.is_replaying and chosen is :flip | :replay) { sewing.finish() }
  match chosen {
    :flip => back.flip()
    :undo => work.undo()
    :redo => work.redo()
    :replay => {
      steps.close()
      sewing.toggle_replay()
    }
    :open_steps => steps.open()
    :stop => {
      if steps.is_open { Window.focus("open-steps") }
      steps.close()
    }
  }
}
