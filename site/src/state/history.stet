// What Undo and Redo go back to. Each tab has its own, which lasts until it's reloaded.
import extra/undo { History }
import ../sketch/design { Design }

var designs = History<Design>.new(max_steps: 200)

pub live can_undo = @designs.can_undo()
pub live can_redo = @designs.can_redo()

pub fn record(before: Design) { @designs.record(before) }
pub fn go_back(edit design: Design) { @designs.undo(edit design) }
pub fn go_forward(edit design: Design) { @designs.redo(edit design) }
pub fn clear() { @designs.clear() }
