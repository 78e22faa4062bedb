// The piece that's in the hoop, which is kept in the browser.
import storage
import extra/undo { History }
import ../rules/run { front_of }
import ../sketch/design { Design }
import ../sketch/needlework { runs_of }
import ../sketch/patterns
import ../sketch/stroke { Stroke }

var history = History<Design>.new(max_steps: 200)

// Undoing past another tab's change would erase that too.
live saved =
  storage.slot("design", Design { strokes: patterns.sprig() }, on.outside_change: @history.clear())

pub live design = @saved.value
pub live runs_by_stroke = @design.runs_by_stroke()
pub live runs = @runs_by_stroke.flatten()
pub live front = front_of(@runs)
pub live can_undo = @history.can_undo()
pub live can_redo = @history.can_redo()

pub fn add(stroke: Stroke) {
  if runs_of(stroke).is_empty() { return }
  @saved.read_again()
  replace_with(Design { strokes: @design.strokes + [stroke] })
}

pub fn unpick(position: Size) {
  replace_with(Design { strokes: @design.strokes[..position] + @design.strokes[position + 1..] })
}

pub fn replace_with(next: Design) {
  if next == @design { return }
  @history.record(@design)
  @saved.set(next)
}

pub fn undo() {
  var earlier = copy @design
  if @history.undo(edit earlier) { @saved.set(earlier) }
}

pub fn redo() {
  var later = copy @design
  if @history.redo(edit later) { @saved.set(later) }
}
