// The piece that's in the hoop, which is kept in the browser.
import storage
import extra/undo { History }
import ../rules/run { front_of }
import ../sketch/design { Design }
import ../sketch/needlework { runs_of }
import ../sketch/patterns
import ../sketch/stroke { Stroke }

var history = History<Design>.new(max_steps: 200)

// Earlier versions of the page kept the piece in :local, where a crash can take a minute of work.
live saved_earlier = storage.slot("design", Design { strokes: patterns.sprig() })

// Undoing past another tab's change would erase that too.
live saved =
  storage.slot("design", @saved_earlier.value, area: :unsent, on.outside_change: @history.clear())

pub live design = @saved.value
pub live runs_by_stroke = @design.runs_by_stroke()
pub live runs = @runs_by_stroke.flatten()
pub live front = front_of(@runs)
pub live can_undo = @history.can_undo()
pub live can_redo = @history.can_redo()

pub fn add(strokes: [Stroke]) {
  sewn = strokes.filter(stroke => not runs_of(stroke).is_empty())
  if sewn.is_empty() { return }
  take_step(design => design.strokes.extend(sewn))
}

// This takes the stroke and not its position, which another tab may have changed.
pub fn unpick(stroke: Stroke) {
  take_step(design => {
    if design.strokes.find_last_where(it => it == stroke) is some(position) {
      _ = design.strokes.remove(position)
    }
  })
}

pub fn replace_with(next: Design) { take_step(design => design = copy next) }

pub fn undo() {
  revise(design => { @history.undo(edit design) })
}

pub fn redo() {
  revise(design => { @history.redo(edit design) })
}

fn take_step(make_change: fn(edit Design)) {
  revise(design => {
    make_change(edit design)
    if design != @design { @history.record(@design) }
  })
}

// Every change is saved by this. A tab that was frozen hasn't heard of other tabs' changes, so it
// reads the piece again first.
fn revise(make_change: fn(edit Design)) {
  @saved.read_again()
  var next = copy @design
  make_change(edit next)
  if next != @design { @saved.set(next) }
}
