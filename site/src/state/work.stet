// The piece that's in the hoop, and every change that can be made to it.
import ../rules/run { front_of }
import ../sketch/design { Design }
import ../sketch/needlework { runs_of }
import ../sketch/stroke { Stroke }
import ./history
import ./recovery
import ./stored
import ./unread

pub live design = stored.design
pub live runs_by_stroke = @design.runs_by_stroke()
pub live runs = @runs_by_stroke.flatten()
pub live front = front_of(@runs)

pub fn add(strokes: [Stroke]) {
  sewn = strokes.filter(stroke => not runs_of(stroke).is_empty())
  if sewn.is_empty() { return }
  take_step(design => design.strokes.extend(sewn))
}

// This takes the stroke and not its position, which another tab may have changed.
pub fn unpick(stroke: Stroke) {
  take_step(design => {
    if design.strokes.find_last_where(it => it == stroke) is some(position) {
      _ = design.strokes.remove(position)
    }
  })
}

pub fn replace_if_unchanged(outgoing: Design, next: Design) -> Bool {
  var is_unchanged = false
  take_step(design => {
    is_unchanged = design == outgoing
    if is_unchanged { design = copy next }
  })

  is_unchanged
}

pub fn undo() { revise(design => history.go_back(edit design)) }
pub fn redo() { revise(design => history.go_forward(edit design)) }

fn take_step(make_change: fn(edit Design)) {
  revise(design => {
    make_change(edit design)
    if design != @design { history.record(@design) }
  })
}

// Every change is saved by this. One that comes just as the page opens is ignored.
fn revise(make_change: fn(edit Design)) {
  if not recovery.is_over() { return }
  read_again()
  var next = copy @design
  make_change(edit next)
  if next != @design { stored.save(next) }
}

// A tab that was frozen hasn't heard of other tabs' changes.
pub fn read_again() {
  stored.read_again()

  // A save may follow at once, before the notice's own task has had a turn.
  unread.notice_if_unreadable()
}
