// The piece that's in the hoop, which is kept in the browser.
import storage
import extra/undo { History }
import widgets/dialog
import ../rules/run { front_of }
import ../sketch/design { Design }
import ../sketch/needlework { runs_of }
import ../sketch/patterns
import ../sketch/stroke { Stroke }
import ./recovery
import ./shelf

var history = History<Design>.new(max_steps: 200)

// Earlier versions of the page kept the piece in :local, where a crash can take a minute of work.
live saved_locally = storage.slot("design", sprig())

// Undoing past another tab's change would erase that too.
live saved = storage.slot("design", sprig(), area: :unsent, on.outside_change: @history.clear())

// The copy in :local is out of date once anything has been saved since, even what can't be read.
live has_saved = @saved.found is not none or @saved.is_unreadable
live is_unreadable = if @has_saved { @saved.is_unreadable } else { @saved_locally.is_unreadable }

// This outlasts the next save, which puts the unread text under another key.
pub var shows_unread_notice = false

pub live design = if @has_saved { @saved.value } else { @saved_locally.value }
pub live runs_by_stroke = @design.runs_by_stroke()
pub live runs = @runs_by_stroke.flatten()
pub live front = front_of(@runs)
pub live can_undo = @history.can_undo()
pub live can_redo = @history.can_redo()

fn sprig() -> Design { Design { strokes: patterns.sprig() } }

task tell_of_unread {
  run while @is_unreadable

  @shows_unread_notice = true
}

pub fn dismiss_unread_notice() { @shows_unread_notice = false }

pub fn add(strokes: [Stroke]) {
  sewn = strokes.filter(stroke => not runs_of(stroke).is_empty())
  if sewn.is_empty() { return }
  take_step(design => design.strokes.extend(sewn))
}

// This takes the stroke and not its position, which another tab may have changed.
pub fn unpick(stroke: Stroke) {
  take_step(design => {
    if design.strokes.find_last_where(it => it == stroke) is some(position) {
      _ = design.strokes.remove(position)
    }
  })
}

// Returns false if the old piece stays, because it couldn't be kept and mustn't be lost.
pub fn start_over(next: Design) -> Bool {
  await recovery.wait()

  // The piece may change during either wait, here or in another tab, and is then set aside afresh.
  loop {
    read_again()
    outgoing = copy @design
    if not await shelf.keep(outgoing) and not await agrees_to_lose() { return false }
    if replace_if_unchanged(outgoing, next) { return true }
  }
}

fn agrees_to_lose() -> Bool {
  await dialog.confirm(
    "This piece can't be kept",
    detail: "The browser couldn't store it with your earlier pieces. Replace it anyway?",
    accept: "Replace it",
    is_destructive: true,
  )
}

fn replace_if_unchanged(outgoing: Design, next: Design) -> Bool {
  var is_unchanged = false
  take_step(design => {
    is_unchanged = design == outgoing
    if is_unchanged { design = copy next }
  })

  is_unchanged
}

pub fn undo() {
  revise(design => { @history.undo(edit design) })
}

pub fn redo() {
  revise(design => { @history.redo(edit design) })
}

fn take_step(make_change: fn(edit Design)) {
  revise(design => {
    make_change(edit design)
    if design != @design { @history.record(@design) }
  })
}

// A tab that was frozen hasn't heard of other tabs' changes.
pub fn read_again() {
  @saved.read_again()

  // A save may follow at once, before the task has seen this.
  if @is_unreadable { @shows_unread_notice = true }
}

// Every change is saved by this. One that comes just as the page opens is ignored.
fn revise(make_change: fn(edit Design)) {
  if not recovery.is_over() { return }
  read_again()
  var next = copy @design
  make_change(edit next)
  if next != @design { save(next) }
}

fn save(design: Design) { @saved.set(design) }
