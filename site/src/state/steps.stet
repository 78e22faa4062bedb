// The route as steps to follow, and the one that the embroiderer has got to.
import storage
import widgets/toasts
import ../rules/bookmark { Bookmark, fingerprint }
import ../rules/step { steps_of }
import ./back
import ./recovery
import ./work

pub var is_open = false

// Routing takes time, so these are read only while the steps are open.
pub live all = steps_of(back.plan)
live route = fingerprint(@all)

// A change to the route leaves this alone, so a slip that's taken back doesn't lose the place.
live bookmark = storage.slot("bookmark", Bookmark {}, area: :unsent)
live marked = @bookmark.value.position_in(@route, @all.size)
pub live has_route_changed = @marked is none and not @bookmark.value.is_blank()

// Steps are counted from 0 here.
pub live position = @marked else 0
pub live current = if @is_open { @all.get(@position) } else { none }

// How many stitches have been made once the current step is done.
pub live sewn_count = @all[..min(@position + 1, @all.size)].sum(step => step.stitches.size)

pub fn open() {
  back.stop_following()
  read_again()
  if @bookmark.value.is_blank() { go_to(0) }
  @is_open = true
}

// Whoever closes the steps has seen that the route changed, and isn't told again.
pub fn close() {
  if @is_open and is_route_current() and @has_route_changed { go_to(0) }
  @is_open = false
}

pub fn go_to(position: Int) {
  if recovery.is_over() and 0 <= position < @all.size and is_route_current() {
    save(Bookmark { route: @route, position })
  }
}

fn save(place: Bookmark) { @bookmark.set(place) }

// Whether the route that's shown is still the route, once this tab has caught up with the others.
fn is_route_current() -> Bool {
  shown = copy @route
  read_again()
  @route == shown
}

// A tab that was frozen hasn't heard of other tabs' changes.
fn read_again() {
  work.read_again()
  back.read_again()
  @bookmark.read_again()
}

// Undo can take the last stroke away, and so can another tab.
task close_when_empty {
  run while @is_open and work.front.is_empty()

  toasts.show("The hoop is empty now, so there are no steps to follow.")
  @is_open = false
}
