// Where the hoop's piece is kept in the browser, which is the same for every tab.
import storage
import ../sketch/design { Design }
import ../sketch/patterns { sprig }
import ./history
import ./old_save

// Undoing past another tab's change would erase that too.
live slot = storage.slot(
  "design",
  Design { strokes: sprig() },
  area: :unsent,
  on.outside_change: history.clear(),
)

// An older version's piece is out of date once anything has been saved here, even what can't be
// read.
live is_empty = @slot.found is none and not @slot.is_unreadable

pub live design = if @is_empty and old_save.design is some(carried_on) {
  carried_on
} else {
  @slot.value
}

pub live is_unreadable = if @is_empty { old_save.is_unreadable } else { @slot.is_unreadable }

pub fn read_again() { @slot.read_again() }

// Text that couldn't be read is moved to another key first.
pub fn save(design: Design) { @slot.set(design) }
