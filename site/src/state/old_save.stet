// The piece as older versions of the page saved it. They kept it in :local, where a crash can take
// a minute of work. It's only ever read now, and stored.stet carries it on.
import storage
import ../sketch/design { Design }

live slot = storage.slot("design", Design {}, area: :local)

pub live design = @slot.found
pub live is_unreadable = @slot.is_unreadable
