// The piece that's in the hoop, which is kept in the browser.
import storage
import ../rules/run { front_of }
import ../sketch/design { Design }
import ../sketch/patterns

live saved = storage.slot("design", Design { strokes: patterns.sprig() })

pub live runs = @saved.value.runs()
pub live front = front_of(@runs)
