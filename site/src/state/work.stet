// The piece that's in the hoop, which is kept in the browser.
import storage
import ../rules/run { front_of }
import ../sketch/design { Design }
import ../sketch/needlework { runs_of }
import ../sketch/patterns
import ../sketch/stroke { Stroke }

live saved = storage.slot("design", Design { strokes: patterns.sprig() })

pub live runs = @saved.value.runs()
pub live front = front_of(@runs)

pub fn add(stroke: Stroke) {
  if runs_of(stroke).is_empty() { return }
  @saved.change(design => design.strokes.push(stroke))
}
