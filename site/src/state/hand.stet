// Follows the pointer over the front of the cloth.
import ../paint/pen { view_radius }
import ../rules/cloth { Point }
import ../sketch/gesture { Gesture }
import ../sketch/picking { stroke_at }
import ../sketch/vector { Vector }
import ./sewing
import ./steps
import ./tools
import ./work

// A finger that taps slides by a few pixels, which is a long way on a small screen.
const slop_pixels = 6.0

pub var gesture: Gesture? = none

// Where the unpicker is, and how far from there it reaches.
var unpicker: (Point, F64)? = none

// The position of the stroke that a press would unpick.
pub live aimed_at = if tools.is_unpicking
    and not steps.is_open
    and @unpicker is some((point, reach)) {
  stroke_at(point, reach, work.runs_by_stroke)
} else {
  none
}

fn units_per_pixel(event: PointerEvent) -> F64 { 2.0 * view_radius / max(event.width, 1.0) }

fn point_of(event: PointerEvent) -> Point {
  from_middle = Vector { x: event.x - event.width / 2.0, y: event.y - event.height / 2.0 }
  (from_middle * units_per_pixel(event)).nearest_point()
}

// A second finger, or a palm, is ignored while the first is drawing.
pub fn press(event: PointerEvent) {
  if steps.is_open { return }
  if event.button != 0 or (@gesture is some(gesture) and gesture.pointer != event.id) { return }
  if tools.is_unpicking { return unpick(event) }
  sewing.stop_replay()
  slop = (slop_pixels * units_per_pixel(event)).to_int_clamped()
  @gesture = Gesture { pointer: event.id, slop, stroke: tools.stroke_from(point_of(event)) }
}

fn aim(event: PointerEvent) {
  @unpicker = (point_of(event), slop_pixels * units_per_pixel(event))
}

fn unpick(event: PointerEvent) {
  aim(event)
  sewing.finish()
  if @aimed_at is some(position) { work.unpick(work.design.strokes[position]) }
}

pub fn leave() { @unpicker = none }

pub fn move(event: PointerEvent) {
  claim work.revise never called

  if tools.is_unpicking { aim(event) }
  if not is_drawing(event) { return }
  if edit @gesture is some(gesture) { gesture.move_to(point_of(event)) }
}

pub fn lift(event: PointerEvent) {
  if not is_drawing(event) { return }
  move(event)
  if @gesture.take() is some(gesture) { sewing.add(gesture.strokes()) }
}

// The browser has taken the pointer away, as for a scroll or a call.
pub fn lose(event: PointerEvent) {
  if is_drawing(event) { drop_stroke() }
}

pub fn drop_stroke() {
  claim work.revise never called

  @gesture = none
}

fn is_drawing(event: PointerEvent) -> Bool { @gesture?.pointer == event.id }

// A button that's let go in another window is never reported.
task drop_on_leaving {
  loop {
    await Window.wait_for(["blur"])
    drop_stroke()
  }
}
