// Follows the pointer over the front of the cloth.
import ../paint/pen { view_radius }
import ../rules/cloth { Point }
import ../sketch/gesture { Gesture }
import ../sketch/vector { Vector }
import ./sewing
import ./tools

// A finger that taps slides by a few pixels, which is a long way on a small screen.
const slop_pixels = 6.0

pub var gesture: Gesture? = none

fn units_per_pixel(event: PointerEvent) -> F64 { 2.0 * view_radius / max(event.width, 1.0) }

fn point_of(event: PointerEvent) -> Point {
  from_middle = Vector { x: event.x - event.width / 2.0, y: event.y - event.height / 2.0 }
  (from_middle * units_per_pixel(event)).nearest_point()
}

// A second finger, or a palm, is ignored while the first is drawing.
pub fn press(event: PointerEvent) {
  if event.button != 0 or (@gesture is some(gesture) and gesture.pointer != event.id) { return }
  point = point_of(event)
  if not point.is_on_cloth() { return }
  sewing.stop_replay()
  slop = (slop_pixels * units_per_pixel(event)).to_int_clamped()
  @gesture = Gesture { pointer: event.id, slop, stroke: tools.stroke_from(point) }
}

pub fn move(event: PointerEvent) {
  if not is_drawing(event) { return }
  var moved = @gesture else return
  moved.move_to(point_of(event))

  // A very long scribble is sewn in parts, so that none of it is lost.
  if moved.is_full() {
    sewing.add(moved.stroke)
    moved.stroke.points = [point_of(event)]
  }

  @gesture = moved
}

pub fn lift(event: PointerEvent) {
  if not is_drawing(event) { return }
  move(event)
  if @gesture.take() is some(finished) { sewing.add(finished.stroke) }
}

// The browser has taken the pointer away, as for a scroll or a call.
pub fn lose(event: PointerEvent) {
  if is_drawing(event) { drop_stroke() }
}

pub fn drop_stroke() { @gesture = none }

fn is_drawing(event: PointerEvent) -> Bool { @gesture?.pointer == event.id }

// A button that's let go in another window is never reported.
task drop_on_leaving {
  loop {
    await Window.wait_for(["blur"])
    drop_stroke()
  }
}
