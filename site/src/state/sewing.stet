// How far the needle has got. The design is always saved whole, and this only says how much of it
// to show.
import ../rules/stitch { Stitch }
import ../sketch/design { Design }
import ../sketch/stroke { Stroke }
import ./back
import ./starting_over
import ./steps
import ./work

// A replay follows the plan's order, and can be watched from either side. Otherwise the needle is
// catching up with what was sketched. `done` counts stitches, and `pace` is how many a second.
data Progress { is_replay: Bool, done: F64, pace: F64 }

// This is none while the needle is at rest.
var progress: Progress? = none

pub live is_replaying = @progress?.is_replay == true
pub live is_busy = @progress is not none
pub live stitches = if @is_replaying or steps.is_open { back.plan.stitches } else { work.front }

pub live sewn_count = match @progress {
  some(progress) => progress.done.to_int_clamped(0, @stitches.size)
  none if steps.is_open => steps.sewn_count
  none => @stitches.size
}

// The stitch that's being made, and how much of it is done.
pub live under_needle = stitch_in_progress()

fn stitch_in_progress() -> (Stitch, F64)? {
  share = (try @progress).done.floor_mod(1.0)
  (try @stitches.get(@sewn_count), share)
}

pub fn add(strokes: [Stroke]) {
  stop_replay()
  already = @sewn_count
  work.add(strokes)
  catch_up_from(already)
}

pub action start_over(design: Design) {
  restart if running

  if await starting_over.begin(design) { catch_up_from(0) }
}

fn catch_up_from(done: Int) {
  if steps.is_open or Window.matches_media("(prefers-reduced-motion: reduce)") { return finish() }
  pace = max(45.0, F64(work.front.size - done) / 4.0)
  @progress = Progress { is_replay: false, done: F64(done), pace }
}

pub fn toggle_replay() {
  if @is_replaying { return finish() }
  @progress = Progress { is_replay: true, done: 0.0, pace: max(12.0, F64(work.front.size) / 20.0) }
}

pub fn stop_replay() {
  if @is_replaying { finish() }
}

pub fn finish() { @progress = none }

task sew_on_arrival { catch_up_from(0) }

task sew {
  run while @is_busy

  var last_frame = await Window.next_frame()
  while @sewn_count < @stitches.size {
    now = await Window.next_frame()

    // A hidden tab gets no frames, so a long gap counts as a short one.
    if edit @progress is some(progress) {
      progress.done += progress.pace * min(now - last_frame, 250.0) / 1000.0
    }

    last_frame = now
  }

  finish()
}
