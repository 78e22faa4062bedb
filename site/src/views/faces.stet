// The two sides of the hoop.
import widgets/toasts
import ../paint/marks { Mark }
import ../paint/reverse { marks_by_stitch }
import ../paint/scenes
import ../rules/run { front_of }
import ../sketch/needlework { runs_of }
import ../state/back
import ../state/hand
import ../state/sewing
import ../state/steps
import ../state/work
import ./layer { Layer }

const notice_time = 5s

pub view Front(pixels: Int) {
  live threads = scenes.stitch_marks(sewing.stitches[..sewing.sewn_count])
  live full_parts = hand.gesture?.full_parts else []
  live sketched = @full_parts.map(part => Mark.sketch(front_of(runs_of(part))))
  live in_hand = if hand.gesture is some(gesture) { front_of(runs_of(gesture.stroke)) } else { [] }
  live aimed_at = if hand.aimed_at is some(stroke) {
    front_of(work.runs_by_stroke[stroke])
  } else {
    []
  }

  live guides = if steps.current is some(step) {
    scenes.step_in_front(step)
  } else {
    [Mark.sketch(sewing.stitches[sewing.sewn_count..] + @in_hand), :highlight(@aimed_at)]
      + scenes.needle_in_front(sewing.under_needle)
  }

  <div
    class="face front"
    class.drawable={not steps.is_open}
    class.faded={steps.is_open}
    role="img"
    aria-label="The front of the hoop"
    inert={back.is_up}
    on.pointerdown={hand.press(event)}
    on.pointermove={hand.move(event)}
    on.pointerup={hand.lift(event)}
    on.pointercancel={hand.lose(event)}
    on.pointerleave={hand.leave()}
  >
    <Layer class="frame" pixels={pixels} marks={[:front_frame]}/>
    <Layer class="threads" pixels={pixels} marks={@threads}/>
    // A long scribble's full parts have their own layer, so that a move doesn't paint them again.
    if not @sketched.is_empty() {
      <Layer class="sketched" pixels={pixels} marks={@sketched}/>
    }
    <Layer class="guides" pixels={pixels} marks={@guides}/>
  </div>
}

// However often someone tries to draw here, there's only one notice at a time.
action explain_back() {
  skip if running

  toasts.show("This is the back. Flip the hoop to sketch on the front.", duration: notice_time)
  await sleep(notice_time)
}

pub view Back(pixels: Int) {
  live by_stitch = marks_by_stitch(back.plan, followed: back.followed)
  live threads = @by_stitch[..sewing.sewn_count].flatten()
  live silhouettes = scenes.silhouettes(sewing.stitches[..sewing.sewn_count])
  live guides = if steps.current is some(step) {
    left_behind = @by_stitch[steps.sewn_count - step.stitches.size..steps.sewn_count]
    scenes.step_behind(step, left_behind.flatten())
  } else {
    scenes.needle_behind(sewing.under_needle)
  }

  <div
    class="face back"
    class.faded={steps.is_open}
    role="img"
    aria-label="The back of the hoop"
    inert={not back.is_up}
    on.pointerup={if not steps.is_open { explain_back() }}
  >
    <Layer class="frame" pixels={pixels} marks={[:back_frame]}/>
    <Layer class="silhouettes" pixels={pixels} marks={@silhouettes}/>
    <Layer class="threads" pixels={pixels} marks={@threads}/>
    <Layer class="guides" pixels={pixels} marks={@guides}/>
  </div>
}
