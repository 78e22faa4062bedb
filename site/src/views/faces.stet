// The two sides of the hoop.
import widgets/toasts
import ../paint/marks { Mark }
import ../paint/reverse { marks_by_stitch }
import ../paint/scenes
import ../rules/run { front_of }
import ../sketch/needlework { runs_of }
import ../state/back
import ../state/hand
import ../state/sewing
import ./layer { Layer }

pub view Front(pixels: Int) {
  live threads = scenes.stitch_marks(sewing.stitches[..sewing.sewn_count])
  live in_hand = if hand.gesture is some(gesture) { front_of(runs_of(gesture.stroke)) } else { [] }
  live sketch = Mark.sketch(sewing.stitches[sewing.sewn_count..] + @in_hand)

  <div
    class="face front"
    role="img"
    aria-label="The front of the hoop"
    inert={back.is_up}
    on.pointerdown={hand.press(event)}
    on.pointermove={hand.move(event)}
    on.pointerup={hand.lift(event)}
    on.pointercancel={hand.lose(event)}
  >
    <Layer class="frame" pixels={pixels} marks={[:front_frame]}/>
    <Layer class="threads" pixels={pixels} marks={@threads}/>
    <Layer
      class="guides"
      pixels={pixels}
      marks={[@sketch] + scenes.needle_in_front(sewing.under_needle)}
    />
  </div>
}

pub view Back(pixels: Int) {
  live by_stitch = marks_by_stitch(back.plan, back.habits.is_tidy, followed: back.followed)
  live threads = @by_stitch[..sewing.sewn_count].flatten()
  live silhouettes = scenes.silhouettes(sewing.stitches[..sewing.sewn_count])

  <div
    class="face back"
    role="img"
    aria-label="The back of the hoop"
    inert={not back.is_up}
    on.pointerdown={toasts.show("This is the back. Flip the hoop to sketch on the front.")}
  >
    <Layer class="frame" pixels={pixels} marks={[:back_frame]}/>
    <Layer class="silhouettes" pixels={pixels} marks={@silhouettes}/>
    <Layer class="threads" pixels={pixels} marks={@threads}/>
    <Layer class="guides" pixels={pixels} marks={scenes.needle_behind(sewing.under_needle)}/>
  </div>
}
