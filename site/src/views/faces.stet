// The two sides of the hoop.
import widgets/toasts
import ../paint/marks { Mark }
import ../paint/reverse { from_behind, marks_by_stitch }
import ../rules/run { front_of }
import ../rules/stitch { Stitch }
import ../sketch/needlework { runs_of }
import ../state/back
import ../state/hand
import ../state/work
import ./layer { Layer }

pub view Front(pixels: Int) {
  live sketch = if hand.gesture is some(gesture) { front_of(runs_of(gesture.stroke)) } else { [] }

  <div
    class="face front"
    role="img"
    aria-label="The front of the hoop"
    inert={back.is_up}
    on.pointerdown={hand.press(event)}
    on.pointermove={hand.move(event)}
    on.pointerup={hand.lift(event)}
    on.pointercancel={hand.lose(event)}
  >
    <Layer class="frame" pixels={pixels} marks={[:front_frame]}/>
    <Layer class="threads" pixels={pixels} marks={work.front.map(stitch => Mark.stitch(stitch))}/>
    <Layer class="guides" pixels={pixels} marks={[:sketch(@sketch)]}/>
  </div>
}

// The front shows faintly through the linen, which makes it plain where the cloth is bare.
fn silhouette(stitch: Stitch) -> Mark {
  :silhouette(
    stitch.floss,
    from_behind(stitch.up),
    from_behind(stitch.down),
    F64(2 * stitch.kind.reach),
  )
}

pub view Back(pixels: Int) {
  live threads = marks_by_stitch(back.plan, back.habits.is_tidy, followed: back.followed).flatten()

  <div
    class="face back"
    role="img"
    aria-label="The back of the hoop"
    inert={not back.is_up}
    on.pointerdown={toasts.show("This is the back. Flip the hoop to sketch on the front.")}
  >
    <Layer class="frame" pixels={pixels} marks={[:back_frame]}/>
    <Layer
      class="silhouettes"
      pixels={pixels}
      marks={work.front.map(stitch => silhouette(stitch))}
    />
    <Layer class="threads" pixels={pixels} marks={@threads}/>
  </div>
}
