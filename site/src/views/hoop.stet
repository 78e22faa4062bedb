// The hoop on the table.
import browser
import ../paint/marks { Mark }
import ../rules/run { front_of }
import ../sketch/needlework { runs_of }
import ../state/hand
import ../state/work
import ./layer { Layer }

// How many pixels there are across each canvas. It's none until the hoop has been measured.
var pixels: Int? = none

// Threads are only a few pixels wide, so a coarse screen gets more pixels than it can show.
fn watch_size(element: HTMLElement) {
  ResizeObserver(_ => {
    wanted = F64(element.client_width) * max(window.device_pixel_ratio, 1.5)
    @pixels = wanted.to_int_clamped(200, 2000)
  }).observe(element)
}

pub view Hoop() {
  <div class="hoop" on.mount={watch_size(element)}>
    if @pixels is some(pixels) { <Front pixels={pixels}/> }
  </div>
}

view Front(pixels: Int) {
  live sketch = if hand.gesture is some(gesture) { front_of(runs_of(gesture.stroke)) } else { [] }

  <div
    class="face front"
    role="img"
    aria-label="The front of the hoop"
    on.pointerdown={hand.press(event)}
    on.pointermove={hand.move(event)}
    on.pointerup={hand.lift(event)}
    on.pointercancel={hand.lose(event)}
  >
    <Layer class="frame" pixels={pixels} marks={[:front_frame]}/>
    <Layer class="threads" pixels={pixels} marks={work.front.map(stitch => Mark.stitch(stitch))}/>
    <Layer class="guides" pixels={pixels} marks={[:sketch(@sketch)]}/>
  </div>
}
