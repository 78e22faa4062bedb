// The hoop on the table, which turns over in three dimensions.
import browser
import ../state/back
import ./faces { Back, Front }

// How many pixels there are across each canvas. It's none until the hoop has been measured.
var pixels: Int? = none

// Threads are only a few pixels wide, so a coarse screen gets more pixels than it can show.
fn watch_size(element: HTMLElement) {
  ResizeObserver(_ => {
    wanted = F64(element.client_width) * max(window.device_pixel_ratio, 1.5)
    @pixels = wanted.to_int_clamped(200, 2000)
  }).observe(element)
}

pub view Hoop() {
  <div class="hoop" on.mount={watch_size(element)}>
    <div
      class="turntable"
      class.flipped={back.is_up}
      style.transition-duration="{back.turn_time.ms()}ms"
    >
      // A stack of rings gives the hoop a thickness, which is seen as it turns.
      if back.flip.running {
        for depth in -6..=6 { <div class="rim" style.translate="0 0 {depth * 2}px"></div> }
      }
      if @pixels is some(pixels) {
        <Front pixels={pixels}/>
        // Routing takes time, so the back is only kept up to date while it can be seen.
        if back.is_up or back.flip.running { <Back pixels={pixels}/> }
      }
    </div>
  </div>
}
