import browser
import ./paint/frame
import ./paint/pen { fit }
import ./paint/silk
import ./rules/run { front_of }
import ./sketch/needlework { runs_of }
import ./sketch/patterns

fn paint(canvas: HTMLCanvasElement) {
  pen = canvas.get_context("2d") else return
  fit(pen, F64(canvas.width))
  frame.paint_front(pen)
  for stitch in front_of(patterns.sprig().flat_map(stroke => runs_of(stroke))) {
    silk.paint_stitch(pen, stitch)
  }
}

pub view Hoop() {
  <canvas
    width="1400"
    height="1400"
    role="img"
    aria-label="The front of the hoop"
    on.mount={paint(element)}
  ></canvas>
}
