// One of the canvases that are stacked to make a side of the hoop.
import browser
import ../paint/marks { Mark }
import ../paint/pen { fit, wipe }

// Keeps a square canvas showing `marks`. When marks are only added, it paints only those.
pub view Layer(marks: List<Mark>, pixels: Int, ...canvas) {
  var surface: HTMLCanvasElement? = none
  var painted = List<Mark>()

  // When the browser's graphics restart, the canvas comes back blank and its pen has to be fitted
  // again, just as when it's resized.
  var restarts = 0
  var fitted_for: (Int, Int)? = none

  task keep_painted {
    restart on @surface is none, marks, pixels, @restarts

    canvas = @surface else return
    pen = canvas.get_context("2d") else return
    if @fitted_for != (pixels, @restarts) {
      @fitted_for = (pixels, @restarts)
      canvas.width = pixels
      canvas.height = pixels
      fit(pen, F64(pixels))
      @painted.clear()
    } else if not marks.starts_with(@painted) {
      wipe(pen)
      @painted.clear()
    }

    for mark in marks[@painted.size..] {
      mark.paint(pen)
      @painted.push(mark)
    }
  }

  fn take_up(canvas: HTMLCanvasElement) {
    @surface = canvas
    canvas.on_contextrestored(_ => @restarts += 1)
  }

  <canvas on.mount={take_up(element)} ...></canvas>
}
