// One of the canvases that are stacked to make a side of the hoop.
import browser
import ../paint/marks { Mark }
import ../paint/pen { fit, wipe }

// Keeps a square canvas showing `marks`. When marks are only added, it paints only those.
pub view Layer(marks: List<Mark>, pixels: Int, ...canvas) {
  var surface: HTMLCanvasElement? = none
  var painted = List<Mark>()

  task keep_painted {
    restart on @surface is none, marks, pixels

    canvas = @surface else return
    pen = canvas.get_context("2d") else return
    if canvas.width != pixels or canvas.height != pixels {
      canvas.width = pixels
      canvas.height = pixels
      fit(pen, F64(pixels))
      @painted.clear()
    } else if not marks.starts_with(@painted) {
      wipe(pen)
      @painted.clear()
    }

    for mark in marks[@painted.size..] {
      mark.paint(pen)
      @painted.push(mark)
    }
  }

  <canvas on.mount={@surface = element} ...></canvas>
}
