// Offers the picture of both sides as a file to download.
import browser
import widgets/toasts
import ../paint/keepsake { paint_keepsake }
import ./back
import ./work

pub action save() {
  skip if running

  canvas = document.create_element("canvas")
  paint_keepsake(canvas, work.front, back.plan)
  if await canvas.blob("image/png") is some(png) {
    Files.download(File([png], "both-sides.png", type: "image/png"))
  } else {
    toasts.show("This browser couldn't make the picture.", kind: :error)
  }
}
