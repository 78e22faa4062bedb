import browser
import widgets/toasts
import ../paint/keepsake { paint_keepsake }
import ./back
import ./work

pub action save_picture() {
  skip if running

  canvas = document.create_element("canvas")
  paint_keepsake(canvas, work.front, back.plan)
  if await canvas.blob("image/png") is some(picture) {
    Files.download(File([picture], "both-sides.png", type: "image/png"))
  } else {
    toasts.show("This browser couldn't make the picture.", kind: :error)
  }
}
