// The pieces that were set aside, each as a small picture of its front.
import browser
import icons { Icon }
import ../paint/marks { Mark }
import ../paint/scenes
import ../rules/run { front_of }
import ../sketch/design { Design }
import ../state/back
import ../state/sewing
import ../state/shelf
import ../state/steps
import ./layer { Layer }

const picture_pixels = 240

// A picture takes as long to paint as the hoop does. So each waits until it's nearly in view, and
// then has a frame to itself.
var pictured = Set<Text>()

action picture_in_turn(key: Text) {
  queue if running

  _ = await Window.next_frame()
  @pictured.add(key)
}

fn picture_when_near(element: HTMLElement, key: Text) {
  IntersectionObserver(
    entries => if entries.any(entry => entry.is_intersecting) { picture_in_turn(key) },
    root_margin: "100px",
    scroll_margin: "100px",
  ).observe(element)
}

// It's only hidden while the back is up or the steps are open, so that a flip doesn't paint every
// picture again.
pub view EarlierPieces() {
  if shelf.pieces.is_empty() { return }
  <section hidden={back.is_up or steps.is_open}>
    <h2 id="earlier">"Earlier pieces" <small>"Newest first"</small></h2>
    <ul class="pieces" aria-labelledby="earlier" tabindex="-1">
      for i, piece in shelf.pieces {
        <li data-key={piece.key} on.mount={picture_when_near(element, piece.key)}>
          if piece.design is some(design) {
            <button
              class="plain pick"
              aria-label="Earlier piece {i + 1}"
              on.click={sewing.start_over(design)}
            >
              if @pictured.has(piece.key) { <Picture design={design}/> }
            </button>
          } else {
            <p class="muted unread">"This piece couldn't be read."</p>
          }
          <button
            class="plain remove"
            aria-label="Remove earlier piece {i + 1}"
            data-tip="Remove"
            on.click={shelf.ask_to_remove(piece.key)}
          >
            <Icon name={icons.x}/>
          </button>
        </li>
      }
    </ul>
  </section>
}

view Picture(design: Design) {
  live threads = scenes.stitch_marks(front_of(design.runs_by_stroke().flatten()))

  <Layer pixels={picture_pixels} marks={[Mark.front_frame] + @threads}/>
}
