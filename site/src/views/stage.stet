// The hoop is round, which leaves its corners free for buttons.
import icons { Icon }
import ../commands { perform }
import ../state/back
import ../state/history
import ../state/picture
import ../state/sewing
import ../state/work
import ./hoop { Hoop }

pub view Stage() {
  <section class="stage" aria-label="The hoop">
    <Hoop/>
    <div class="corner top left">
      <button
        class="round"
        aria-label="Undo"
        data-tip="Undo"
        disabled={not history.can_undo}
        on.click={perform(:undo)}
      >
        <Icon name={icons.undo_2}/>
      </button>
      <button
        class="round"
        aria-label="Redo"
        data-tip="Redo"
        disabled={not history.can_redo}
        on.click={perform(:redo)}
      >
        <Icon name={icons.redo_2}/>
      </button>
    </div>
    <div class="corner top right">
      <button
        class="round"
        aria-label="Save a picture"
        data-tip="Save a picture of both sides"
        disabled={work.front.is_empty()}
        on.click={picture.save()}
      >
        <Icon name={icons.download}/>
      </button>
    </div>
    <div class="corner bottom left">
      <button disabled={work.front.is_empty()} on.click={perform(:replay)}>
        if sewing.is_replaying {
          <Icon name={icons.skip_forward}/>
          "Skip to the end"
        } else {
          <Icon name={icons.play}/>
          "Watch it sewn"
        }
      </button>
    </div>
    <div class="corner bottom right">
      <button
        class="flip"
        data-tip="Turn the hoop over"
        data-tip-keys="F"
        on.click={perform(:flip)}
      >
        <Icon name={icons.rotate_3d}/>
        if back.is_up { "Flip to the front" } else { "Flip to the back" }
      </button>
    </div>
  </section>
}
