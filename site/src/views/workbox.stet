// The tools and threads for working on the front.
import icons { Icon }
import ../rules/floss { Floss }
import ../sketch/design { Design }
import ../sketch/patterns
import ../sketch/stroke { Nib, Stroke }
import ../state/sewing
import ../state/tools
import ./bobbin { Bobbin }

table label(nib: Nib) -> Str {
  :line  => "Line"
  :leaf  => "Leaf"
  :petal => "Petal"
  :band  => "Band"
}

table advice(nib: Nib) -> Str {
  :line  => "A thin line becomes stem stitch."
  :leaf  => "Draw from base to tip, for a leaf in satin stitch."
  :petal => "Draw outward, for a petal in satin stitch."
  :band  => "Draw or scribble, to fill with satin stitch."
}

pub view Workbox() {
  <Nibs/>
  <Threads/>
  <Patterns/>
}

view Nibs() {
  <section>
    <h2>"Stroke"</h2>
    <div class="nibs" role="group" aria-label="Stroke">
      for nib in Nib.all {
        <button
          class="plain"
          aria-pressed={tools.nib == nib and not tools.is_unpicking}
          on.click={tools.pick_nib(nib)}
        >
          <NibPicture nib={nib}/>
          {label(nib)}
        </button>
      }
      <button class="plain" aria-pressed={tools.is_unpicking} on.click={tools.pick_unpicker()}>
        <Icon name={icons.scissors}/>
        "Unpick"
      </button>
    </div>
    <p class="muted advice">
      if tools.is_unpicking {
        "Tap a stroke to take its thread out."
      } else {
        "{advice(tools.nib)}" <br/> "A tap makes a French knot."
      }
    </p>
    <div class="width">
      <label for="width">"Width"</label>
      <input
        id="width"
        type="range"
        min="3"
        max="16"
        disabled={tools.nib == :line or tools.is_unpicking}
        value={tools.width}
        on.input={tools.set_width(value)}
      />
      <output for="width">
        if tools.nib == :line { "1 mm" } else { "{tools.width} mm" }
      </output>
    </div>
  </section>
}

view Threads() {
  <section>
    <h2>
      "Thread"
      <small>
        "{tools.floss.title}, {if tools.floss.is_dark() { "a dark" } else { "a pale" }} thread"
      </small>
    </h2>
    <div class="bobbins" role="group" aria-label="Thread">
      for floss in Floss.all {
        <button
          class="plain"
          aria-label={floss.title}
          data-tip={floss.title}
          aria-pressed={tools.floss == floss}
          on.click={tools.pick_floss(floss)}
        >
          <Bobbin floss={floss}/>
        </button>
      }
    </div>
  </section>
}

view Patterns() {
  <section>
    <h2>"Start over" <small>"Undo works until you reload"</small></h2>
    <div class="patterns">
      <button on.click={start_over([])}>"Bare linen"</button>
      <button on.click={start_over(patterns.sprig())}>"Sprig"</button>
      <button on.click={start_over(patterns.wreath())}>"Wreath"</button>
    </div>
  </section>
}

fn start_over(strokes: List<Stroke>) { sewing.start_over(Design { strokes }) }

view NibPicture(nib: Nib) {
  <svg class="stitches" viewBox="0 0 40 28" aria-hidden="true">
    match nib {
      :line => <path d="M3 24l9-7M9 21l10-8M16 17l11-6M24 14l12-9"/>
      :leaf => <path d="M4 23h7M6 19.5h15M9 16h18M13 12.5h18M19 9h15M28 5.5h8"/>
      :petal => <path d="M22 6.8h9M13 10.4h22M4 14h32M13 17.6h22M22 21.2h9"/>
      :band => <path d="M5 20l4-12M9.5 20l4-12M14 20l4-12M18.5 20l4-12M23 20l4-12M27.5 20l4-12M32 20l4-12"/>
    }
  </svg>
}
