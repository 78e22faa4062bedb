import icons { Icon }
import widgets/toasts
import widgets/tooltips
import ./state/back
import ./views/hoop { Hoop }
import ./views/ledger { Ledger }
import ./views/workbox { Workbox }

view Page() {
  <main class="workroom light">
    <header>
      <h1>"Both Sides " <em>"of the"</em> " Stitching"</h1>
      <p>
        "Sketch on the linen and watch it fill with thread. Then flip the hoop, to see where the thread really went."
      </p>
    </header>
    <section class="stage" aria-label="The hoop">
      <Hoop/>
      <button class="flip" on.click={back.flip()}>
        <Icon name={icons.flip_horizontal_2}/>
        if back.is_up { "Flip to the front" } else { "Flip to the back" }
      </button>
    </section>
    <aside class="panel">
      if back.is_up { <Ledger/> } else { <Workbox/> }
    </aside>
    <toasts.ToastList/>
    <tooltips.Tooltips/>
  </main>
}
