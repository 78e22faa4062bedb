import widgets/tooltips
import ./views/hoop { Hoop }
import ./views/workbox { Workbox }

view Page() {
  <main class="workroom light">
    <header>
      <h1>"Both Sides " <em>"of the"</em> " Stitching"</h1>
      <p>
        "Sketch on the linen and watch it fill with thread. Then flip the hoop, to see where the thread really went."
      </p>
    </header>
    <section class="stage" aria-label="The hoop"><Hoop/></section>
    <aside class="panel"><Workbox/></aside>
    <tooltips.Tooltips/>
  </main>
}
