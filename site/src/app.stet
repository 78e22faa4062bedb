import widgets/dialog
import widgets/shortcuts
import widgets/toasts
import widgets/tooltips
import ./commands { commands, perform }
import ./state/back
import ./state/hand
import ./state/work
import ./views/earlier { EarlierPieces }
import ./views/ledger { Ledger }
import ./views/stage { Stage }
import ./views/workbox { Workbox }

// Nothing that's drawn reaches the piece until the pointer is lifted, so there's nothing to take
// back when a stroke is dropped.
claim never uses work.add except [hand.lift]

view Page() {
  var keys = shortcuts.Listener()

  <main
    class="workroom light"
    on.keydown={if @keys.press(event, commands) is some(chosen) { perform(chosen) }}
  >
    <header>
      <h1>"Both Sides " <em>"of the"</em> " Stitching"</h1>
      <p>
        "Sketch on the linen and watch it fill with thread. Then flip the hoop, to see where the thread really went."
      </p>
      if work.shows_unread_notice {
        <div class="alert warning" role="alert">
          <span>"Your saved piece couldn't be read."</span>
          <button class="small" on.click={work.dismiss_unread_notice()}>"Dismiss"</button>
        </div>
      }
    </header>
    <Stage/>
    <aside class="panel">
      if back.is_up { <Ledger/> } else { <Workbox/> }
      <EarlierPieces/>
    </aside>
    <dialog.ConfirmDialog/>
    <toasts.ToastList/>
    <tooltips.Tooltips/>
  </main>
}
