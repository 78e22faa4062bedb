import widgets/dialog
import widgets/shortcuts
import widgets/toasts
import widgets/tooltips
import ./commands { perform }
import ./state/back
import ./state/hand
import ./state/recovery
import ./state/shelf
import ./state/starting_over
import ./state/steps
import ./state/stored
import ./state/unread
import ./state/work
import ./views/earlier { EarlierPieces }
import ./views/instructions { OfferSteps, Steps }
import ./views/ledger { Ledger }
import ./views/printout { Printout }
import ./views/stage { Stage }
import ./views/workbox { Workbox }

// Nothing that's drawn reaches the piece until the pointer is lifted, so there's nothing to take
// back when a stroke is dropped.
claim never uses work.add except [hand.lift]

// Starting over replaces only the very piece that it has kept, unless the user has said yes.
claim before work.replace_if_unchanged(outgoing, _) {
  shelf.keep(outgoing) returned true or dialog.confirm returned true
}

// There's no other way to change the piece.
claim never uses stored.save except [work.revise]

claim never uses work.revise except [
  work.add,
  work.unpick,
  work.undo,
  work.redo,
  work.replace_if_unchanged,
]

// Only starting over adds an earlier piece, and only a yes removes one.
claim never uses Storage.set_file except [shelf.keep, shelf.erase]
claim never uses shelf.keep except [starting_over.begin]
claim before shelf.erase(_) { dialog.confirm returned true }

// Neither the piece nor the step is saved until a crash's losses have been put back.
claim before stored.save(_) { recovery.is_over returned true }
claim before steps.save(_) { recovery.is_over returned true }

// All else that's saved is an earlier piece or a choice.
claim never uses Storage.set except [
  stored.save,
  steps.save,
  shelf.keep,
  shelf.erase,
  back.set_allowance,
  back.set_longest,
  back.set_spare,
  back.set_tidy,
]

view Page() {
  var keys = shortcuts.Listener()

  <main
    class="workroom light"
    class.stepping={steps.is_open}
    on.keydown={if @keys.press(event, commands.commands) is some(chosen) { perform(chosen) }}
  >
    <header>
      <h1>"Both Sides " <em>"of the"</em> " Stitching"</h1>
      <p>
        "Sketch on the linen and watch it fill with thread. Then flip the hoop, to see where the thread really went."
      </p>
      if unread.shows_notice {
        <div class="alert warning" role="alert">
          <span>"Your saved piece couldn't be read."</span>
          <button class="small" on.click={unread.dismiss()}>"Dismiss"</button>
        </div>
      }
    </header>
    <Stage/>
    <aside class="panel">
      if steps.is_open {
        <Steps/>
      } else {
        <OfferSteps/>
        if back.is_up { <Ledger/> } else { <Workbox/> }
      }
      <EarlierPieces/>
    </aside>
    if steps.is_open { <Printout/> }
    <dialog.ConfirmDialog/>
    <toasts.ToastList/>
    <tooltips.Tooltips/>
  </main>
}
