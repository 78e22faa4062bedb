// Two tabs are used at random, and their list of earlier pieces is compared with a plain model.
import random
import test_tabs { BrowserTab, open_blank_tab, wait }
import ./helpers { add_unheard, drag, listed_pieces, open_with, saved_strokes }
import ./sketch/motifs { at, knot }
import ./sketch/patterns { sprig, wreath }
import ./sketch/stroke { Stroke }

with test_tabs

type Deed = draw | draw_unheard | undo | redo | pattern | pick | remove | cancel_removal | reload

// Starts over with this button, which should put `next` in the hoop.
fn start_over(tab: BrowserTab, button: Str, next: [Stroke], edit model: List<List<Stroke>>) {
  outgoing = saved_strokes(tab)
  is_safe = [List<Stroke>(), sprig(), wreath()].has(outgoing) or model.has(outgoing)
  if not is_safe { model.insert(0, outgoing) }
  tab.click(button)
  expect saved_strokes(tab) == next
}

test "whatever two tabs do, both list just the pieces that were set aside and not removed" {
  set_time_limit(3m)
  var rng = random.new(each(1, 2, 3))
  tabs = [open_with([]), open_blank_tab()]
  tabs[1].set_reduced_motion(true)
  tabs[1].visit("/")
  patterns = [("Bare linen", List<Stroke>()), ("Sprig", sprig()), ("Wreath", wreath())]
  var model = List<List<Stroke>>()
  var deeds = [Deed.draw, :pattern, :pick].flat_map(deed => List.filled(5, deed))
    + Deed.all.flat_map(deed => List.filled(3, deed))
  rng.shuffle(edit deeds)

  for deed in deeds {
    tab = tabs[rng.below(2)]
    wait(50ms)

    // There are few places, so that the same piece is made more than once.
    x = 200 * rng.below(2)
    chosen = rng.below(max(model.size, 1))
    match deed {
      :draw => drag(tab, [(x, 0)])
      :draw_unheard => add_unheard(tab, knot(:sky, at(F64(x), 200)))
      :undo => tab.press("ctrl+z")
      :redo => tab.press("ctrl+y")
      :reload => tab.reload()
      :pattern => {
        (button, strokes) = patterns[rng.below(3)]
        start_over(tab, button, strokes, edit model)
      }
      :pick | :remove | :cancel_removal if model.is_empty() => {}
      :pick => start_over(tab, "Earlier piece {chosen + 1}", copy model[chosen], edit model)
      :remove | :cancel_removal => {
        tab.click("Remove earlier piece {chosen + 1}")
        tab.click(if deed == :remove { "Remove" } else { "Cancel" })
        if deed == :remove { _ = model.remove(chosen) }
      }
    }

    expect listed_pieces(tabs[0]) == model and listed_pieces(tabs[1]) == model
  }

  expect not model.is_empty()
}
