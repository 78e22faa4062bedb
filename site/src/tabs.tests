// No change to the piece loses what another tab has made, even if this tab hasn't heard of it.
import test_tabs { BrowserTab }
import ./helpers { add_unheard, drag, listed_pieces, open_with, saved_strokes }
import ./sketch/motifs { at, knot }
import ./sketch/patterns { wreath }

with test_tabs

type Change = draw | unpick | undo | redo | start_over

fn make(tab: BrowserTab, change: Change) {
  match change {
    :draw => {
      tab.click("Line")
      drag(tab, [(0, 400)])
    }
    :unpick => {
      tab.click("Unpick")
      drag(tab, [(0, 0)])
    }
    :undo => tab.press("ctrl+z")
    :redo => tab.press("ctrl+shift+z")
    :start_over => tab.click("Wreath")
  }
}

test "each change is made to the piece as the other tab left it" {
  set_time_limit(120s)
  change = each(Change.all)
  tab = open_with([knot(:poppy, at(0, 0))])

  // This leaves a step to undo, and one to redo.
  drag(tab, [(-200, 0)])
  drag(tab, [(-400, 0)])
  tab.click("Undo")
  add_unheard(tab, knot(:sky, at(200, 0)))
  newest = saved_strokes(tab)

  make(tab, change)
  changed = saved_strokes(tab)
  match change {
    :draw => expect changed.size == 4 and changed.starts_with(newest)
    :unpick => expect changed == newest[1..]
    :undo | :redo => expect changed == newest
    :start_over => expect changed == wreath()
  }

  expect listed_pieces(tab) == if change == :start_over { [newest] } else { [] }

  // Undo goes back as far as that piece, and no further.
  for _ in 0..3 {
    make(tab, :undo)
    expect saved_strokes(tab) == newest
  }
}
