// No change to the piece loses what another tab has made, even if this tab hasn't heard of it.
import test_tabs { BrowserTab, open_tab, wait }
import ./helpers { add_unheard, drag, listed_pieces, open_with, saved_strokes }
import ./sketch/motifs { at, knot }
import ./sketch/patterns { wreath }

with test_tabs

type Change = draw | unpick | undo | redo | start_over

fn make(tab: BrowserTab, change: Change) {
  match change {
    :draw => {
      tab.click("Line")
      drag(tab, [(0, 400)])
    }
    :unpick => {
      tab.click("Unpick")
      drag(tab, [(0, 0)])
    }
    :undo => tab.press("ctrl+z")
    :redo => tab.press("ctrl+shift+z")
    :start_over => tab.click("Wreath")
  }
}

test "each change is made to the piece as the other tab left it" {
  set_time_limit(120s)
  change = each(Change.all)
  tab = open_with([knot(:poppy, at(0, 0))])

  // This leaves a step to undo, and one to redo.
  drag(tab, [(-200, 0)])
  drag(tab, [(-400, 0)])
  tab.click("Undo")
  add_unheard(tab, knot(:sky, at(200, 0)))
  newest = saved_strokes(tab)

  make(tab, change)
  changed = saved_strokes(tab)
  match change {
    :draw => expect changed.size == 4 and changed.starts_with(newest)
    :unpick => expect changed == newest[1..]
    :undo | :redo => expect changed == newest
    :start_over => expect changed == wreath()
  }

  expect listed_pieces(tab) == if change == :start_over { [newest] } else { [] }

  // Undo goes back as far as that piece, and no further.
  for _ in 0..3 {
    make(tab, :undo)
    expect saved_strokes(tab) == newest
  }
}

test "two tabs add to the same hoop, and neither can undo the other's work" {
  first = open_with([])
  second = open_tab("/")
  wait(50ms)
  drag(first, [(0, 0)])
  drag(second, [(200, 0)])
  expect saved_strokes(first).size == 2 and first.is_disabled("Undo")
  second.click("Undo")
  expect saved_strokes(first).size == 1 and second.is_disabled("Undo")
}

test "undo keeps a stroke that another tab made while this one was asleep" {
  tab = open_with([])
  drag(tab, [(0, 0)])
  theirs = knot(:sky, at(200, 0))
  add_unheard(tab, theirs)
  tab.click("Undo")
  expect saved_strokes(tab).has(theirs)
}
