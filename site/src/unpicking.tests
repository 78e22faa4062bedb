import test_tabs { css, wait }
import ./helpers {
  drag, is_blue, is_clear, is_guide, is_red, move_to, on_screen, open_with, saved_strokes,
  thread_at,
}
import ./rules/floss { Floss }
import ./sketch/motifs { at, knot, line }
import ./sketch/stroke { Stroke }

with test_tabs

fn cross() -> List<Stroke> {
  [line(:poppy, [at(-300, 0), at(300, 0)]), line(:indigo, [at(0, -300), at(0, 300)])]
}

test "unpicking takes out only the top stroke, and can be undone" {
  tab = open_with(cross())
  tab.click("Unpick")
  drag(tab, [(200, 200), (300, 300)])
  expect saved_strokes(tab) == cross() and tab.is_disabled("Undo")
  drag(tab, [(0, 0)])
  expect saved_strokes(tab) == cross()[..1]
  expect is_red(thread_at(tab, "front", 0, 0)) and is_clear(thread_at(tab, "front", 0, 200))
  tab.click("Undo")
  expect saved_strokes(tab) == cross()
}

test "the stroke that would be unpicked is marked while the pointer is on it" {
  tab = open_with(cross())
  move_to(tab, 200, 0)
  expect not is_guide(tab, -200, 0)
  tab.click("Unpick")
  move_to(tab, 200, 0)
  expect is_guide(tab, -200, 0) and not is_guide(tab, 0, 200)
  tab.hover("Line")
  expect not is_guide(tab, -200, 0)
}

test "picking a thread puts the unpicker down" {
  tab = open_with(cross())
  tab.click("Unpick")
  expect tab.is_disabled("Width")
  tab.click("Sky")
  drag(tab, [(0, 0)])
  expect saved_strokes(tab).size == 3
}

test "a touch that's canceled still unpicks, and takes the top one of two strokes that are the same" {
  pile = [Floss.poppy, :sky, :poppy].map(floss => knot(floss, at(0, 0)))
  tab = open_with(pile)
  tab.click("Unpick")
  tab.finger_down(css(".front"), on_screen(tab, 0), on_screen(tab, 0))
  tab.cancel_touch()
  wait(50ms)
  expect saved_strokes(tab) == pile[..2] and is_blue(thread_at(tab, "front", 0, 0))
  tab.click("Undo")
  wait(50ms)
  expect saved_strokes(tab) == pile and is_red(thread_at(tab, "front", 0, 0))
}
