import test_tabs { wait }
import ./helpers { drag, is_clear, is_red, open_with, saved_strokes, thread_at, total }
import ./sketch/motifs { at, knot }
import ./sketch/patterns { sprig, wreath }

with test_tabs

test "undo takes a stroke off the cloth, and redo puts it back" {
  tab = open_with([])
  expect tab.is_disabled("Undo") and tab.is_disabled("Redo")
  tab.click("Poppy")
  drag(tab, [(-200, 0), (200, 0)])
  tab.click("Undo")
  wait(50ms)
  expect is_clear(thread_at(tab, "front", 0, 0)) and tab.is_disabled("Undo")
  tab.click("Redo")
  wait(50ms)
  expect is_red(thread_at(tab, "front", 0, 0)) and tab.is_disabled("Redo")
}

test "the keys undo, redo and flip, even just after a slider was used" {
  tab = open_with([])
  tab.type("Width", "5")
  drag(tab, [(0, 0)])
  tab.press("ctrl+z")
  tab.press("ctrl+z")
  expect saved_strokes(tab).is_empty()
  tab.press("ctrl+shift+z")
  expect saved_strokes(tab).size == 1
  tab.press("f")
  expect total(tab) == "4.3 cm in all"
  tab.press("ctrl+z")
  expect total(tab) == "0.0 cm in all"
}

test "starting over is one step to undo, however often it's clicked" {
  mine = [knot(:poppy, at(0, 0))]
  tab = open_with(mine)
  tab.click("Bare linen")
  tab.click("Bare linen")
  expect saved_strokes(tab).is_empty()
  tab.click("Undo")
  expect saved_strokes(tab) == mine and tab.is_disabled("Undo")
  tab.click("Wreath")
  expect saved_strokes(tab) == wreath()
  tab.click("Sprig")
  expect saved_strokes(tab) == sprig()
  tab.click("Undo")
  expect saved_strokes(tab) == wreath()
}

test "Undo goes back 200 steps, and Redo brings them all back in their order" {
  set_time_limit(5m)
  tab = open_with([])
  for i in 0..205 { drag(tab, [(40 * (i % 15) - 280, 40 * (i / 15) - 280)]) }
  knots = saved_strokes(tab)
  expect Set.of(knots).size == 205
  for _ in 0..200 { tab.press("ctrl+z") }
  expect saved_strokes(tab) == knots[..5] and tab.is_disabled("Undo")
  for _ in 0..200 { tab.press("ctrl+shift+z") }
  expect saved_strokes(tab) == knots and tab.is_disabled("Redo")
}
