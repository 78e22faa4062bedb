import test_tabs { open_tab, wait }
import ./helpers {
  add_unheard, drag, is_clear, is_red, move_to, open_with, saved_strokes, thread_at, total,
}
import ./sketch/motifs { at, knot }
import ./sketch/patterns { sprig, wreath }

with test_tabs

test "undo takes a stroke off the cloth, and redo puts it back" {
  tab = open_with([])
  expect tab.is_disabled("Undo") and tab.is_disabled("Redo")
  tab.click("Poppy")
  drag(tab, [(-200, 0), (200, 0)])
  tab.click("Undo")
  wait(50ms)
  expect is_clear(thread_at(tab, "front", 0, 0)) and tab.is_disabled("Undo")
  tab.click("Redo")
  wait(50ms)
  expect is_red(thread_at(tab, "front", 0, 0)) and tab.is_disabled("Redo")
}

test "the keys undo, redo and flip, even just after a slider was used" {
  tab = open_with([])
  tab.type("Width", "5")
  drag(tab, [(0, 0)])
  tab.press("ctrl+z")
  tab.press("ctrl+z")
  expect saved_strokes(tab).is_empty()
  tab.press("ctrl+shift+z")
  expect saved_strokes(tab).size == 1
  tab.press("f")
  expect total(tab) == "4.3 cm in all"
  tab.press("ctrl+z")
  expect total(tab) == "0.0 cm in all"
}

test "Escape drops a stroke that's half drawn" {
  tab = open_with([])
  move_to(tab, 0, 0)
  tab.pointer_down()
  move_to(tab, 200, 0)
  tab.press("escape")
  move_to(tab, 300, 0)
  tab.pointer_up()
  expect saved_strokes(tab).is_empty()
}

test "starting over is one step to undo, however often it's clicked" {
  mine = [knot(:poppy, at(0, 0))]
  tab = open_with(mine)
  tab.click("Bare linen")
  tab.click("Bare linen")
  expect saved_strokes(tab).is_empty()
  tab.click("Undo")
  expect saved_strokes(tab) == mine and tab.is_disabled("Undo")
  tab.click("Wreath")
  expect saved_strokes(tab) == wreath()
  tab.click("Sprig")
  expect saved_strokes(tab) == sprig()
  tab.click("Undo")
  expect saved_strokes(tab) == wreath()
}

test "two tabs add to the same hoop, and neither can undo the other's work" {
  first = open_with([])
  second = open_tab("/")
  wait(50ms)
  drag(first, [(0, 0)])
  drag(second, [(200, 0)])
  expect saved_strokes(first).size == 2 and first.is_disabled("Undo")
  second.click("Undo")
  expect saved_strokes(first).size == 1 and second.is_disabled("Undo")
}

test "undo keeps a stroke that another tab made while this one was asleep" {
  tab = open_with([])
  drag(tab, [(0, 0)])
  theirs = knot(:sky, at(200, 0))
  add_unheard(tab, theirs)
  tab.click("Undo")
  expect saved_strokes(tab).has(theirs)
}

test "sketching goes on when the browser's storage is full" {
  tab = open_with([])
  tab.set_storage_full(true)
  tab.click("Poppy")
  drag(tab, [(0, 0)])
  drag(tab, [(200, 0)])
  tab.click("Undo")
  tab.click("Redo")
  wait(50ms)
  expect is_red(thread_at(tab, "front", 0, 0)) and is_red(thread_at(tab, "front", 200, 0))
  expect saved_strokes(tab).is_empty()
  tab.set_storage_full(false)
  drag(tab, [(400, 0)])
  expect saved_strokes(tab).size == 3
}
