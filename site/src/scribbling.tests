// A scribble that's too long for one stroke is still one step.
import test_tabs { BrowserTab, css, wait }
import ./helpers { drag, is_clear, is_red, on_screen, open_with, saved_strokes, thread_at }

with test_tabs

// A finger goes to and fro in a line of Poppy, between x = -50 and 50 at y = 300, and stays down.
fn scribble(tab: BrowserTab, points: Int) {
  tab.click("Poppy")
  tab.click("Line")
  (left, right, y) = (on_screen(tab, -50), on_screen(tab, 50), on_screen(tab, 300))
  tab.finger_down(css(".front"), left, y)

  // Each slide is eight moves.
  for slide in 0..points.ceil_div(8) {
    tab.finger_move(css(".front"), if slide % 2 == 0 { right } else { left }, y)
  }
}

// The scribble is dropped whole, and there's still one knot to undo and one to redo.
fn expect_dropped(interrupt: fn(BrowserTab)) {
  tab = open_with([])
  drag(tab, [(-200, 0)])
  drag(tab, [(200, 0)])
  knots = saved_strokes(tab)
  tab.click("Undo")

  scribble(tab, 2500)
  interrupt(tab)
  expect saved_strokes(tab).size == 1 and saved_strokes(tab) == knots[..1]
  tab.click("Redo")
  expect saved_strokes(tab) == knots and tab.is_disabled("Redo")
  tab.click("Undo")
  tab.click("Undo")
  expect saved_strokes(tab).is_empty() and tab.is_disabled("Undo")
}

// Each move takes a frame of real time, so these are separate tests, which run side by side.
test "Escape drops all of a long scribble" {
  set_time_limit(5m)
  expect_dropped(tab => {
    tab.press("escape")
    tab.finger_up()
  })
}

test "a flip drops all of a long scribble" {
  set_time_limit(5m)
  expect_dropped(tab => {
    tab.press("f")
    tab.finger_up()
  })
}

test "a lost focus drops all of a long scribble" {
  set_time_limit(5m)
  expect_dropped(tab => {
    tab.hide()
    tab.show()
    tab.finger_up()
  })
}

test "a canceled touch drops all of a long scribble" {
  set_time_limit(5m)
  expect_dropped(tab => tab.cancel_touch())
}

test "a long scribble is one step to undo and redo, and is kept whole" {
  set_time_limit(5m)
  tab = open_with([])
  drag(tab, [(-200, 0)])
  knot = saved_strokes(tab)
  scribble(tab, 2500)
  wait(50ms)
  expect not is_clear(tab.color_at(css(".sketched"), on_screen(tab, 0), on_screen(tab, 300)))
  tab.finger_up()
  expect tab.count(css(".sketched")) == 0
  whole = saved_strokes(tab)
  expect whole[1..].sum(stroke => stroke.points.size) >= 2500

  tab.click("Undo")
  wait(50ms)
  expect saved_strokes(tab).size == 1 and saved_strokes(tab) == knot
  expect is_clear(thread_at(tab, "front", 0, 300))
  tab.click("Redo")
  tab.reload()
  wait(50ms)
  expect saved_strokes(tab) == whole and is_red(thread_at(tab, "front", 0, 300))
}
