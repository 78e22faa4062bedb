// Where the piece is kept between visits.
import json
import test_tabs { open_blank_tab, wait }
import ./helpers { drag, is_clear, is_red, open_with, saved_strokes, thread_at }
import ./sketch/design { Design }
import ./sketch/motifs { at, knot }

with test_tabs

// A test can't kill the browser, but :unsent is the one area that Stet brings back afterward.
test "a stroke is saved where it outlasts a crash" {
  tab = open_with([])
  drag(tab, [(0, 0)])
  expect tab.stored(:unsent, "design").map(text => json.decode<Design>(text).strokes.size) == 1
}

test "a piece from an earlier version of the page is carried on, and doesn't come back later" {
  earlier = knot(:poppy, at(200, 0))
  tab = open_blank_tab()
  tab.set_reduced_motion(true)
  tab.store(:local, "design", json.encode(Design { strokes: [earlier] }))
  tab.visit("/")
  wait(50ms)
  expect is_red(thread_at(tab, "front", 200, 0))
  drag(tab, [(0, 0)])
  expect saved_strokes(tab).size == 2 and saved_strokes(tab)[0] == earlier
  tab.click("Bare linen")
  tab.reload()
  wait(50ms)
  expect is_clear(thread_at(tab, "front", 200, 0))
}
