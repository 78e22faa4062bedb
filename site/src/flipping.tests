import test_tabs { css, role, wait }
import ./helpers {
  drag, is_blue, is_clear, is_red, move_to, on_screen, open_back, open_with, saved_strokes,
  thread_at, zoom_in,
}
import ./sketch/motifs { at, knot, line }

with test_tabs

test "the back is a mirror image, where a pale thread is carried and a dark one is cut" {
  tab = open_with([
    knot(:sky, at(0, -300)),
    knot(:sky, at(500, -300)),
    line(:poppy, [at(-100, 300), at(0, 300)]),
    line(:poppy, [at(400, 300), at(500, 300)]),
  ])
  expect is_clear(thread_at(tab, "front", 250, -299))
  tab.click("Flip to the back")
  wait(50ms)
  expect is_blue(thread_at(tab, "back", -250, -299)) and is_clear(thread_at(tab, "back", 250, -299))
  expect is_red(thread_at(tab, "back", -450, 300)) and is_clear(thread_at(tab, "back", -200, 300))
}

test "the back can't be drawn on, and says so once" {
  tab = open_with([])
  tab.click("Flip to the back")
  drag(tab, [(0, 0), (100, 100)])
  drag(tab, [(0, 0)])
  expect saved_strokes(tab).is_empty() and tab.count(css(".toast")) == 1
  expect tab.has_text(css(".toast"), "Flip the hoop to sketch on the front.")
  tab.click("Flip to the front")
  drag(tab, [(0, 0), (100, 100)])
  expect saved_strokes(tab).size == 1
}

test "flipping in the middle of a stroke drops it" {
  tab = open_with([])
  move_to(tab, 0, 0)
  tab.pointer_down()
  move_to(tab, 200, 0)
  tab.press_in("Flip to the back", "enter")
  tab.pointer_up()
  expect saved_strokes(tab).is_empty()
}

test "the back stays until it has turned out of sight, however often it's flipped" {
  tab = open_with([])
  for _ in 0..2 {
    tab.click("Flip to the back")
    wait(300ms)
    tab.click("Flip to the front")
    wait(800ms)
    expect tab.count(css(".back")) == 1
  }

  wait(200ms)
  expect tab.count(css(".back")) == 0 and tab.is_visible(role(:img, "The front of the hoop"))
}

test "the front shows through the linen, behind where it's sewn" {
  tab = open_with([line(:poppy, [at(100, 0), at(400, 0)])])
  tab.click("Flip to the back")
  wait(50ms)
  expect is_red(tab.color_at(css(".silhouettes"), on_screen(tab, -250), on_screen(tab, 0)))
  expect is_clear(tab.color_at(css(".silhouettes"), on_screen(tab, 250), on_screen(tab, 0)))
}

test "the thread is seen to go on from each hole, however short its carry" {
  // A column of knots, whose carries zigzag down between x = 29.5 and 29.9 mm. The first and the
  // last are far from the rest, to keep the tails out of the way.
  ys = [-250.0, 0.0, 8.0, 18.0, 32.0, 52.0, 300.0]
  tab = open_back(ys.map(y => knot(:sky, at(300, y))))
  zoom_in(tab)
  for is_tidy in [false, true] {
    if is_tidy { tab.click("Tidy the back") }
    wait(50ms)
    for y in [4, 13, 25, 42] {
      expect is_blue(thread_at(tab, "back", -297, y)) and is_clear(thread_at(tab, "back", -315, y))
    }
  }
}
