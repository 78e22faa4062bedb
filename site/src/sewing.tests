import test_tabs { BrowserTab, wait }
import ./helpers { drag, is_blue, is_clear, is_red, open_with, saved_strokes, thread_at }
import ./sketch/motifs { at, knot, line }

with test_tabs

fn open_moving() -> BrowserTab {
  tab = open_with([])
  tab.set_reduced_motion(false)
  tab.set_frame_rate(10)
  tab.click("Poppy")
  tab.click("Line")
  tab
}

test "a stroke is saved at once, and fills with thread from its start to its end" {
  tab = open_moving()
  drag(tab, [(-600, 0), (600, 0)])
  expect saved_strokes(tab).size == 1
  wait(600ms)
  expect is_red(thread_at(tab, "front", -500, 0)) and is_clear(thread_at(tab, "front", 500, 0))
  wait(1500ms)
  expect is_red(thread_at(tab, "front", 500, 0))
}

test "a second stroke waits its turn, and undoing it leaves the first whole" {
  tab = open_moving()
  drag(tab, [(-600, 0), (600, 0)])
  drag(tab, [(-500, 200), (500, 200)])
  wait(500ms)
  expect is_clear(thread_at(tab, "front", 500, 0)) and is_clear(thread_at(tab, "front", -450, 200))
  tab.click("Undo")
  wait(50ms)
  expect is_red(thread_at(tab, "front", 500, 0)) and is_clear(thread_at(tab, "front", -450, 200))
}

test "flipping while the needle is busy shows the whole back" {
  tab = open_moving()
  drag(tab, [(-600, 0), (600, 0)])
  tab.click("Flip to the back")
  wait(50ms)
  expect is_red(thread_at(tab, "back", -500, 0))
}

test "a replay goes on through a flip, and ends by itself" {
  tab = open_with([line(:poppy, [at(0, 0), at(500, 0)]), line(:indigo, [at(0, 200), at(500, 200)])])
  tab.set_frame_rate(10)
  tab.click("Watch it sewn")
  wait(2500ms)
  expect is_red(thread_at(tab, "front", 450, 0)) and is_clear(thread_at(tab, "front", 450, 200))
  tab.click("Flip to the back")
  wait(200ms)
  expect is_red(thread_at(tab, "back", -450, 0)) and is_clear(thread_at(tab, "back", -450, 200))
  wait(2s)
  expect is_blue(thread_at(tab, "back", -450, 200)) and tab.is_visible("Watch it sewn")
}

test "a replay of a tidy back follows the tidy order" {
  tab = open_with([
    knot(:sky, at(0, 0)),
    line(:sky, [at(-600, 0), at(-300, 0)]),
    line(:sky, [at(50, 0), at(280, 0)]),
  ])
  tab.set_frame_rate(10)
  tab.click("Flip to the back")
  tab.click("Tidy the back")
  tab.click("Flip to the front")
  tab.click("Watch it sewn")
  wait(800ms)
  expect is_blue(thread_at(tab, "front", 100, 0)) and is_clear(thread_at(tab, "front", -550, 0))
}

test "a replay stops when it's told to, or when someone sketches" {
  tab = open_with([line(:poppy, [at(0, 0), at(500, 0)])])
  tab.click("Watch it sewn")
  tab.click("Skip to the end")
  wait(50ms)
  expect is_red(thread_at(tab, "front", 450, 0))
  tab.click("Watch it sewn")
  drag(tab, [(0, 300)])
  expect is_red(thread_at(tab, "front", 450, 0)) and tab.is_visible("Watch it sewn")
  tab.click("Bare linen")
  expect tab.is_disabled("Watch it sewn")
}
