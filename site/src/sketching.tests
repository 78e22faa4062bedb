import test_tabs { css, wait }
import ./helpers {
  drag, is_blue, is_clear, is_guide, is_red, move_to, open_with, saved_strokes, thread_at,
}

with test_tabs

test "a line is sewn thin, in the chosen color, and is still there after a reload" {
  tab = open_with([])
  tab.click("Poppy")
  tab.click("Line")
  expect tab.is_disabled("Width") and tab.is_visible("Poppy, a dark thread")
  drag(tab, [(-300, 100), (0, 100), (300, 100)])
  tab.reload()
  wait(50ms)
  expect is_red(thread_at(tab, "front", 200, 100)) and is_clear(thread_at(tab, "front", 200, 125))
}

test "a band is sewn as wide as the slider says" {
  tab = open_with([])
  tab.click("Sky")
  tab.click("Band")
  tab.type("Width", "14")
  expect tab.is_visible("14 mm") and tab.is_visible("Sky, a pale thread")
  drag(tab, [(-300, 0), (300, 0)])
  expect is_blue(thread_at(tab, "front", 0, 60)) and is_blue(thread_at(tab, "front", 0, -60))
  expect is_clear(thread_at(tab, "front", 0, 85))
}

test "a tap makes a knot, and one beside the cloth makes nothing" {
  tab = open_with([])
  tab.click("Poppy")
  drag(tab, [(100, -200)])
  drag(tab, [(-600, -600)])
  expect is_red(thread_at(tab, "front", 100, -200)) and is_clear(thread_at(tab, "front", 100, -170))
  expect saved_strokes(tab).size == 1
}

test "a short line that comes straight back to its start is sewn" {
  tab = open_with([])
  tab.click("Line")
  drag(tab, [(0, 0), (26, 0), (0, 0)])
  expect saved_strokes(tab).size == 1 and not is_clear(thread_at(tab, "front", 10, 0))
}

test "a stroke that begins on the rim is sewn from where it reaches the cloth" {
  tab = open_with([])
  tab.click("Poppy")
  tab.click("Line")
  drag(tab, [(-710, 0), (-300, 0)])
  expect is_red(thread_at(tab, "front", -640, 0)) and is_clear(thread_at(tab, "front", -700, 0))
}

test "a stroke is sketched while it's drawn, and sewn even if it ends off the hoop" {
  tab = open_with([])
  tab.click("Line")
  move_to(tab, 0, 0)
  tab.pointer_down()
  move_to(tab, 0, 400)
  expect is_guide(tab, 0, 210)
  expect is_clear(thread_at(tab, "front", 0, 210))
  move_to(tab, 0, 840)
  tab.pointer_up()
  expect not is_guide(tab, 0, 210)
  expect not is_clear(thread_at(tab, "front", 0, 650)) and is_clear(thread_at(tab, "front", 0, 700))
}

test "a second finger doesn't disturb the first, and a canceled touch sews nothing" {
  tab = open_with([])
  hoop = css(".front")
  tab.finger_down(hoop, 200.0, 200.0)
  tab.finger_down(hoop, 400.0, 400.0, finger: 2)
  tab.finger_move(hoop, 420.0, 300.0, finger: 2)
  tab.finger_up(finger: 2)
  expect saved_strokes(tab).is_empty()
  tab.finger_move(hoop, 300.0, 200.0)
  tab.finger_up()
  [stroke] = saved_strokes(tab) else panic("there should be one stroke")
  expect stroke.points.size > 1 and stroke.points.all(point => point.y == stroke.points[0].y)

  tab.finger_down(hoop, 200.0, 300.0)
  tab.finger_move(hoop, 300.0, 300.0)
  tab.cancel_touch()
  expect saved_strokes(tab).size == 1
  drag(tab, [(0, 0)])
  expect saved_strokes(tab).size == 2
}

test "the right button doesn't draw" {
  tab = open_with([])
  tab.right_click(css(".front"))
  expect saved_strokes(tab).is_empty()
}

test "Escape drops a stroke that's half drawn" {
  tab = open_with([])
  move_to(tab, 0, 0)
  tab.pointer_down()
  move_to(tab, 200, 0)
  tab.press("escape")
  move_to(tab, 300, 0)
  tab.pointer_up()
  expect saved_strokes(tab).is_empty()
}
