// The page can be used by keyboard and on a phone, and the back's choices are within reach.
import json
import test_tabs { BoundingBox, BrowserTab, css, wait }
import ./helpers {
  allowance_label, current_step, longest_label, open_back, open_steps, open_with, pick_step,
  saved_strokes, saving, spare_label, steps_label, total,
}
import ./rules/floss { Floss }
import ./samples { poppy_butter_poppy }
import ./sketch/design { Design }
import ./sketch/motifs { at, knot }
import ./sketch/patterns { sprig }

with test_tabs

const current_row = "[aria-current=step]"

// This allows for an edge that falls within a pixel.
fn is_inside(inner: BoundingBox, outer: BoundingBox) -> Bool {
  inner.x > outer.x - 1.0
    and inner.y > outer.y - 1.0
    and inner.x + inner.width < outer.x + outer.width + 1.0
    and inner.y + inner.height < outer.y + outer.height + 1.0
}

fn expect_in_view(tab: BrowserTab, width: Int, height: Int) {
  window = BoundingBox { x: 0, y: 0, width: F64(width), height: F64(height) }
  (hoop, panel) = (tab.bounding_box(css(".hoop")), tab.bounding_box(css(".panel")))
  expect is_inside(hoop, window) and is_inside(panel, window) and not hoop.overlaps(panel)
  for target in [css(".current"), "Next"] { expect is_inside(tab.bounding_box(target), panel) }
  expect not tab.overflows_horizontally(css("html"))
}

test "the steps work by keyboard" {
  tab = open_with(poppy_butter_poppy())
  tab.press_in(steps_label, "enter")
  for key in ["enter", "space", "enter"] { tab.press(key) }
  expect current_step(tab) == "Step 3 of 3" and tab.is_focused("Next")
  tab.press("shift+tab")
  tab.press("enter")
  expect current_step(tab) == "Step 2 of 3" and tab.is_focused("Previous")

  tab.press("tab")
  tab.press("tab")
  for (key, number) in [("up", 1), ("up", 1), ("end", 3), ("down", 3), ("home", 1), ("down", 2)] {
    expect tab.is_focused(css(current_row))
    tab.press(key)
    expect current_step(tab) == "Step {number} of 3"
  }

  tab.press("f")
  expect current_step(tab) == "Step 2 of 3" and tab.is_visible("Flip to the front")
  tab.press("escape")
  expect tab.is_focused(steps_label)
  tab.press("enter")
  tab.press_in("Done", "enter")
  expect current_step(tab) is none and tab.is_focused(steps_label)
}

test "on a phone, Next goes through all 103 of the sprig's steps with the hoop in view" {
  set_time_limit(5m)
  tab = open_back(sprig())
  tab.resize(360, 740)
  tab.type(longest_label, "20")
  tab.click("Flip to the front")
  tab.tap(steps_label)
  wait(1s)
  next = tab.bounding_box("Next")
  for number in 1..=103 {
    if number > 1 { tab.tap("Next") }
    expect current_step(tab) == "Step {number} of 103" and tab.bounding_box("Next") == next
    expect_in_view(tab, 360, 740)
    expect is_inside(tab.bounding_box(css(current_row)), tab.bounding_box(css("#step-list")))
  }

  expect tab.bounding_box(css(".hoop")).width > 320.0
}

test "they stay in view on a smaller phone or one on its side, even with the notice" {
  set_time_limit(120s)
  tab = open_steps(poppy_butter_poppy())
  pick_step(tab, 3)
  tab.store(:local, "habits", `{"allowance":0,"is_tidy":false}`)
  for (width, height) in [(360, 740), (320, 560), (740, 360), (915, 412)] {
    tab.resize(width, height)
    wait(50ms)
    expect_in_view(tab, width, height)
    expect is_inside(tab.bounding_box(css(".steps .alert")), tab.bounding_box(css(".panel")))
    expect tab.bounding_box(css(".hoop")).width > 180.0
  }
}

fn expect_inside_the_stitching(tab: BrowserTab) {
  panel = tab.bounding_box(css(".panel"))
  expect is_inside(panel, BoundingBox { x: 0, y: 0, width: 1300, height: 850 })
  inside = BoundingBox {
    x: panel.x + 12.0,
    y: panel.y + 12.0,
    width: panel.width - 24.0,
    height: panel.height - 24.0,
  }

  rows = tab.bounding_boxes(css(".lengths tbody tr"))
  expect rows.size == 15
  controls = [allowance_label, longest_label, spare_label, "Tidy the back", steps_label]
  for box in rows + controls.map(label => tab.bounding_box(label)) { expect is_inside(box, inside) }
}

test "at 1300 by 850, the four choices and the sprig's 15 rows are inside the panel's stitching" {
  set_time_limit(120s)
  tab = open_back(sprig())
  tab.resize(1300, 850)
  expect_inside_the_stitching(tab)

  tab.type(spare_label, "10")
  tab.click("Tidy the back")
  expect saving(tab).starts_with("That saves")
  expect_inside_the_stitching(tab)

  // A knot of each color has nothing to save, which takes the most words to say.
  knots = Floss.all[..15].map(floss => knot(floss, at(0, 0)))
  tab.store(:unsent, "design", json.encode(Design { strokes: knots }))
  expect saving(tab).starts_with("Tidying found no thread to save.")
  expect_inside_the_stitching(tab)
}

test "on a phone, the spare's slider is as wide as the others, and a finger can set it" {
  tab = open_back(poppy_butter_poppy())
  tab.resize(each(320, 360), 740)
  expect tab.bounding_box(spare_label).width == tab.bounding_box(longest_label).width
  tab.tap(spare_label)
  expect tab.texts(css("output[for=spare]")) == ["5 cm"]
  expect total(tab) == "20.9 cm in all"
  expect not tab.overflows_horizontally(css("html"))
}

test "both sides fit a phone, and a finger can sketch there" {
  tab = open_with(sprig())
  tab.resize(360, 740)
  wait(50ms)
  tab.finger_down(css(".front"), 170.0, 170.0)
  tab.finger_move(css(".front"), 174.0, 172.0)
  tab.finger_up()
  expect saved_strokes(tab).last()?.points.size == 1
  for side in ["back", "front"] {
    expect not tab.overflows_horizontally(css("html"))
    expect not tab.bounding_box("Watch it sewn").overlaps(tab.bounding_box(css(".flip")))
    tab.click("Flip to the {side}")
    if side == "back" { expect not tab.overflows_horizontally(css(".lengths")) }
  }
}
