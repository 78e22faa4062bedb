// Following the route a step at a time.
import test_tabs { BrowserTab, css, wait }
import ./helpers {
  allowance_label, current_step, drag, is_clear, is_guide, is_red, listed_steps, longest_label,
  move_to, open_back, open_steps, open_with, open_with_earlier, pick_step, saved_strokes,
  steps_label, thread_at,
}
import ./samples { knot_and_long_line, poppy_butter_poppy }
import ./sketch/motifs { at, knot, line }

with test_tabs

// Which of the three knots are on the front.
fn knots_shown(tab: BrowserTab) -> List<Bool> {
  wait(50ms)
  [(97, 0), (0, 197), (197, 0)].map(((x, y)) => not is_clear(thread_at(tab, "front", x, y)))
}

test "the steps are offered on both sides, unless the hoop is empty" {
  tab = open_with([])
  for is_empty in [true, false] {
    for side in ["back", "front"] {
      expect tab.is_disabled(steps_label) == is_empty
      tab.click("Flip to the {side}")
    }

    drag(tab, [(0, 0)])
  }
}

test "each step says what to sew, how it starts and how it ends" {
  tab = open_steps(poppy_butter_poppy())
  expect listed_steps(tab) == [
    "1 Poppy, 1 stitch Start a new thread of 6.6 cm. Leave the needle waiting.",
    "2 Butter, 1 stitch Start a new thread of 4.3 cm. Fasten off.",
    "3 Poppy, 1 stitch Pick up the waiting thread. Fasten off.",
  ]
  expect tab.texts(css(".current"))
    == ["Step 1 of 3 Poppy, 1 stitch Start a new thread of 6.6 cm. Leave the needle waiting."]

  tab.click("Done")
  tab.click("Flip to the back")
  tab.type(allowance_label, "0")
  tab.click(steps_label)
  expect listed_steps(tab) == ["1 Poppy", "2 Butter", "3 Poppy"].map(
    step => "{step}, 1 stitch Start a new thread of 4.3 cm. Fasten off."
  )
}

test "the steps follow the longest thread" {
  tab = open_back(knot_and_long_line())
  tab.type(longest_label, "20")
  tab.click(steps_label)
  expect listed_steps(tab) == [
    "1 Sage, 26 stitches Start a new thread of 19.8 cm. Fasten off.",
    "2 Sage, 29 stitches Start a new thread of 20.0 cm. Fasten off.",
    "3 Sage, 8 stitches Start a new thread of 7.6 cm. Fasten off.",
  ]
}

test "Next and Previous stop at the ends, and the front has just what's been sewn" {
  tab = open_steps(poppy_butter_poppy())
  for (button, number) in [
    ("Previous", 1), ("Next", 2), ("Next", 3), ("Next", 3), ("Previous", 2), ("Previous", 1),
  ] {
    tab.press_in(button, "enter")
    expect current_step(tab) == "Step {number} of 3"
    expect tab.texts(css("[aria-current=step]")) == [listed_steps(tab)[number - 1]]
    expect knots_shown(tab) == [true, number >= 2, number >= 3]
  }

  // Nor is what's still to come sketched in.
  expect not is_guide(tab, 206, 0)
  tab.click("Done")
  expect current_step(tab) is none and knots_shown(tab) == [true, true, true]
}

test "a flip keeps the step, and the back has a carry only once it's been made" {
  tab = open_with(poppy_butter_poppy())
  tab.click("Flip to the back")
  tab.click("Tidy the back")
  tab.click("Flip to the front")
  tab.click(steps_label)
  pick_step(tab, 2)
  tab.click("Flip to the back")
  wait(50ms)
  expect current_step(tab) == "Step 2 of 3" and is_clear(thread_at(tab, "back", -150, 0))
  expect not is_clear(thread_at(tab, "back", 0, 197))
  tab.click("Next")
  wait(50ms)
  expect is_red(thread_at(tab, "back", -150, 0))
}

test "the current step is picked out on either side, with a ring round its first hole" {
  tab = open_steps([
    line(:poppy, [at(100, -200), at(400, -200)]),
    line(:indigo, [at(400, 200), at(100, 200)]),
  ])
  for (side, facing) in [("front", 1), ("back", -1)] {
    for number in [1, 2] {
      pick_step(tab, number)

      // These are beside the middle of each line, and then 3.6 mm beyond each end of each.
      places = [(250, -208), (250, 208), (64, -197), (436, -203), (436, 197), (64, 203)]
      expect places.filter(((x, y)) => is_guide(tab, facing * x, y, side: side))
        == if number == 1 { [places[0], places[2]] } else { [places[1], places[4]] }
    }

    tab.click(css(".flip"))
  }

  tab.click("Done")
  expect not is_guide(tab, 250, 208) and not is_guide(tab, 436, 197)
}

test "the steps of a tidy back show the front in the tidy order" {
  tab = open_back([0.0, 600.0, 100.0].map(x => knot(:poppy, at(x, 300))))
  tab.type(allowance_label, "20")
  tab.click("Tidy the back")
  tab.click(steps_label)
  tab.click("Flip to the front")
  wait(50ms)
  expect current_step(tab) == "Step 1 of 2"
  expect is_red(thread_at(tab, "front", 100, 297)) and is_clear(thread_at(tab, "front", 597, 298))
}

test "the hoop takes no strokes or unpicking until the steps are closed" {
  (tool, count_after) = each(("Line", 4), ("Unpick", 2))
  tab = open_with(poppy_butter_poppy())
  tab.click(tool)
  tab.click(steps_label)
  pick_step(tab, 2)
  drag(tab, [(-300, 0), (-100, 0)])
  drag(tab, [(100, 0)])
  expect saved_strokes(tab) == poppy_butter_poppy() and not is_guide(tab, 106, 0)
  tab.click("Done")
  drag(tab, [(100, 0)])
  expect saved_strokes(tab).size == count_after
}

test "opening the steps drops a stroke that's half drawn" {
  tab = open_with(poppy_butter_poppy())
  move_to(tab, -300, 0)
  tab.pointer_down()
  move_to(tab, -100, 0)
  tab.press_in(steps_label, "enter")
  tab.pointer_up()
  expect saved_strokes(tab) == poppy_butter_poppy()
}

test "opening the steps ends a replay, and a replay or Escape closes them" {
  tab = open_with(poppy_butter_poppy())
  tab.set_frame_rate(1)
  tab.click("Watch it sewn")
  tab.click(steps_label)
  wait(3s)
  expect current_step(tab) == "Step 1 of 3" and knots_shown(tab) == [true, false, false]
  tab.click("Watch it sewn")
  expect current_step(tab) is none and tab.is_visible("Skip to the end")
  tab.click(steps_label)
  expect tab.is_visible("Watch it sewn")
  tab.press("escape")
  expect current_step(tab) is none
}

test "opening the steps ends the following of a color" {
  tab = open_back(poppy_butter_poppy())
  tab.click("Follow Butter")
  tab.click(steps_label)
  wait(50ms)
  expect is_red(thread_at(tab, "back", -99, 0))
  tab.click("Done")
  expect tab.attribute("Follow Butter", "aria-pressed") == "false"
}

test "the steps close if the hoop is emptied, and stay closed when it's drawn on" {
  tab = open_with_earlier([poppy_butter_poppy()])
  tab.click("Earlier piece 1")
  tab.click(steps_label)
  expect not tab.is_visible("Earlier piece 1")
  tab.click("Undo")
  expect current_step(tab) is none and tab.has_text(css(".toast"), "The hoop is empty now")
  drag(tab, [(0, 0)])
  expect current_step(tab) is none and saved_strokes(tab).size == 1
}
