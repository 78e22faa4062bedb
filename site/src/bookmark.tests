// The step that someone has got to is kept for as long as the route is the same.
import test_tabs { BrowserTab, css, open_tab }
import ./helpers {
  add_unheard, allowance_label, current_step, drag, listed_steps, longest_label, look_at_steps,
  open_other_back, open_steps, open_with, pick_step, spare_label, steps_label, total,
}
import ./samples { poppy_butter_poppy, two_leaves, two_lines }
import ./sketch/motifs { at, knot }
import ./sketch/patterns { sprig }

with test_tabs

fn expect_at(tab: BrowserTab, step: Str, is_told: Bool = false) {
  expect current_step(tab) == step
  expect tab.is_visible("The route has changed, so you're back at step 1.") == is_told
}

fn at_second_step() -> BrowserTab {
  tab = open_steps(poppy_butter_poppy())
  expect_at(tab, "Step 1 of 3")
  tab.click("Next")
  tab
}

test "the sprig's step outlasts a flip, Done and a reload, until another tab changes the route" {
  set_time_limit(120s)
  tab = open_steps(sprig())
  pick_step(tab, 20)
  tab.click("Flip to the back")
  tab.click("Done")
  tab.reload()
  expect current_step(tab) is none
  tab.click(steps_label)
  expect_at(tab, "Step 20 of 49")

  // :unsent is the one area that Stet brings back after a crash, as test/crash.mjs shows.
  expect tab.stored(:unsent, "bookmark") is not none

  open_other_back().type(longest_label, "20")
  expect_at(tab, "Step 1 of 103", is_told: true)
  tab.click("Next")
  expect_at(tab, "Step 2 of 103")
}

test "a change while the steps are closed is told of until it's been seen, though the count is the same" {
  tab = at_second_step()
  tab.click("Done")
  tab.click("Flip to the back")
  tab.type(allowance_label, "0")
  for _ in 0..2 {
    tab.reload()
    tab.press("escape")
    tab.click(steps_label)
    expect_at(tab, "Step 1 of 3", is_told: true)
  }

  tab.click("Done")
  tab.click(steps_label)
  expect_at(tab, "Step 1 of 3")
}

test "someone who is still at step 1 is told too" {
  tab = open_steps(poppy_butter_poppy())
  open_other_back().type(allowance_label, "0")
  expect_at(tab, "Step 1 of 3", is_told: true)
}

test "choices that leave the route as it was keep the step" {
  tab = at_second_step()
  other = open_other_back()
  other.type(allowance_label, "50")
  other.type(longest_label, "20")
  other.click("Tidy the back")
  expect_at(tab, "Step 2 of 3")
}

test "a spare that changes only the lengths keeps the step" {
  tab = at_second_step()
  other = open_other_back()
  for (cm, length) in [("8", "12.3"), ("3", "7.3")] {
    other.type(spare_label, cm)
    expect_at(tab, "Step 2 of 3")
    expect tab.has_text(css(".current"), "Start a new thread of {length} cm.")
  }

  tab.reload()
  tab.click("Flip to the back")
  expect tab.value(spare_label) == "3" and total(tab) == "16.9 cm in all"
}

test "a spare that makes a thread run out changes the route, until it's taken back" {
  tab = open_steps(poppy_butter_poppy() + two_lines())
  tab.click("Next")
  other = open_other_back()
  other.type(longest_label, "30")
  other.type(spare_label, "3")
  expect_at(tab, "Step 1 of 5", is_told: true)
  other.type(spare_label, "2")
  expect_at(tab, "Step 2 of 4")
}

test "a step that was saved before there was a spare is kept" {
  set_time_limit(120s)
  tab = open_with(sprig())
  route = "ce82973627d0d6191d65885a7031c236ff460b6e3c647e61ea9041707f5eb147"
  tab.store(:unsent, "bookmark", "\{\"route\":\"{route}\",\"position\":19\}")
  tab.store(:local, "habits", `{"allowance":100,"is_tidy":false,"longest_cm":50}`)
  tab.reload()
  tab.click("Flip to the back")
  expect tab.value(spare_label) == "0" and total(tab) == "1,575.1 cm in all"
  tab.click(steps_label)
  expect_at(tab, "Step 20 of 49")
  expect listed_steps(tab).count(step => step.contains("Start a new")) == 41
}

test "someone who was following a route that split a leaf is told that it has changed" {
  tab = open_with(two_leaves())
  route = "774de0e462af37248c47e8021dc5a597e7031b81f09ebc54949fc03432259874"
  tab.store(:unsent, "bookmark", "\{\"route\":\"{route}\",\"position\":1\}")
  tab.store(:local, "habits", `{"allowance":100,"is_tidy":false,"longest_cm":30}`)
  tab.click(steps_label)
  expect_at(tab, "Step 1 of 2", is_told: true)
}

test "a stray stroke that's undone doesn't lose the step" {
  tab = at_second_step()
  tab.click("Done")
  drag(tab, [(-300, 0)])
  tab.click(steps_label)
  expect_at(tab, "Step 1 of 4", is_told: true)
  tab.click("Undo")
  expect_at(tab, "Step 2 of 3")
}

test "the step outlasts starting over and Undo, unless the other piece's steps were opened" {
  set_time_limit(120s)
  looks_at_wreath = each(false, true)
  tab = open_with([])
  tab.click("Sprig")
  tab.click(steps_label)
  pick_step(tab, 20)
  tab.click("Done")
  tab.click("Wreath")
  if looks_at_wreath { _ = look_at_steps(tab) }
  tab.click("Undo")
  tab.click(steps_label)
  step = if looks_at_wreath { "Step 1 of 49" } else { "Step 20 of 49" }
  expect_at(tab, step, is_told: looks_at_wreath)
}

test "two tabs are at the same step" {
  tab = at_second_step()
  other = open_tab("/")
  other.click(steps_label)
  expect_at(other, "Step 2 of 3")
  other.click("Next")
  expect_at(tab, "Step 3 of 3")
}

test "a tab that was frozen doesn't go on in a route that has changed" {
  (changes_piece, button) = (each(true, false), each("Next", "Done"))
  tab = at_second_step()
  if changes_piece {
    add_unheard(tab, knot(:poppy, at(250, 0)))
  } else {
    tab.store(:local, "habits", `{"allowance":0,"is_tidy":false}`, is_heard: false)
  }

  tab.click(button)
  if button == "Done" { tab.click(steps_label) }
  expect_at(tab, "Step 1 of 3", is_told: true)
}

test "a tab that was frozen opens at the step that another got to" {
  tab = at_second_step()
  second = tab.stored(:unsent, "bookmark")
  tab.click("Previous")
  tab.click("Done")
  tab.store(:unsent, "bookmark", second, is_heard: false)
  tab.click(steps_label)
  expect_at(tab, "Step 2 of 3")
}

test "the steps can be followed when the saved step can't be read, or storage is full" {
  tab = open_with(poppy_butter_poppy())
  tab.store(:unsent, "bookmark", each("garbage", `{"route":"","position":-1}`))
  tab.set_storage_full(each(false, true))
  tab.click(steps_label)
  for number in 1..=3 {
    expect_at(tab, "Step {number} of 3")
    tab.press_in("Next", "enter")
  }
}
