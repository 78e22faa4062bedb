// The page plans the back with the allowance that the user chose, whatever else they do.
import test_tabs { BrowserTab, css, open_tab, wait }
import ./helpers {
  allowance_label, is_clear, is_red, open_back, table_rows, thread_at, thread_count,
}
import ./samples { five_dashes, poppy_dashes }

with test_tabs

// The bare cloth between one dash and the next, in whole millimeters rounded up. Each is under
// 30 mm, so tidying has no reason of its own to cut there.
const gaps = [2, 10, 11, 25]

// The controls, the table and the picture all agree with what was chosen.
fn expect_choices(tab: BrowserTab, allowance: Int, is_tidy: Bool) {
  wait(50ms)
  expect tab.value(allowance_label) == "{allowance}"
    and tab.texts(css("output[for=allowance]")) == ["{allowance} mm"]
  expect tab.is_checked("Tidy the back") == is_tidy
  expect thread_count(tab) == 1 + gaps.count(gap => gap > allowance)

  // This is the middle of the widest gap, which no tucked tail reaches.
  middle = thread_at(tab, "back", -125, 300)
  if allowance >= 25 { expect is_red(middle) } else if is_tidy { expect is_clear(middle) }
}

test "each gap is cut just when it's over the allowance, tidy or not" {
  tab = open_back(five_dashes())
  for is_tidy in [false, true] {
    if is_tidy { tab.click("Tidy the back") }
    for allowance in [0, 1, 2, 9, 10, 11, 24, 25, 100] {
      tab.type(allowance_label, "{allowance}")
      expect_choices(tab, allowance, is_tidy)
    }
  }
}

test "the allowance outlasts tidying, untidying, flipping and a reload" {
  set_time_limit(120s)
  tab = open_back(five_dashes())
  expect_choices(tab, 10, false)
  for allowance in [0, 25] {
    tab.type(allowance_label, "{allowance}")
    for is_tidy in [true, false] {
      tab.click("Tidy the back")
      expect_choices(tab, allowance, is_tidy)
      tab.click("Flip to the front")
      tab.click("Flip to the back")
      expect_choices(tab, allowance, is_tidy)
      tab.reload()
      tab.click("Flip to the back")
      expect_choices(tab, allowance, is_tidy)
    }
  }
}

test "two tabs each make a choice, and neither undoes the other's" {
  first = open_back(five_dashes())
  second = open_tab("/")
  second.set_reduced_motion(true)
  second.click("Flip to the back")
  first.type(allowance_label, "2")
  second.click("Tidy the back")
  for tab in [first, second] { expect_choices(tab, 2, true) }
}

test "tidying keeps an allowance from another tab, even one that it hasn't heard of" {
  tab = open_back(five_dashes())
  tab.store(:local, "habits", `{"allowance":20,"is_tidy":false}`, is_heard: false)
  tab.click("Tidy the back")
  expect_choices(tab, 2, true)
}

test "a dark thread is carried once the allowance covers the gap, which is remembered" {
  tab = open_back(poppy_dashes())
  tab.type(allowance_label, "19")
  expect tab.is_visible("19 mm") and thread_count(tab) == 2
  tab.type(allowance_label, "20")
  wait(50ms)
  expect table_rows(tab) == ["Poppy 1 0.8 5.0 5.8"]
  expect is_red(thread_at(tab, "back", -200, 300))
  tab.reload()
  tab.click("Flip to the back")
  expect tab.value(allowance_label) == "20"
}
