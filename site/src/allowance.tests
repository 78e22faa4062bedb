// The page plans the back with the allowance that the user chose, whatever else they do.
import test_tabs { BrowserTab, css, open_tab, wait }
import ./helpers { allowance_label, is_clear, is_red, open_back, saving, thread_at, thread_count }
import ./sketch/motifs { at, line }
import ./sketch/stroke { Stroke }

with test_tabs

// The bare cloth between one dash and the next, in whole millimeters rounded up. Each is under
// 30 mm, so tidying has no reason of its own to cut there.
const gaps = [2, 10, 11, 25]

// Five dashes in a row, each of one stitch. The stitches hide 1 mm between them, so each gap has
// 0.5 mm less bare cloth than `gaps` says.
const starts = [-400.0, -337.0, -194.0, -41.0, 252.0]

fn dashes() -> List<Stroke> {
  starts.map(x => line(:poppy, [at(x, 300), at(x + 38.0, 300)]))
}

// The controls, the table and the picture all agree with what was chosen.
fn expect_choices(tab: BrowserTab, allowance: Int, is_tidy: Bool) {
  wait(50ms)
  expect tab.value(allowance_label) == "{allowance}"
    and tab.texts(css("output[for=allowance]")) == ["{allowance} mm"]
  expect tab.is_checked("Tidy the back") == is_tidy
  expect thread_count(tab) == 1 + gaps.count(gap => gap > allowance)

  // This is the middle of the widest gap, which no tucked tail reaches.
  middle = thread_at(tab, "back", -125, 300)
  if allowance >= 25 { expect is_red(middle) } else if is_tidy { expect is_clear(middle) }
}

test "each gap is cut just when it's over the allowance, tidy or not" {
  tab = open_back(dashes())
  for is_tidy in [false, true] {
    if is_tidy { tab.click("Tidy the back") }
    for allowance in [0, 1, 2, 9, 10, 11, 24, 25, 100] {
      tab.type(allowance_label, "{allowance}")
      expect_choices(tab, allowance, is_tidy)
    }
  }
}

test "the allowance outlasts tidying, untidying, flipping and a reload" {
  set_time_limit(120s)
  tab = open_back(dashes())
  expect_choices(tab, 10, false)
  for allowance in [0, 25] {
    tab.type(allowance_label, "{allowance}")
    for is_tidy in [true, false] {
      tab.click("Tidy the back")
      expect_choices(tab, allowance, is_tidy)
      tab.click("Flip to the front")
      tab.click("Flip to the back")
      expect_choices(tab, allowance, is_tidy)
      tab.reload()
      tab.click("Flip to the back")
      expect_choices(tab, allowance, is_tidy)
    }
  }
}

test "what tidying saves is measured at the same allowance" {
  tab = open_back([0, 2, 1].map(i => dashes()[i]))
  tab.click("Tidy the back")

  // As drawn, the carries would be 16.8 and 18.1 mm, and in a row they're 2.5 and 10.5 mm. At 2 mm,
  // only the shortest of those is allowed, and each cut takes 30 mm.
  for (allowance, saved) in [("2", "2.7"), ("25", "2.2")] {
    tab.type(allowance_label, allowance)
    expect saving(tab) == "That saves {saved} cm. The front is just the same."
  }
}

test "two tabs each make a choice, and neither undoes the other's" {
  first = open_back(dashes())
  second = open_tab("/")
  second.set_reduced_motion(true)
  second.click("Flip to the back")
  first.type(allowance_label, "2")
  second.click("Tidy the back")
  for tab in [first, second] { expect_choices(tab, 2, true) }
}

test "tidying keeps an allowance from another tab, even one that it hasn't heard of" {
  tab = open_back(dashes())
  tab.store(:local, "habits", `{"allowance":20,"is_tidy":false}`, is_heard: false)
  tab.click("Tidy the back")
  expect_choices(tab, 2, true)
}
