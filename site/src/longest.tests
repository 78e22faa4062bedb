// A thread runs out at the length that the user chose.
import test_tabs { BrowserTab, css, open_tab, wait }
import ./helpers { is_clear, open_back, thread_at }
import ./samples {
  knot_and_long_line, knots_in_three_groups, thirteen_knots, two_leaves, two_lines,
}
import ./sketch/motifs { spokes }
import ./sketch/patterns { sprig }

with test_tabs

const slider = "Longest thread"

fn rows(tab: BrowserTab) -> List<Text> { tab.texts(css(".lengths tbody tr")) }

// How many threads there are, and how much they take in all.
fn totals(tab: BrowserTab) -> (Int, Text) {
  cuts = tab.texts(css(".lengths td:nth-child(2)")).sum(it => it.to_int() else panic("no number"))
  (cuts, tab.texts(css(".total"))[0])
}

test "the longest thread starts at 50 cm, and goes from 20 to 100" {
  tab = open_back([])
  expect tab.value(slider) == "50" and tab.is_visible("Nothing is added for holding the needle.")
  for (key, shown) in [("home", "20 cm"), ("right", "21 cm"), ("end", "100 cm")] {
    tab.press_in(slider, key)
    expect tab.texts(css("output[for=longest]")) == [shown]
  }
}

test "a thread may be exactly the longest" {
  tab = open_back(thirteen_knots())
  tab.type(slider, "25")
  expect rows(tab) == ["Butter 1 16.2 8.8 25.0"]
  tab.type(slider, "24")
  expect rows(tab) == ["Butter 2 16.2 11.4 27.6"]
}

test "a line that would fit a new thread gets one, and the back has no carry to it" {
  tab = open_back(two_lines())
  expect rows(tab) == ["Sage 1 15.7 11.6 27.3"]

  // Tidying keeps this route, and takes the tails out of the way.
  tab.click("Tidy the back")
  wait(50ms)
  expect not is_clear(thread_at(tab, "back", -200, 50))
  tab.type(slider, "20")
  wait(50ms)
  expect is_clear(thread_at(tab, "back", -200, 50))
  tab.click("Tidy the back")
  expect rows(tab) == ["Sage 2 15.7 13.6 29.3"]
}

fn steps(tab: BrowserTab) -> List<Text> {
  tab.click("Sew it step by step")
  tab.texts(css("#step-list button > span:last-child"))
}

test "a leaf that would fit a new thread gets one, tips and all" {
  tab = open_back(two_leaves())
  tab.type(slider, "30")
  expect totals(tab) == (2, "45.2 cm in all")
  expect steps(tab)
    == List.filled(2, "Sage, 23 stitches Start a new thread of 22.6 cm. Fasten off.")
}

test "the tidied sprig has no step for a leaf's tip alone" {
  set_time_limit(120s)
  tab = open_back(sprig())
  tab.type("Spare for the needle", each("5", "8"))
  tab.click("Tidy the back")
  expect tab.has_text(css(".saving"), "That saves")
  listed = steps(tab)
  for green in ["Fern", "Lime", "Pine"] {
    expect listed.any(step => step.starts_with("{green}, "))
    expect not listed.any(step => step.starts_with("{green}, 1 stitch "))
  }
}

test "a line that's too long for any thread begins on what's left" {
  tab = open_back(knot_and_long_line())
  tab.type(slider, "20")
  expect rows(tab) == ["Sage 3 25.5 21.8 47.3"]
}

test "where tidying would take more thread, it only tucks in the tails" {
  tab = open_back(knots_in_three_groups())
  tab.type(slider, "20")
  expect totals(tab) == (2, "26.7 cm in all") and has_loose_tail(tab)
  tab.click("Tidy the back")
  expect totals(tab) == (2, "26.7 cm in all") and not has_loose_tail(tab)
  expect tab.has_text(css(".saving"), "Tidying found no thread to save.")
  expect not is_clear(thread_at(tab, "back", 440, 0))

  tab.type(slider, "50")
  wait(50ms)
  expect totals(tab) == (2, "25.4 cm in all") and is_clear(thread_at(tab, "back", 440, 0))
  expect tab.has_text(css(".saving"), "That saves 0.2 cm.")
  tab.click("Tidy the back")
  expect totals(tab) == (1, "25.6 cm in all")
}

// Whether any thread is 4 mm from the leftmost knot, and off the line of its carry.
fn has_loose_tail(tab: BrowserTab) -> Bool {
  wait(50ms)
  circle = spokes(40, 40.0).map(place => place.nearest_point()).filter(point => point.y.abs() > 10)
  circle.any(point => not is_clear(thread_at(tab, "back", 599 + point.x, point.y)))
}

test "the sprig's threads, at each length and tidied" {
  set_time_limit(120s)
  tab = open_back(sprig())
  expect totals(tab) == (41, "1,575.1 cm in all") and rows(tab)[0] == "Poppy 8 166.7 187.5 354.2"
  tab.click("Tidy the back")
  expect totals(tab) == (50, "1,505.5 cm in all")
  tab.click("Tidy the back")
  tab.type(slider, "20")
  expect totals(tab) == (100, "1,638.1 cm in all")
  tab.type(slider, "100")
  expect totals(tab) == (28, "1,566.6 cm in all")
}

fn choices(tab: BrowserTab) -> (Text, Text, Bool) {
  allowance = tab.value("Bare cloth a dark thread may cross")
  (allowance, tab.value(slider), tab.is_checked("Tidy the back"))
}

test "choices that were saved without a longest thread stay, and it's kept with them" {
  tab = open_back([])
  tab.store(:local, "habits", `{"allowance":30,"is_tidy":true}`)
  tab.reload()
  tab.click("Flip to the back")
  expect choices(tab) == ("3", "50", true)

  other = open_tab("/")
  other.click("Flip to the back")
  other.type(slider, "35")
  expect choices(tab) == ("3", "35", true)
  tab.click("Tidy the back")
  tab.reload()
  tab.click("Flip to the back")
  expect choices(tab) == ("3", "35", false)
}
