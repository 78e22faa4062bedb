// Where the choices about the back start, how far they go and how they are kept.
import test_tabs { BrowserTab, TestColor, css, wait }
import ./helpers {
  allowance_label, choices, is_clear, longest_label, open_back, open_other_back, open_with,
  spare_label, thread_at, total,
}
import ./sketch/motifs { at, knot }
import ./sketch/patterns { sprig }

with test_tabs

test "the longest thread starts at 50 cm, and goes from 20 to 100" {
  tab = open_back([])
  expect tab.value(longest_label) == "50"
    and tab.is_visible("Nothing is added for holding the needle.")
  for (key, shown) in [("home", "20 cm"), ("right", "21 cm"), ("end", "100 cm")] {
    tab.press_in(longest_label, key)
    expect tab.texts(css("output[for=longest]")) == [shown]
  }
}

test "the spare starts at 0, goes to 10 by keyboard, and the page says what it adds" {
  tab = open_back([])
  expect tab.value(spare_label) == "0"
  tab.focus(longest_label)
  tab.press("tab")
  for (key, shown, words) in [
    ("right", "1 cm", "Each thread includes 1 cm"),
    ("end", "10 cm", "Each thread includes 10 cm"),
    ("home", "0 cm", "Nothing is added"),
  ] {
    tab.press(key)
    expect tab.texts(css("output[for=spare]")) == [shown] and total(tab) == "0.0 cm in all"
    expect tab.texts(css(".choice:has(#spare) + p")) == ["{words} for holding the needle."]
  }
}

test "choices that were saved without a longest thread stay, and it's kept with them" {
  tab = open_back([])
  tab.store(:local, "habits", `{"allowance":30,"is_tidy":true}`)
  tab.reload()
  tab.click("Flip to the back")
  expect choices(tab) == ("3", "50", "0", true)

  other = open_other_back()
  other.type(longest_label, "35")
  expect choices(tab) == ("3", "35", "0", true)
  tab.click("Tidy the back")
  tab.reload()
  tab.click("Flip to the back")
  expect choices(tab) == ("3", "35", "0", false)
}

test "choices that were saved without a spare stay, and it's kept with them" {
  tab = open_back([])
  tab.store(:local, "habits", `{"allowance":30,"is_tidy":true,"longest_cm":35}`)
  tab.reload()
  tab.click("Flip to the back")
  expect choices(tab) == ("3", "35", "0", true)

  other = open_other_back()
  other.type(spare_label, "7")
  expect choices(tab) == ("3", "35", "7", true)
  tab.click("Tidy the back")
  tab.reload()
  tab.click("Flip to the back")
  expect choices(tab) == ("3", "35", "7", false)
}

test "no choice about the back changes a pixel of the front" {
  tab = open_with(sprig())
  before = front_sample(tab)
  expect before.count(color => not is_clear(color)) > 15
  tab.click("Flip to the back")
  tab.click("Tidy the back")
  tab.type(allowance_label, "0")
  tab.type(longest_label, "20")
  tab.type(spare_label, "10")
  tab.click("Flip to the front")
  wait(1s)
  expect front_sample(tab) == before
}

// This cuts through the rose, where three colors lie on one another.
fn front_sample(tab: BrowserTab) -> List<TestColor> {
  List.filled_by(25, i => thread_at(tab, "front", -200 + 15 * i, -330))
}

test "saved choices that are out of range, incomplete or unreadable all start afresh, with no notice" {
  tab = open_with([knot(:fern, at(0, 0))])
  tab.store(
    :local,
    "habits",
    each(
      `{"allowance":30,"is_tidy":true,"longest_cm":19}`,
      `{"allowance":30,"is_tidy":true,"spare_cm":11}`,
      `{"allowance":30}`,
      `{"is_tidy":true}`,
      "garbage",
    ),
  )
  tab.reload()
  tab.click("Flip to the back")
  expect choices(tab) == ("10", "50", "0", false) and total(tab) == "4.3 cm in all"
  expect tab.count(css(".alert, .toast")) == 0
}
