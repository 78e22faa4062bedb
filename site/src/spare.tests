// Each thread has some spare to hold the needle by.
import test_tabs { css }
import ./decoding/png { Picture }
import ./helpers {
  allowance_label, choices, longest_label, look_at_steps, open_back, open_other_back, save_picture,
  saving, spare_label, table_rows, total,
}
import ./samples { knots_along, poppy_butter_poppy, thirteen_knots, two_lines }
import ./sketch/motifs { at, knot }

with test_tabs

test "the spare starts at 0, goes to 10 by keyboard, and the page says what it adds" {
  tab = open_back([])
  expect tab.value(spare_label) == "0"
  tab.focus(longest_label)
  tab.press("tab")
  for (key, shown, words) in [
    ("right", "1 cm", "Each thread includes 1 cm"),
    ("end", "10 cm", "Each thread includes 10 cm"),
    ("home", "0 cm", "Nothing is added"),
  ] {
    tab.press(key)
    expect tab.texts(css("output[for=spare]")) == [shown] and total(tab) == "0.0 cm in all"
    expect tab.texts(css(".choice:has(#spare) + p")) == ["{words} for holding the needle."]
  }
}

test "a lone knot has the spare under Back and in its step, and it isn't painted" {
  set_time_limit(120s)
  tab = open_back([knot(:butter, at(0, 0))])
  expect table_rows(tab) == ["Butter 1 1.3 3.0 4.3"]
  without = Picture(save_picture(tab).body)
  tab.type(spare_label, "8")
  expect table_rows(tab) == ["Butter 1 1.3 11.0 12.3"]
  expect look_at_steps(tab) == ["1 Butter, 1 stitch Start a new thread of 12.3 cm. Fasten off."]

  // These rows go through the knot and its tails on both sides, and then through the caption.
  spared = Picture(save_picture(tab).body)
  expect every y in 520..800 { has_same_row(spared, without, y) }
  expect not has_same_row(spared, without, 1290)
}

fn has_same_row(a: Picture, b: Picture, y: Int) -> Bool {
  every x in 0..2520 { a.color_at(x, y) == b.color_at(x, y) }
}

test "a thread that's left waiting has the spare once, and one that's cut has it again" {
  tab = open_back(poppy_butter_poppy())
  tab.type(spare_label, "8")
  expect total(tab) == "26.9 cm in all"
  expect look_at_steps(tab) == [
    "1 Poppy, 1 stitch Start a new thread of 14.6 cm. Leave the needle waiting.",
    "2 Butter, 1 stitch Start a new thread of 12.3 cm. Fasten off.",
    "3 Poppy, 1 stitch Pick up the waiting thread. Fasten off.",
  ]
  tab.type(allowance_label, "0")
  expect table_rows(tab)[0] == "Poppy 2 2.5 22.0 24.5" and total(tab) == "36.8 cm in all"
  expect look_at_steps(tab) == ["1 Poppy", "2 Butter", "3 Poppy"].map(
    step => "{step}, 1 stitch Start a new thread of 12.3 cm. Fasten off."
  )
}

test "two lines on one thread have one spare" {
  tab = open_back(two_lines())
  tab.type(spare_label, "10")
  expect table_rows(tab) == ["Sage 1 15.7 21.6 37.3"]
}

test "a thread may be exactly the longest with its spare, and is cut sooner for more" {
  tab = open_back(thirteen_knots())
  tab.type(longest_label, "30")
  tab.type(spare_label, "5")
  expect look_at_steps(tab) == ["1 Butter, 13 stitches Start a new thread of 30.0 cm. Fasten off."]
  tab.type(spare_label, "6")
  expect table_rows(tab) == ["Butter 2 16.2 23.4 39.6"]
  expect look_at_steps(tab) == [
    "1 Butter, 12 stitches Start a new thread of 29.3 cm. Fasten off.",
    "2 Butter, 1 stitch Start a new thread of 10.3 cm. Fasten off.",
  ]
}

test "what tidying saves counts the spare, and it makes no cut that would take more" {
  tab = open_back(knots_along(:butter, [-600, 600]))
  tab.type(spare_label, "5")
  expect table_rows(tab) == ["Butter 1 2.5 20.0 22.5"]
  tab.click("Tidy the back")
  expect table_rows(tab) == ["Butter 2 2.5 16.0 18.5"]
  expect saving(tab) == "That saves 4.0 cm. The front is just the same."
  tab.type(spare_label, "10")
  expect table_rows(tab) == ["Butter 1 2.5 25.0 27.5"]
  expect saving(tab).starts_with("Tidying found no thread to save.")
}

test "with a spare, tidying takes one thread from left to right along a zigzag of knots" {
  tab = open_back(knots_along(:butter, [-600, 600, -200, 200]))
  tab.type(spare_label, "8")
  expect table_rows(tab) == ["Butter 1 5.0 34.8 39.8"]
  tab.click("Tidy the back")
  expect table_rows(tab) == ["Butter 1 5.0 22.9 27.9"]
  expect saving(tab) == "That saves 11.9 cm. The front is just the same."
}

test "tidying doesn't waste one color where it saves another" {
  butter = knots_along(:butter, [-250, 250])
  tab = open_back(butter + [-650.0, 650.0].map(x => knot(:ivory, at(x, 100))))
  tab.click("Tidy the back")
  tab.type(spare_label, "8")
  expect table_rows(tab) == ["Ivory 2 2.5 22.0 24.5", "Butter 1 2.5 16.0 18.5"]
  expect saving(tab) == "That saves 2.0 cm. The front is just the same."
  tab.type(spare_label, "5")
  expect table_rows(tab) == ["Ivory 2 2.5 16.0 18.5", "Butter 1 2.5 13.0 15.5"]
  expect saving(tab) == "That saves 5.0 cm. The front is just the same."
}

// The carries are 79.4 and 81.4 mm long.
test "tidying cuts a carry only when it's longer than two tails and the spare" {
  (x, row, words) = each(
    (400.0, "Butter 1 2.5 16.0 18.5", "Tidying found no thread to save."),
    (410.0, "Butter 2 2.5 16.0 18.5", "That saves 0.2 cm."),
  )
  tab = open_back(knots_along(:butter, [-x, x]))
  tab.type(spare_label, "5")
  tab.click("Tidy the back")
  expect table_rows(tab) == [row] and saving(tab) == "{words} The front is just the same."
}

test "choices that were saved without a spare stay, and it's kept with them" {
  tab = open_back([])
  tab.store(:local, "habits", `{"allowance":30,"is_tidy":true,"longest_cm":35}`)
  tab.reload()
  tab.click("Flip to the back")
  expect choices(tab) == ("3", "35", "0", true)

  other = open_other_back()
  other.type(spare_label, "7")
  expect choices(tab) == ("3", "35", "7", true)
  tab.click("Tidy the back")
  tab.reload()
  tab.click("Flip to the back")
  expect choices(tab) == ("3", "35", "7", false)
}
