// What tidying does to the back, and what the page says that it saves.
import test_tabs { BrowserTab, wait }
import ./helpers {
  allowance_label, has_loose_tail, is_blue, is_clear, longest_label, look_at_steps, open_back,
  open_with, saving, spare_label, table_rows, thread_at, thread_count, total,
}
import ./samples { five_dashes, knots_along, knots_in_three_groups, sky_knots }
import ./sketch/motifs { at, knot }
import ./sketch/patterns { sprig }

with test_tabs

test "tidying changes the back and says what it saves, and can be taken back" {
  tab = open_back(sky_knots())
  expect is_blue(thread_at(tab, "back", -400, 0))
  tab.click("Tidy the back")
  wait(50ms)

  // That leaves one carry of 10.4 mm, and four tails.
  expect table_rows(tab) == ["Sky 2 3.8 7.0 10.8"]
  expect saving(tab) == "That saves 5.0 cm. The front is just the same."
  expect is_blue(thread_at(tab, "back", -150, 0)) and is_clear(thread_at(tab, "back", -400, 0))
  tab.click("Tidy the back")
  expect total(tab) == "15.8 cm in all"
}

test "loose tails are tucked in when the back is tidied" {
  tab = open_back([knot(:sky, at(0, 0))])
  expect has_loose_tail(tab, 0)
  tab.click("Tidy the back")
  expect not has_loose_tail(tab, 0) and is_blue(thread_at(tab, "back", 3, 0))
}

// Sewing neighbors together saves under a millimeter here, and each color is then rounded up.
test "tidying doesn't raise the total by rounding" {
  sky = [at(180, 120), at(90, 150), at(90, 90), at(60, 0)].map(place => knot(:sky, place))
  coral = [at(120, 150), at(150, 30), at(120, 120), at(60, 120)].map(place => knot(:coral, place))
  tab = open_back(sky + coral)
  expect total(tab) == "21.1 cm in all"
  tab.click("Tidy the back")
  expect total(tab) == "21.1 cm in all"
}

test "what tidying saves is measured at the same allowance" {
  tab = open_back([0, 2, 1].map(i => five_dashes()[i]))
  tab.click("Tidy the back")

  // As drawn, the carries would be 16.8 and 18.1 mm, and in a row they're 2.5 and 10.5 mm. At 2 mm,
  // only the shortest of those is allowed, and each cut takes 30 mm.
  for (allowance, saved) in [("2", "2.7"), ("25", "2.2")] {
    tab.type(allowance_label, allowance)
    expect saving(tab) == "That saves {saved} cm. The front is just the same."
  }
}

test "where tidying would take more thread, it only tucks in the tails" {
  tab = open_back(knots_in_three_groups())
  tab.type(longest_label, "20")
  expect thread_count(tab) == 2
    and total(tab) == "26.7 cm in all"
    and has_loose_tail(tab, 599, has_carry: true)
  tab.click("Tidy the back")
  expect thread_count(tab) == 2
    and total(tab) == "26.7 cm in all"
    and not has_loose_tail(tab, 599, has_carry: true)
  expect saving(tab).starts_with("Tidying found no thread to save.")
  expect not is_clear(thread_at(tab, "back", 440, 0))

  tab.type(longest_label, "50")
  wait(50ms)
  expect thread_count(tab) == 2
    and total(tab) == "25.4 cm in all"
    and is_clear(thread_at(tab, "back", 440, 0))
  expect saving(tab).starts_with("That saves 0.2 cm.")
  tab.click("Tidy the back")
  expect thread_count(tab) == 1 and total(tab) == "25.6 cm in all"
}

test "what tidying saves counts the spare, and it makes no cut that would take more" {
  tab = open_back(knots_along(:butter, [-600, 600]))
  tab.type(spare_label, "5")
  expect table_rows(tab) == ["Butter 1 2.5 20.0 22.5"]
  tab.click("Tidy the back")
  expect table_rows(tab) == ["Butter 2 2.5 16.0 18.5"]
  expect saving(tab) == "That saves 4.0 cm. The front is just the same."
  tab.type(spare_label, "10")
  expect table_rows(tab) == ["Butter 1 2.5 25.0 27.5"]
  expect saving(tab).starts_with("Tidying found no thread to save.")
}

test "with a spare, tidying takes one thread from left to right along a zigzag of knots" {
  tab = open_back(knots_along(:butter, [-600, 600, -200, 200]))
  tab.type(spare_label, "8")
  expect table_rows(tab) == ["Butter 1 5.0 34.8 39.8"]
  tab.click("Tidy the back")
  expect table_rows(tab) == ["Butter 1 5.0 22.9 27.9"]
  expect saving(tab) == "That saves 11.9 cm. The front is just the same."
}

test "tidying doesn't waste one color where it saves another" {
  butter = knots_along(:butter, [-250, 250])
  tab = open_back(butter + [-650.0, 650.0].map(x => knot(:ivory, at(x, 100))))
  tab.click("Tidy the back")
  tab.type(spare_label, "8")
  expect table_rows(tab) == ["Ivory 2 2.5 22.0 24.5", "Butter 1 2.5 16.0 18.5"]
  expect saving(tab) == "That saves 2.0 cm. The front is just the same."
  tab.type(spare_label, "5")
  expect table_rows(tab) == ["Ivory 2 2.5 16.0 18.5", "Butter 1 2.5 13.0 15.5"]
  expect saving(tab) == "That saves 5.0 cm. The front is just the same."
}

// The carries are 79.4 and 81.4 mm long.
test "tidying cuts a carry only when it's longer than two tails and the spare" {
  (x, row, words) = each(
    (400.0, "Butter 1 2.5 16.0 18.5", "Tidying found no thread to save."),
    (410.0, "Butter 2 2.5 16.0 18.5", "That saves 0.2 cm."),
  )
  tab = open_back(knots_along(:butter, [-x, x]))
  tab.type(spare_label, "5")
  tab.click("Tidy the back")
  expect table_rows(tab) == [row] and saving(tab) == "{words} The front is just the same."
}

test "the tidied sprig has no step for a leaf's tip alone" {
  set_time_limit(120s)
  tab = open_back(sprig())
  tab.type(spare_label, each("5", "8"))
  tab.click("Tidy the back")
  expect saving(tab).starts_with("That saves")
  steps = look_at_steps(tab)
  for green in ["Fern", "Lime", "Pine"] {
    expect steps.any(step => step.contains(" {green}, "))
    expect not steps.any(step => step.contains(" {green}, 1 stitch "))
  }
}

// How many steps there are, and how many millimeters they say to cut in all.
fn sum_of_steps(tab: BrowserTab) -> (Int, Int) {
  steps = look_at_steps(tab)
  lengths = steps.filter_map(step => step.cut_text("new thread of ").1?.cut(' ').0)
  (steps.size, lengths.sum(cm => cm.replace(".", "").to_int() else panic("no number")))
}

test "the wreath's threads and steps, as drawn and tidied" {
  set_time_limit(120s)
  tab = open_with([])
  tab.click("Wreath")
  tab.click("Flip to the back")
  expect total(tab) == "2,154.1 cm in all" and thread_count(tab) == 69
  expect sum_of_steps(tab) == (79, 21_570)
  tab.click("Tidy the back")
  expect total(tab) == "2,113.5 cm in all" and thread_count(tab) == 79
  expect sum_of_steps(tab) == (86, 21_167)
  expect saving(tab) == "That saves 40.6 cm. The front is just the same."
}
