// A thread runs out at the length that the user chose.
import test_tabs { wait }
import ./helpers {
  is_clear, longest_label, look_at_steps, open_back, table_rows, thread_at, thread_count, total,
}
import ./samples { knot_and_long_line, thirteen_knots, two_leaves, two_lines }
import ./sketch/patterns { sprig }

with test_tabs

test "a thread may be exactly the longest" {
  tab = open_back(thirteen_knots())
  tab.type(longest_label, "25")
  expect table_rows(tab) == ["Butter 1 16.2 8.8 25.0"]
  tab.type(longest_label, "24")
  expect table_rows(tab) == ["Butter 2 16.2 11.4 27.6"]
}

test "a line that would fit a new thread gets one, and the back has no carry to it" {
  tab = open_back(two_lines())
  expect table_rows(tab) == ["Sage 1 15.7 11.6 27.3"]

  // Tidying keeps this route, and takes the tails out of the way.
  tab.click("Tidy the back")
  wait(50ms)
  expect not is_clear(thread_at(tab, "back", -200, 50))
  tab.type(longest_label, "20")
  wait(50ms)
  expect is_clear(thread_at(tab, "back", -200, 50))
  tab.click("Tidy the back")
  expect table_rows(tab) == ["Sage 2 15.7 13.6 29.3"]
}

test "a leaf that would fit a new thread gets one, tips and all" {
  tab = open_back(two_leaves())
  tab.type(longest_label, "30")
  expect thread_count(tab) == 2 and total(tab) == "45.2 cm in all"
  expect look_at_steps(tab)
    == [1, 2].map(step => "{step} Sage, 23 stitches Start a new thread of 22.6 cm. Fasten off.")
}

test "a line that's too long for any thread begins on what's left" {
  tab = open_back(knot_and_long_line())
  tab.type(longest_label, "20")
  expect table_rows(tab) == ["Sage 3 25.5 21.8 47.3"]
}

test "the sprig's threads, at each length and tidied" {
  set_time_limit(120s)
  tab = open_back(sprig())
  expect thread_count(tab) == 41
    and total(tab) == "1,575.1 cm in all"
    and table_rows(tab)[0] == "Poppy 8 166.7 187.5 354.2"
  tab.click("Tidy the back")
  expect thread_count(tab) == 50 and total(tab) == "1,505.5 cm in all"
  tab.click("Tidy the back")
  tab.type(longest_label, "20")
  expect thread_count(tab) == 100 and total(tab) == "1,638.1 cm in all"
  tab.type(longest_label, "100")
  expect thread_count(tab) == 28 and total(tab) == "1,566.6 cm in all"
}
