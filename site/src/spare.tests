// Each thread has some spare to hold the needle by.
import test_tabs
import ./decoding/png { Picture }
import ./helpers {
  allowance_label, longest_label, look_at_steps, open_back, save_picture, spare_label, table_rows,
  total,
}
import ./samples { poppy_butter_poppy, thirteen_knots, two_lines }
import ./sketch/motifs { at, knot }

with test_tabs

test "a lone knot has the spare under Back and in its step, and it isn't painted" {
  set_time_limit(120s)
  tab = open_back([knot(:butter, at(0, 0))])
  expect table_rows(tab) == ["Butter 1 1.3 3.0 4.3"]
  without = Picture(save_picture(tab).body)
  tab.type(spare_label, "8")
  expect table_rows(tab) == ["Butter 1 1.3 11.0 12.3"]
  expect look_at_steps(tab) == ["1 Butter, 1 stitch Start a new thread of 12.3 cm. Fasten off."]

  // These rows go through the knot and its tails on both sides, and then through the caption.
  spared = Picture(save_picture(tab).body)
  expect every y in 520..800 { has_same_row(spared, without, y) }
  expect not has_same_row(spared, without, 1290)
}

fn has_same_row(a: Picture, b: Picture, y: Int) -> Bool {
  every x in 0..2520 { a.color_at(x, y) == b.color_at(x, y) }
}

test "a thread that's left waiting has the spare once, and one that's cut has it again" {
  tab = open_back(poppy_butter_poppy())
  tab.type(spare_label, "8")
  expect total(tab) == "26.9 cm in all"
  expect look_at_steps(tab) == [
    "1 Poppy, 1 stitch Start a new thread of 14.6 cm. Leave the needle waiting.",
    "2 Butter, 1 stitch Start a new thread of 12.3 cm. Fasten off.",
    "3 Poppy, 1 stitch Pick up the waiting thread. Fasten off.",
  ]
  tab.type(allowance_label, "0")
  expect table_rows(tab)[0] == "Poppy 2 2.5 22.0 24.5" and total(tab) == "36.8 cm in all"
  expect look_at_steps(tab) == ["1 Poppy", "2 Butter", "3 Poppy"].map(
    step => "{step}, 1 stitch Start a new thread of 12.3 cm. Fasten off."
  )
}

test "two lines on one thread have one spare" {
  tab = open_back(two_lines())
  tab.type(spare_label, "10")
  expect table_rows(tab) == ["Sage 1 15.7 21.6 37.3"]
}

test "a thread may be exactly the longest with its spare, and is cut sooner for more" {
  tab = open_back(thirteen_knots())
  tab.type(longest_label, "30")
  tab.type(spare_label, "5")
  expect look_at_steps(tab) == ["1 Butter, 13 stitches Start a new thread of 30.0 cm. Fasten off."]
  tab.type(spare_label, "6")
  expect table_rows(tab) == ["Butter 2 16.2 23.4 39.6"]
  expect look_at_steps(tab) == [
    "1 Butter, 12 stitches Start a new thread of 29.3 cm. Fasten off.",
    "2 Butter, 1 stitch Start a new thread of 10.3 cm. Fasten off.",
  ]
}
