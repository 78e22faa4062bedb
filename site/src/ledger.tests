// The table of lengths, and following a color from it.
import test_tabs { css, wait }
import ./helpers {
  drag, has_loose_tail, is_blue, is_clear, is_red, open_back, open_with, saving, steps_label,
  table_rows, thread_at, total,
}
import ./samples { poppy_dashes, sky_knots, three_way_tie }
import ./sketch/motifs { at, knot, line }

with test_tabs

test "the table gives each color's lengths, with the longest first" {
  tab = open_back(poppy_dashes() + sky_knots())
  expect tab.texts(css(".lengths th")) == ["Color", "Cuts", "Front", "Back", "Needed"]

  // Sky has carries of 50.4 and 39.6 mm, and two tails. Poppy has four tails.
  expect table_rows(tab) == ["Sky 1 3.8 12.0 15.8", "Poppy 2 0.8 6.0 6.8"]
  expect total(tab) == "22.6 cm in all"
  expect tab.texts(css(".dark-thread")) == ["Poppy"]
}

test "following a color hides the others until it's picked again" {
  tab = open_back([line(:poppy, [at(0, 300), at(400, 300)])] + sky_knots())
  tab.click("Follow Sky")
  wait(50ms)
  expect is_blue(thread_at(tab, "back", -400, 0)) and is_clear(thread_at(tab, "back", -200, 300))
  tab.click("Follow Sky")
  wait(50ms)
  expect is_blue(thread_at(tab, "back", -400, 0)) and is_red(thread_at(tab, "back", -200, 300))
}

test "an empty hoop needs no thread, and says what to do" {
  tab = open_back([])
  tab.click("Tidy the back")
  expect tab.is_visible("Nothing is sewn yet. Flip to the front, and sketch something.")
  expect total(tab) == "0.0 cm in all"
  expect saving(tab).starts_with("Tidying found no thread to save.")
}

test "a followed color is let go when the hoop is next flipped" {
  tab = open_back(poppy_dashes() + sky_knots())
  tab.click("Follow Poppy")
  expect tab.attribute("Follow Poppy", "aria-pressed") == "true"
  tab.click("Flip to the front")
  tab.click("Flip to the back")
  wait(50ms)
  expect is_blue(thread_at(tab, "back", -400, 0))
}

test "colors that tie keep the workbox's order, and Needed turns the table round but not the printout" {
  tab = open_back(three_way_tie())
  butter = "Butter 1 2.5 5.0 7.5"
  tied = ["Sage", "Poppy", "Ivory"].map(color => "{color} 1 1.3 3.0 4.3")
  expect table_rows(tab) == [butter] + tied and total(tab) == "20.4 cm in all"
  tab.click("Needed")
  expect table_rows(tab) == tied + [butter]
  tab.click("Needed")
  expect table_rows(tab) == [butter] + tied
  tab.click("Needed")
  tab.click(steps_label)
  tab.set_printing(true)
  expect tab.texts(css(".figures tbody tr")) == [butter] + tied
}

test "the table stays turned round while the hoop is empty" {
  tab = open_with([])
  for (color, x) in [("Sky", -100), ("Sky", 100), ("Sage", 300)] {
    tab.click(color)
    drag(tab, [(x, 0)])
  }

  tab.click("Flip to the back")
  tab.click("Needed")
  for _ in 0..3 { tab.click("Undo") }
  expect table_rows(tab).is_empty()
  for _ in 0..3 { tab.click("Redo") }
  expect table_rows(tab) == ["Sage 1 1.3 3.0 4.3", "Sky 1 2.5 5.0 7.5"]
}

test "a color isn't followed while Undo has taken it away, and is again after Redo" {
  tab = open_with([knot(:sky, at(-200, 0))])
  tab.click("Poppy")
  drag(tab, [(200, 0)])
  tab.click("Flip to the back")
  tab.click("Follow Poppy")
  expect not has_loose_tail(tab, 200) and has_loose_tail(tab, -200)
  tab.click("Undo")
  expect has_loose_tail(tab, 200) and tab.count(css(".lengths [aria-pressed=true]")) == 0
  tab.click("Redo")
  expect not has_loose_tail(tab, 200) and has_loose_tail(tab, -200)
  expect tab.attribute("Follow Poppy", "aria-pressed") == "true"
}
