// The table of lengths, and following a color from it.
import test_tabs { css, wait }
import ./helpers { is_blue, is_clear, is_red, open_back, saving, table_rows, thread_at, total }
import ./samples { poppy_dashes, sky_knots }
import ./sketch/motifs { at, line }

with test_tabs

test "the table gives each color's lengths, with the longest first" {
  tab = open_back(poppy_dashes() + sky_knots())
  expect tab.texts(css(".lengths th")) == ["Color", "Cuts", "Front", "Back", "Needed"]

  // Sky has carries of 50.4 and 39.6 mm, and two tails. Poppy has four tails.
  expect table_rows(tab) == ["Sky 1 3.8 12.0 15.8", "Poppy 2 0.8 6.0 6.8"]
  expect total(tab) == "22.6 cm in all"
  expect tab.texts(css(".dark-thread")) == ["Poppy"]
}

test "following a color hides the others until it's picked again" {
  tab = open_back([line(:poppy, [at(0, 300), at(400, 300)])] + sky_knots())
  tab.click("Follow Sky")
  wait(50ms)
  expect is_blue(thread_at(tab, "back", -400, 0)) and is_clear(thread_at(tab, "back", -200, 300))
  tab.click("Follow Sky")
  wait(50ms)
  expect is_blue(thread_at(tab, "back", -400, 0)) and is_red(thread_at(tab, "back", -200, 300))
}

test "an empty hoop needs no thread, and says what to do" {
  tab = open_back([])
  tab.click("Tidy the back")
  expect tab.is_visible("Nothing is sewn yet. Flip to the front, and sketch something.")
  expect total(tab) == "0.0 cm in all"
  expect saving(tab).starts_with("Tidying found no thread to save.")
}

test "a followed color is let go when the hoop is next flipped" {
  tab = open_back(poppy_dashes() + sky_knots())
  tab.click("Follow Poppy")
  expect tab.attribute("Follow Poppy", "aria-pressed") == "true"
  tab.click("Flip to the front")
  tab.click("Flip to the back")
  wait(50ms)
  expect is_blue(thread_at(tab, "back", -400, 0))
}
