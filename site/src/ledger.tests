import test_tabs { BrowserTab, TestColor, css, wait }
import ./helpers {
  allowance_label, has_loose_tail, is_blue, is_clear, is_red, longest_label, open_back, open_with,
  saving, spare_label, table_rows, thread_at, thread_count, total,
}
import ./samples { poppy_dashes, sky_knots }
import ./sketch/motifs { at, knot, line }
import ./sketch/patterns { sprig }

with test_tabs

test "the table gives each color's lengths, with the longest first" {
  tab = open_back(poppy_dashes() + sky_knots())
  expect tab.texts(css(".lengths th")) == ["Color", "Cuts", "Front", "Back", "Needed"]

  // Sky has carries of 50.4 and 39.6 mm, and two tails. Poppy has four tails.
  expect table_rows(tab) == ["Sky 1 3.8 12.0 15.8", "Poppy 2 0.8 6.0 6.8"]
  expect total(tab) == "22.6 cm in all"
  expect tab.texts(css(".dark-thread")) == ["Poppy"]
}

test "a dark thread is carried once the allowance covers the gap, which is remembered" {
  tab = open_back(poppy_dashes())
  tab.type(allowance_label, "19")
  expect tab.is_visible("19 mm") and thread_count(tab) == 2
  tab.type(allowance_label, "20")
  wait(50ms)
  expect table_rows(tab) == ["Poppy 1 0.8 5.0 5.8"]
  expect is_red(thread_at(tab, "back", -200, 300))
  tab.reload()
  tab.click("Flip to the back")
  expect tab.value(allowance_label) == "20"
}

test "tidying changes the back and says what it saves, and can be taken back" {
  tab = open_back(sky_knots())
  expect is_blue(thread_at(tab, "back", -400, 0))
  tab.click("Tidy the back")
  wait(50ms)

  // That leaves one carry of 10.4 mm, and four tails.
  expect table_rows(tab) == ["Sky 2 3.8 7.0 10.8"]
  expect saving(tab) == "That saves 5.0 cm. The front is just the same."
  expect is_blue(thread_at(tab, "back", -150, 0)) and is_clear(thread_at(tab, "back", -400, 0))
  tab.click("Tidy the back")
  expect total(tab) == "15.8 cm in all"
}

test "following a color hides the others until it's picked again" {
  tab = open_back([line(:poppy, [at(0, 300), at(400, 300)])] + sky_knots())
  tab.click("Follow Sky")
  wait(50ms)
  expect is_blue(thread_at(tab, "back", -400, 0)) and is_clear(thread_at(tab, "back", -200, 300))
  tab.click("Follow Sky")
  wait(50ms)
  expect is_blue(thread_at(tab, "back", -400, 0)) and is_red(thread_at(tab, "back", -200, 300))
}

test "an empty hoop needs no thread, and says what to do" {
  tab = open_back([])
  tab.click("Tidy the back")
  expect tab.is_visible("Nothing is sewn yet. Flip to the front, and sketch something.")
  expect total(tab) == "0.0 cm in all"
  expect saving(tab).starts_with("Tidying found no thread to save.")
}

test "no choice about the back changes a pixel of the front" {
  tab = open_with(sprig())
  before = front_sample(tab)
  expect before.count(color => not is_clear(color)) > 15
  tab.click("Flip to the back")
  tab.click("Tidy the back")
  tab.type(allowance_label, "0")
  tab.type(longest_label, "20")
  tab.type(spare_label, "10")
  tab.click("Flip to the front")
  wait(1s)
  expect front_sample(tab) == before
}

// This cuts through the rose, where three colors lie on one another.
fn front_sample(tab: BrowserTab) -> List<TestColor> {
  List.filled_by(25, i => thread_at(tab, "front", -200 + 15 * i, -330))
}

test "loose tails are tucked in when the back is tidied" {
  tab = open_back([knot(:sky, at(0, 0))])
  expect has_loose_tail(tab, 0)
  tab.click("Tidy the back")
  expect not has_loose_tail(tab, 0) and is_blue(thread_at(tab, "back", 3, 0))
}

test "a followed color is let go when the hoop is next flipped" {
  tab = open_back(poppy_dashes() + sky_knots())
  tab.click("Follow Poppy")
  expect tab.attribute("Follow Poppy", "aria-pressed") == "true"
  tab.click("Flip to the front")
  tab.click("Flip to the back")
  wait(50ms)
  expect is_blue(thread_at(tab, "back", -400, 0))
}

// Sewing neighbors together saves under a millimeter here, and each color is then rounded up.
test "tidying doesn't raise the total by rounding" {
  sky = [at(180, 120), at(90, 150), at(90, 90), at(60, 0)].map(place => knot(:sky, place))
  coral = [at(120, 150), at(150, 30), at(120, 120), at(60, 120)].map(place => knot(:coral, place))
  tab = open_back(sky + coral)
  expect total(tab) == "21.1 cm in all"
  tab.click("Tidy the back")
  expect total(tab) == "21.1 cm in all"
}
