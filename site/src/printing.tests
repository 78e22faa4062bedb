// The pattern on paper. A test has the print styles, but isn't split into sheets.
import test_tabs { BoundingBox, BrowserTab, css, role }
import ./helpers {
  allowance_label, current_step, listed_steps, longest_label, open_back, open_steps, spare_label,
  steps_label,
}
import ./samples { ivory_and_poppy, two_lines }
import ./sketch/patterns { sprig }

with test_tabs

const pixels_per_mm = 96.0 / 25.4

// Where the middle of a box is, in millimeters from the middle of the circle that's round it.
fn place_in(rim: BoundingBox, box: BoundingBox) -> (F64, F64) {
  across = box.x + box.width / 2.0 - rim.x - rim.width / 2.0
  below = box.y + box.height / 2.0 - rim.y - rim.height / 2.0
  (across / pixels_per_mm, below / pixels_per_mm)
}

fn is_near(measured: F64, wanted: F64) -> Bool { (measured - wanted).abs() < 0.25 }

fn size_of(tab: BrowserTab, selector: Str) -> (F64, F64) {
  box = tab.bounding_box(css(selector))
  (box.width / pixels_per_mm, box.height / pixels_per_mm)
}

test "the whole front is printed at true size, from any step, side or window" {
  tab = open_steps(ivory_and_poppy())
  tab.resize(each(1280, 360), 740)
  tab.click("Flip to the back")
  tab.click("Print the pattern")
  tab.set_printing(true)

  (across, down) = size_of(tab, ".tracing .rim")
  expect is_near(across, 136.0) and is_near(down, 136.0) and is_near(size_of(tab, ".bar").0, 50.0)
  rim = tab.bounding_box(css(".tracing .rim"))
  knots = tab.bounding_boxes(css(".tracing .knot")).map(box => place_in(rim, box))
  expect knots.size == 3
  for i, (x, y) in [(-50.0, 0.0), (50.0, 0.0), (30.0, -40.0)] {
    expect is_near(knots[i].0, x) and is_near(knots[i].1, y)
  }
}

test "lines are printed where they're sewn" {
  tab = open_steps(two_lines())
  tab.set_printing(true)
  (x, y) =
    place_in(tab.bounding_box(css(".tracing .rim")), tab.bounding_box(css(".tracing .lines")))
  expect is_near(x, 0.0) and is_near(y, 5.0) and is_near(size_of(tab, ".tracing .lines").0, 40.0)
  expect tab.attribute(css(".tracing .lines"), "d")?.bytes.count(byte => byte == 'M') == 40
}

test "paper has only the pattern, and the screen has only the page" {
  tab = open_steps(ivory_and_poppy())
  for is_printing in [false, true, false] {
    tab.set_printing(is_printing)
    expect tab.is_visible(css(".printout")) == is_printing
    for target in [role(:button), css(".hoop"), css(".panel"), css("h1")] {
      expect tab.is_visible(target) == not is_printing
    }
  }

  expect current_step(tab) == "Step 1 of 2"
}

test "the table, the choices and both steps follow, each with its own map" {
  tab = open_steps(ivory_and_poppy())
  tab.click("Flip to the back")
  tab.set_printing(true)
  expect tab.texts(css(".figures tr"))
    == ["Color Cuts Front Back Needed", "Ivory 1 2.5 13.0 15.5", "Poppy 1 1.3 3.0 4.3"]
  expect tab.texts(css(".printout h2")) == ["Thread needed: 19.8 cm in all", "Steps"]
  expect tab.has_text(css(".printout"), "Nothing is added for holding the needle.")
  expect tab.texts(css(".choices li")) == [
    "{allowance_label}: 10 mm",
    "{longest_label}: 50 cm",
    "{spare_label}: 0 cm",
    "Tidy the back: no",
  ]
  expect tab.texts(css(".printout ol li")) == [
    "Step 1 Ivory, 2 stitches Start a new thread of 15.5 cm. Fasten off.",
    "Step 2 Poppy, 1 stitch Start a new thread of 4.3 cm. Fasten off.",
  ]
  expect on_map(tab, 1, ".knot") == [(-50, 0), (50, 0)] and on_map(tab, 2, ".knot") == [(30, -40)]
  expect on_map(tab, 1, ".first-hole") == [(-50, 0)]
}

// Where these marks are on a step's map, in whole millimeters of the cloth.
fn on_map(tab: BrowserTab, number: Int, selector: Str) -> List<(Int, Int)> {
  rim = tab.bounding_box(css(".printout li:nth-child({number}) .rim"))
  scale = 136.0 * pixels_per_mm / rim.width
  tab.bounding_boxes(css(".printout li:nth-child({number}) {selector}")).map(box => {
    (x, y) = place_in(rim, box)
    ((x * scale).round().to_int_clamped(), (y * scale).round().to_int_clamped())
  })
}

test "the printout has the choices that were made, and their route" {
  tab = open_back(two_lines())
  tab.type(allowance_label, "3")
  tab.type(longest_label, "20")
  tab.click("Tidy the back")
  tab.click(steps_label)
  tab.set_printing(true)
  expect tab.texts(css(".choices li")) == [
    "{allowance_label}: 3 mm",
    "{longest_label}: 20 cm",
    "{spare_label}: 0 cm",
    "Tidy the back: yes",
  ]
  expect tab.texts(css(".figures tbody tr")) == ["Sage 2 15.7 13.6 29.3"]
  expect on_map(tab, 1, ".lines") == [(0, 0)] and on_map(tab, 2, ".lines") == [(0, 10)]
}

fn tracing_of(tab: BrowserTab) -> (List<Text>, List<BoundingBox>) {
  (tab.texts(css(".tracing")), tab.bounding_boxes(css(".tracing, .tracing *")))
}

test "the printout has the spare in every length and among the choices, but not in the tracing" {
  tab = open_steps(ivory_and_poppy())
  tab.set_printing(true)
  without = tracing_of(tab)
  tab.set_printing(false)
  tab.click("Done")
  tab.click("Flip to the back")
  tab.type(spare_label, "8")
  tab.click(steps_label)
  tab.set_printing(true)
  expect tracing_of(tab) == without
  expect tab.texts(css(".printout h2"))[0] == "Thread needed: 35.8 cm in all"
  expect tab.texts(css(".printout > p"))[0]
    == "Lengths are in cm. Each thread includes 8 cm for holding the needle."
  expect tab.texts(css(".figures tbody tr")) == ["Ivory 1 2.5 21.0 23.5", "Poppy 1 1.3 11.0 12.3"]
  expect tab.texts(css(".choices li"))[2] == "{spare_label}: 8 cm"
  expect tab.texts(css(".printout ol li")) == [
    "Step 1 Ivory, 2 stitches Start a new thread of 23.5 cm. Fasten off.",
    "Step 2 Poppy, 1 stitch Start a new thread of 12.3 cm. Fasten off.",
  ]
}

// A wider page would be shrunk to fit, and the front with it.
test "the sprig's printout has all 49 steps, and fits between A4's margins" {
  set_time_limit(120s)
  tab = open_steps(sprig())
  on_screen = listed_steps(tab).map(words => "Step {words}")
  tab.resize(702, 1000)
  tab.set_printing(true)
  expect on_screen.size == 49 and tab.texts(css(".printout ol li")) == on_screen
  expect tab.count(css(".map")) == 49 and tab.count(css(".figures tbody tr")) == 15
  expect not tab.overflows_horizontally(css("html"))
}
