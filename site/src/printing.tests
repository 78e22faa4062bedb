// The pattern on paper. A test has the print styles, but isn't split into sheets.
import test_tabs { BoundingBox, BrowserTab, css, role }
import ./helpers { current_step, open_steps }
import ./samples { ivory_and_poppy, two_lines }

with test_tabs

const pixels_per_mm = 96.0 / 25.4

// Where the middle of a box is, in millimeters from the middle of the circle that's round it.
fn place_in(rim: BoundingBox, box: BoundingBox) -> (F64, F64) {
  across = box.x + box.width / 2.0 - rim.x - rim.width / 2.0
  below = box.y + box.height / 2.0 - rim.y - rim.height / 2.0
  (across / pixels_per_mm, below / pixels_per_mm)
}

fn is_near(measured: F64, wanted: F64) -> Bool { (measured - wanted).abs() < 0.25 }

fn size_of(tab: BrowserTab, selector: Str) -> (F64, F64) {
  box = tab.bounding_box(css(selector))
  (box.width / pixels_per_mm, box.height / pixels_per_mm)
}

test "the whole front is printed at true size, from any step, side or window" {
  tab = open_steps(ivory_and_poppy())
  tab.resize(each(1280, 360), 740)
  tab.click("Flip to the back")
  tab.click("Print the pattern")
  tab.set_printing(true)

  (across, down) = size_of(tab, ".tracing .rim")
  expect is_near(across, 136.0) and is_near(down, 136.0) and is_near(size_of(tab, ".bar").0, 50.0)
  rim = tab.bounding_box(css(".tracing .rim"))
  knots = tab.bounding_boxes(css(".tracing .knot")).map(box => place_in(rim, box))
  expect knots.size == 3
  for i, (x, y) in [(-50.0, 0.0), (50.0, 0.0), (30.0, -40.0)] {
    expect is_near(knots[i].0, x) and is_near(knots[i].1, y)
  }
}

test "lines are printed where they're sewn" {
  tab = open_steps(two_lines())
  tab.set_printing(true)
  (x, y) =
    place_in(tab.bounding_box(css(".tracing .rim")), tab.bounding_box(css(".tracing .lines")))
  expect is_near(x, 0.0) and is_near(y, 5.0) and is_near(size_of(tab, ".tracing .lines").0, 40.0)
  expect tab.attribute(css(".tracing .lines"), "d")?.bytes.count(byte => byte == 'M') == 40
}

test "paper has only the pattern, and the screen has only the page" {
  tab = open_steps(ivory_and_poppy())
  for is_printing in [false, true, false] {
    tab.set_printing(is_printing)
    expect tab.is_visible(css(".printout")) == is_printing
    for target in [role(:button), css(".hoop"), css(".panel"), css("h1")] {
      expect tab.is_visible(target) == not is_printing
    }
  }

  expect current_step(tab) == "Step 1 of 2"
}
