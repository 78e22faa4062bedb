// What's in the saved picture, read back from the file that the page offers.
import test_tabs { BrowserTab, TestColor }
import ./decoding/png { Picture }
import ./helpers {
  allowance_label, drag, is_blue, is_red, longest_label, open_back, open_with, save_picture,
  table_rows,
}
import ./samples { knots_along, poppy_dashes, sky_knots }
import ./sketch/motifs { at, knot }

with test_tabs

fn saved(tab: BrowserTab) -> Picture { Picture(save_picture(tab).body) }

// Each hoop is 1200 pixels across, inside a margin of 60.
fn on_front(picture: Picture, x: Int, y: Int) -> TestColor {
  picture.color_at(60 + (x + 830) * 1200 / 1660, 60 + (y + 830) * 1200 / 1660)
}

fn on_back(picture: Picture, x: Int, y: Int) -> TestColor { on_front(picture, x + 1660, y) }

fn is_linen(color: TestColor) -> Bool { color.r > color.g > color.b > 130 }

// The pixels of the first color's name and length.
fn caption(picture: Picture) -> List<TestColor> {
  List.filled_by(300 * 40, i => picture.color_at(180 + i % 300, 1270 + i / 300))
}

test "a picture of both sides can be saved, once there's something to show" {
  tab = open_with([])
  expect tab.is_disabled("Save a picture")
  drag(tab, [(0, 0), (200, 100)])
  picture = save_picture(tab)
  expect tab.downloads().size == 1
  expect picture.name == "both-sides.png" and picture.body[1..4] == "PNG".bytes

  // A PNG's header has its width and height, and this one has room for one row of threads.
  expect picture.body.be32(16) == 2520 and picture.body.be32(20) == 1376
}

test "the picture has the route that was chosen, whole, even in a replay of one color" {
  set_time_limit(120s)
  tab = open_back(sky_knots() + poppy_dashes())
  tab.type(allowance_label, "20")
  as_drawn = saved(tab)
  expect is_blue(on_back(as_drawn, -400, 0)) and is_red(on_back(as_drawn, -200, 300))
  expect is_blue(on_front(as_drawn, 597, 0)) and is_red(on_front(as_drawn, 320, 300))
  expect is_linen(on_front(as_drawn, 400, 0)) and is_linen(on_front(as_drawn, 200, 300))

  tab.click("Tidy the back")
  tab.type(allowance_label, "18")
  tab.click("Follow Poppy")
  tab.set_frame_rate(1)
  tab.click("Watch it sewn")
  tidied = saved(tab)
  expect is_blue(on_back(tidied, -150, 0)) and is_linen(on_back(tidied, -400, 0))
  expect is_red(on_back(tidied, -300, 300)) and is_linen(on_back(tidied, -200, 300))

  // Not a pixel of the front has changed, down to the foot of the dashes.
  expect every x in 700..1120 {
    every y in 640..900 { tidied.color_at(x, y) == as_drawn.color_at(x, y) }
  }
}

test "the picture has the cut where a thread ran out" {
  set_time_limit(120s)
  tab = open_back([knot(:sky, at(-600, -200)), knot(:sky, at(600, -200)), knot(:sky, at(0, 400))])
  expect is_blue(on_back(saved(tab), -300, 97))
  tab.type(longest_label, "20")
  cut = saved(tab)
  expect is_blue(on_back(cut, 0, -199)) and is_linen(on_back(cut, -300, 97))
}

// A test can't read letters, but it can tell whether two captions are the same.
test "a caption follows the length needed, and not the length on either side" {
  set_time_limit(120s)
  three = open_back(sky_knots())
  expect table_rows(three) == ["Sky 1 3.8 12.0 15.8"]
  as_drawn = caption(saved(three))
  three.click("Tidy the back")
  expect table_rows(three) == ["Sky 2 3.8 7.0 10.8"]
  expect caption(saved(three)) != as_drawn
  three.click("Tidy the back")
  three.close()

  two = open_back(knots_along(:sky, [-500, 537]))
  expect table_rows(two) == ["Sky 1 2.5 13.3 15.8"]
  expect caption(saved(two)) == as_drawn
}
