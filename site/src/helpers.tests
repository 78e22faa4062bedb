// Ways for page tests to use the page and read it back. Places are in the cloth's own coordinates.
import json
import test_tabs { BrowserTab, TestColor, TestFile, css, open_blank_tab, open_tab, wait }
import ./paint/pen { view_radius }
import ./sketch/design { Design }
import ./sketch/motifs { spokes }
import ./sketch/stroke { Stroke }

// These aren't taken from the page's code, so that a slip in its wording fails a test.
pub const allowance_label = "Bare cloth a dark thread may cross"
pub const longest_label = "Longest thread"
pub const spare_label = "Spare for the needle"
pub const steps_label = "Sew it step by step"

// Opens the page with these strokes already sewn.
pub fn open_with(strokes: List<Stroke>) -> BrowserTab {
  tab = open_blank_tab()
  tab.set_reduced_motion(true)
  tab.visit("/")
  tab.store(:unsent, "design", json.encode(Design { strokes }))
  tab.reload()
  wait(50ms)
  tab
}

pub fn open_back(strokes: List<Stroke>) -> BrowserTab {
  tab = open_with(strokes)
  tab.click("Flip to the back")
  wait(50ms)
  tab
}

pub fn open_steps(strokes: List<Stroke>) -> BrowserTab {
  tab = open_with(strokes)
  tab.click(steps_label)
  wait(50ms)
  tab
}

// A second tab of the same browser, with the back up.
pub fn open_other_back() -> BrowserTab {
  other = open_tab("/")
  other.click("Flip to the back")
  other
}

// The allowance, the longest thread and the spare as their sliders have them, and then the switch.
pub fn choices(tab: BrowserTab) -> (Text, Text, Text, Bool) {
  (
    tab.value(allowance_label),
    tab.value(longest_label),
    tab.value(spare_label),
    tab.is_checked("Tidy the back"),
  )
}

// Each color's name, Cuts, Front, Back and Needed, such as "Butter 1 1.3 3.0 4.3".
pub fn table_rows(tab: BrowserTab) -> List<Text> { tab.texts(css(".lengths tbody tr")) }

// The sum of the table's Cuts, since every thread ends in one.
pub fn thread_count(tab: BrowserTab) -> Int {
  tab.texts(css(".lengths td:nth-child(2)")).sum(cuts => cuts.to_int() else panic("no number"))
}

// Such as "4.3 cm in all".
pub fn total(tab: BrowserTab) -> Text { only_text(tab, ".total") }

// What the page says under the switch for tidying.
pub fn saving(tab: BrowserTab) -> Text { only_text(tab, ".saving") }

fn only_text(tab: BrowserTab, selector: Str) -> Text {
  [text] = tab.texts(css(selector)) else panic("there should be just one")
  text
}

// Such as "1 Butter, 1 stitch Start a new thread of 4.3 cm. Fasten off.", while the steps are open.
pub fn listed_steps(tab: BrowserTab) -> List<Text> { tab.texts(css("#step-list li")) }

// Opens the steps, reads their list and closes them again.
pub fn look_at_steps(tab: BrowserTab) -> List<Text> {
  tab.click(steps_label)
  steps = listed_steps(tab)
  tab.click("Done")
  steps
}

// Such as "Step 2 of 3", or none while the steps are closed.
pub fn current_step(tab: BrowserTab) -> Text? { tab.texts(css(".current h2")).first() }

pub fn pick_step(tab: BrowserTab, number: Int) {
  tab.click(css("#step-list li:nth-child({number}) button"))
  wait(50ms)
}

// Gives the canvases as many pixels as they ever have, which is 12 to a millimeter.
pub fn zoom_in(tab: BrowserTab) {
  tab.resize(1280, 900, pixel_ratio: 3.0)
  wait(50ms)
}

// How many pixels from the hoop's edge a coordinate is shown.
pub fn on_screen(tab: BrowserTab, coordinate: Int) -> F64 {
  (F64(coordinate) + view_radius) / (2.0 * view_radius) * tab.bounding_box(css(".hoop")).width
}

// The thread that's seen at this place on the "front" or the "back". It's clear if there is none.
// That side has to be up, since perspective shrinks the other.
pub fn thread_at(tab: BrowserTab, side: Str, x: Int, y: Int) -> TestColor {
  tab.color_at(css(".{side} .threads"), on_screen(tab, x), on_screen(tab, y))
}

// Whether a sketch, a highlight or a ring is painted at this place.
pub fn is_guide(tab: BrowserTab, x: Int, y: Int, side: Str = "front") -> Bool {
  wait(50ms)
  not is_clear(tab.color_at(css(".{side} .guides"), on_screen(tab, x), on_screen(tab, y)))
}

// Whether any thread on the back crosses a circle of 4 mm round the knot that's seen at (x, 0). If
// the knot has a level carry, the circle has a gap for that.
pub fn has_loose_tail(tab: BrowserTab, x: Int, has_carry: Bool = false) -> Bool {
  wait(50ms)
  circle = spokes(40, 40.0).map(place => place.nearest_point())
  circle
    .filter(point => not has_carry or point.y.abs() > 10)
    .any(point => not is_clear(thread_at(tab, "back", x + point.x, point.y)))
}

pub fn is_red(color: TestColor) -> Bool {
  color.a == 255 and color.r > color.g + 60 and color.r > color.b + 60
}

pub fn is_blue(color: TestColor) -> Bool {
  color.a == 255 and color.b > color.r + 30 and color.b > color.g
}

pub fn is_clear(color: TestColor) -> Bool { color.a == 0 }

pub fn move_to(tab: BrowserTab, x: Int, y: Int) {
  tab.point_at(css(".hoop"), on_screen(tab, x), on_screen(tab, y))
}

pub fn drag(tab: BrowserTab, places: [(Int, Int)]) {
  move_to(tab, places[0].0, places[0].1)
  tab.pointer_down()
  for (x, y) in places[1..] { move_to(tab, x, y) }
  tab.pointer_up()
  wait(50ms)
}

pub fn saved_strokes(tab: BrowserTab) -> List<Stroke> {
  json.decode<Design>(tab.stored(:unsent, "design") else panic("nothing is saved")).strokes
}

// Another tab adds a stroke while this one is frozen, or in the back/forward cache.
pub fn add_unheard(tab: BrowserTab, stroke: Stroke) {
  design = Design { strokes: saved_strokes(tab) + [stroke] }
  tab.store(:unsent, "design", json.encode(design), is_heard: false)
}

// Where each earlier piece is stored, in the order that they're shown.
pub fn listed_keys(tab: BrowserTab) -> List<Text> {
  List.filled_by(tab.count(css(".pieces li")), i => {
    tab.attribute(css(".pieces li:nth-child({i + 1})"), "data-key") else panic("it has no key")
  })
}

// The strokes that are stored for each earlier piece, in the order that they're shown.
pub fn listed_pieces(tab: BrowserTab) -> List<List<Stroke>> {
  listed_keys(tab).map(key => {
    json.decode<Design>(tab.stored_file(key)?.text() else panic("it isn't stored")).strokes
  })
}

// Opens the page with bare linen in the hoop, and these earlier pieces, of which the first is
// newest.
pub fn open_with_earlier(pieces: [List<Stroke>]) -> BrowserTab {
  tab = open_with([])
  for strokes in reverse pieces {
    tab.store(:unsent, "design", json.encode(Design { strokes }))
    tab.click("Bare linen")
  }

  tab
}

pub fn save_picture(tab: BrowserTab) -> TestFile {
  earlier = tab.downloads().size
  tab.click("Save a picture")

  // The browser encodes it in real time, which one long wait would skip over.
  for _ in 0..5000 {
    if tab.downloads().get(earlier) is some(picture) { return picture }
    wait(10ms)
  }

  panic("no picture was saved")
}
