// Starting over sets the old piece aside.
import test_tabs { BrowserTab, TestColor, becomes_true, css, open_tab, wait }
import ./helpers {
  add_unheard, drag, is_blue, is_red, listed_keys, listed_pieces, open_with, open_with_earlier,
  saved_strokes, table_rows, thread_at,
}
import ./paint/pen { view_radius }
import ./sketch/motifs { at, blade, knot }
import ./sketch/patterns { sprig, wreath }
import ./sketch/stroke { Stroke }

with test_tabs

const question = "This piece can't be kept"

fn red_leaf() -> List<Stroke> { [blade(:poppy, :band, at(-300, 200), at(600, 0), 16)] }
fn blue_leaf() -> List<Stroke> { [blade(:indigo, :band, at(-300, -200), at(600, 0), 16)] }

// A Poppy knot, and then a Fern leaf.
fn draw_a(tab: BrowserTab) -> List<Stroke> {
  tab.click("Poppy")
  drag(tab, [(0, -300)])
  tab.click("Fern")
  drag(tab, [(-200, 0), (200, 100)])
  saved_strokes(tab)
}

// Some of the front's pixels, and the table of lengths.
fn appearance(tab: BrowserTab) -> (List<TestColor>, List<Text>) {
  wait(1s)
  places = [(0, -300), (-100, 25), (0, 50), (100, 75), (145, -290), (0, 440)]
  colors = places.map(((x, y)) => thread_at(tab, "front", x, y))
  tab.press("f")
  rows = table_rows(tab)
  tab.press("f")
  wait(1s)
  (colors, rows)
}

fn pictured_at(tab: BrowserTab, number: Int, x: Int, y: Int) -> TestColor {
  picture = css(".pieces li:nth-child({number}) canvas")
  expect becomes_true(5s, () => tab.is_visible(picture))
  scale = tab.bounding_box(picture).width / (2.0 * view_radius)
  tab.color_at(picture, (F64(x) + view_radius) * scale, (F64(y) + view_radius) * scale)
}

test "each pattern sets the old piece aside, and it comes back as it was after a reload" {
  set_time_limit(120s)
  (pattern, strokes) =
    each(("Wreath", wreath()), ("Sprig", sprig()), ("Bare linen", List<Stroke>()))
  tab = open_with([])
  a = draw_a(tab)
  before = appearance(tab)
  expect a.size == 2 and not tab.has_text(css(".panel"), "Earlier pieces")
  tab.click(pattern)
  tab.reload()
  expect saved_strokes(tab) == strokes and listed_pieces(tab) == [a]
  expect tab.has_text(css(".panel"), "Earlier pieces")
  tab.click("Earlier piece 1")
  expect saved_strokes(tab) == a and appearance(tab) == before and listed_pieces(tab) == [a]
}

test "picking a piece is starting over, and only work that isn't there yet is set aside" {
  set_time_limit(120s)
  tab = open_with([])
  a = draw_a(tab)
  tab.click("Wreath")
  tab.reload()
  tab.click("Earlier piece 1")
  wait(50ms)
  drag(tab, [(300, 300)])
  b = saved_strokes(tab)
  expect b.size == 3 and listed_pieces(tab) == [a]

  tab.click("Earlier piece 1")
  expect saved_strokes(tab) == a and listed_pieces(tab) == [b, a]
  tab.click("Undo")
  expect saved_strokes(tab) == b and listed_pieces(tab) == [b, a]
  tab.click("Redo")
  expect saved_strokes(tab) == a and listed_pieces(tab) == [b, a]
  tab.click("Undo")
  for pattern in ["Sprig", "Wreath", "Bare linen", "Sprig"] {
    tab.click(pattern)
    expect listed_pieces(tab) == [b, a]
  }

  drag(tab, [(300, 300)])
  changed_sprig = saved_strokes(tab)
  tab.click("Bare linen")
  expect changed_sprig.size == sprig().size + 1 and listed_pieces(tab) == [changed_sprig, b, a]
}

test "the same strokes in another order are another piece" {
  pieces = [red_leaf() + blue_leaf(), blue_leaf() + red_leaf()]
  expect listed_pieces(open_with_earlier(pieces)) == pieces
}

test "each picture shows its own piece's front" {
  tab = open_with_earlier([red_leaf(), blue_leaf()])
  expect is_red(pictured_at(tab, 1, 0, 200)) and not is_blue(pictured_at(tab, 1, 0, -200))
  expect is_blue(pictured_at(tab, 2, 0, -200)) and not is_red(pictured_at(tab, 2, 0, 200))
}

test "the list is put away while the back is up" {
  tab = open_with_earlier([red_leaf()])
  tab.press("f")
  expect not tab.is_visible("Earlier piece 1")
  tab.press("f")
  expect tab.is_visible("Earlier piece 1") and is_red(pictured_at(tab, 1, 0, 200))
}

test "a piece that was spoiled since it was listed is set aside again" {
  tab = open_with_earlier([red_leaf()])
  tab.click("Earlier piece 1")
  spoiled = listed_keys(tab)[0]
  size = tab.stored_file(spoiled)?.body.size else panic("it isn't stored")
  tab.store_file(spoiled, "?".repeat(size))
  tab.click("Wreath")
  tab.reload()
  tab.click("Earlier piece 1")
  expect saved_strokes(tab) == red_leaf()
}

test "a tab that was frozen sets aside the piece as the other tab left it, and both list it" {
  first = open_with(red_leaf())
  second = open_tab("/")
  theirs = knot(:sky, at(200, 0))
  add_unheard(first, theirs)
  first.click("Bare linen")
  expect listed_pieces(first) == [red_leaf() + [theirs]]
    and listed_pieces(second) == listed_pieces(first)
}

test "a tab that last saw a pattern sets aside what another has made of it" {
  tab = open_with([])
  theirs = knot(:sky, at(200, 0))
  add_unheard(tab, theirs)
  tab.click("Bare linen")
  expect saved_strokes(tab).is_empty() and listed_pieces(tab) == [[theirs]]
}

test "a piece that can't be stored is replaced only if that's agreed" {
  tab = open_with(red_leaf())
  tab.set_storage_full(true)
  tab.click("Wreath")
  expect tab.is_visible(question)
  tab.click("Cancel")
  wait(50ms)
  expect is_red(thread_at(tab, "front", 0, 200)) and tab.is_disabled("Undo")
  tab.reload()
  wait(50ms)
  expect is_red(thread_at(tab, "front", 0, 200)) and listed_pieces(tab).is_empty()

  tab.click("Wreath")
  tab.click("Replace it")
  wait(50ms)
  expect not is_red(thread_at(tab, "front", 0, 200)) and is_red(thread_at(tab, "front", 335, 0))
  expect not tab.is_visible(question) and listed_pieces(tab).is_empty()
}

test "agreeing to lose a piece doesn't cover what another tab has added since" {
  tab = open_with(red_leaf())
  tab.set_storage_full(true)
  tab.click("Wreath")
  tab.set_storage_full(false)
  theirs = knot(:sky, at(200, 0))
  add_unheard(tab, theirs)
  tab.click("Replace it")
  expect saved_strokes(tab) == wreath() and listed_pieces(tab) == [red_leaf() + [theirs]]
}

test "it asks again if the piece changed while it was asking, and still can't be stored" {
  tab = open_with(red_leaf())
  tab.set_storage_full(true)
  tab.click("Wreath")
  add_unheard(tab, knot(:sky, at(200, 0)))
  tab.click("Replace it")
  expect tab.is_visible(question)
  tab.click("Cancel")
  wait(50ms)
  expect is_red(thread_at(tab, "front", 0, 200)) and is_blue(thread_at(tab, "front", 197, 0))
}

test "full storage raises no question for a piece that's already kept" {
  tab = open_with_earlier([red_leaf()])
  tab.click("Earlier piece 1")
  tab.set_storage_full(true)
  tab.click("Bare linen")
  wait(50ms)
  expect not tab.is_visible(question) and not is_red(thread_at(tab, "front", 0, 200))
}

test "earlier pieces can be picked when the hoop's can't be read" {
  tab = open_with_earlier([red_leaf()])
  tab.store(:unsent, "design", "garbage")
  tab.reload()
  expect tab.is_visible("Your saved piece couldn't be read.")
  tab.click("Earlier piece 1")
  expect saved_strokes(tab) == red_leaf() and listed_pieces(tab) == [red_leaf()]
  expect tab.stored(:unsent, "design.unread") == "garbage"
}

test "an earlier piece that can't be read is kept, and the others go on working" {
  tab = open_with_earlier([red_leaf(), blue_leaf()])
  spoiled = listed_keys(tab)[0]
  tab.store_file(spoiled, "garbage")
  tab.reload()
  expect tab.texts(css(".pieces .unread")) == ["This piece couldn't be read."]
  tab.click("Earlier piece 2")
  expect saved_strokes(tab) == blue_leaf()
  wait(50ms)
  drag(tab, [(0, 0)])
  tab.click("Wreath")
  expect listed_keys(tab).size == 3 and listed_keys(tab)[1] == spoiled
  expect tab.stored_file(spoiled)?.text() == "garbage"
}

test "a piece is removed only once that's confirmed, from every tab, and the hoop stays" {
  (b, a) = (red_leaf(), blue_leaf())
  tab = open_with_earlier([b, a])
  other = open_tab("/")
  tab.click("Earlier piece 1")
  tab.click("Remove earlier piece 1")
  tab.click("Cancel")
  expect listed_pieces(tab) == [b, a]
  tab.click("Remove earlier piece 1")
  tab.click("Remove")
  expect listed_pieces(tab) == [a] and listed_pieces(other) == [a]
  tab.reload()
  expect listed_pieces(tab) == [a] and saved_strokes(tab) == b

  // What's in the hoop is no longer listed, so it's set aside again.
  other.click("Sprig")
  expect listed_pieces(tab) == [b, a]
}

test "the piece that's removed is the one that was asked about, though the list has moved" {
  tab = open_with_earlier([red_leaf()])
  other = open_tab("/")
  tab.click("Remove earlier piece 1")
  wait(50ms)
  a = draw_a(other)
  other.click("Sprig")
  tab.click("Remove")
  expect listed_pieces(tab) == [a]
}

test "the list works by keyboard, and is hidden once it's empty" {
  tab = open_with_earlier([red_leaf(), blue_leaf()])
  tab.focus("Wreath")
  for _ in 0..3 { tab.press("tab") }
  tab.press("enter")
  expect saved_strokes(tab) == blue_leaf()
  tab.press("tab")
  tab.press("space")
  tab.press("escape")
  expect listed_pieces(tab).size == 2 and tab.is_focused("Remove earlier piece 2")
  tab.press("enter")
  tab.press_in("Remove", "enter")
  expect listed_pieces(tab) == [red_leaf()] and tab.is_focused(css(".pieces"))
  tab.press_in("Remove earlier piece 1", "enter")
  tab.press_in("Remove", "enter")
  expect not tab.has_text(css(".panel"), "Earlier pieces")
}

test "each of 30 pieces can be reached on a phone, which doesn't scroll sideways" {
  set_time_limit(120s)
  pieces = List.filled_by(30, i => red_leaf() + [knot(:sky, at(F64(10 * i), 0))])
  tab = open_with_earlier(pieces)
  tab.resize(360, 740)
  tab.reload()
  wait(2s)
  expect listed_pieces(tab) == pieces and tab.count(css(".pieces canvas")) < 10
  for i, strokes in pieces {
    tab.tap("Earlier piece {i + 1}")
    expect saved_strokes(tab) == strokes
  }

  expect is_red(pictured_at(tab, 30, 0, 200))
  expect not tab.overflows_horizontally(css("html"))
    and not tab.overflows_horizontally(css(".panel"))
  tab.tap("Remove earlier piece 30")
  asking = tab.bounding_box(css("dialog"))
  expect asking.x >= 0.0 and asking.x + asking.width <= 360.0
  tab.tap("Remove")
  expect listed_pieces(tab) == pieces[..29]
}
