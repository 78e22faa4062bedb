// A finished front is painted from the strokes. These tests look at the one that the route makes,
// which is seen as a replay nears its end.
import test_tabs { BrowserTab, TestColor, css, wait }
import ./helpers { allowance_label, is_blue, is_clear, is_red, on_screen, open_with, thread_at }
import ./rules/habits { Habits }
import ./rules/order { Turn }
import ./rules/plan { Plan }
import ./sketch/motifs { at, knot, line }
import ./sketch/needlework { runs_of }
import ./sketch/stroke { Stroke }

with test_tabs

fn band(from: F64, to: F64) -> Stroke {
  Stroke { ..line(:poppy, [at(from, 100), at(to, 100)]), nib: :band, width: 4 }
}

// The long line is far from the rest, so it's sewn last once the back is tidied. The others lie on
// one another, and not in the order of their colors.
fn sampler(middle: List<Stroke>) -> List<Stroke> {
  [
    knot(:sky, at(0, 0)),
    line(:sky, [at(-400, -450), at(400, -450)]),
    line(:poppy, [at(100, -50), at(100, 50)]),
    line(:sky, [at(50, 0), at(150, 0)]),
  ]
    + middle
    + [line(:indigo, [at(130, -30), at(130, 140)])]
}

fn tidy_turns(strokes: [Stroke]) -> List<Turn> {
  Plan(strokes.flat_map(stroke => runs_of(stroke)), Habits { allowance: 0, is_tidy: true }).turns
}

// The pixels along the short sky line, and then those along the band.
fn sample(tab: BrowserTab) -> List<TestColor> {
  (middle, scale) = (on_screen(tab, 0), (on_screen(tab, 100) - on_screen(tab, 0)) / 100.0)
  [0.0, 100.0].flat_map(
    y => List.filled_by(
      65,
      i => tab.color_at(
        css(".front .threads"),
        middle + scale * F64(3 * i - 15),
        middle + scale * y,
      ),
    )
  )
}

// The front as it was drawn, and as it stands when a replay of the tidy route has only the long
// line left to finish.
fn drawn_and_replayed(strokes: List<Stroke>) -> (List<TestColor>, List<TestColor>) {
  tab = open_with(strokes)
  tab.set_frame_rate(5)
  drawn = sample(tab)
  expect drawn.any(is_red) and drawn.any(is_blue) and drawn.any(is_clear)
  tab.click("Flip to the back")
  tab.click("Tidy the back")
  tab.type(allowance_label, "0")
  tab.click("Flip to the front")
  tab.click("Watch it sewn")
  wait(500ms)
  expect is_clear(thread_at(tab, "front", 100, 100))
  wait(4s)
  expect is_blue(thread_at(tab, "front", -380, -450))
  replayed = sample(tab)
  expect tab.is_visible("Skip to the end") and is_clear(thread_at(tab, "front", 380, -450))
  (drawn, replayed)
}

test "the tidy route makes the same pixels as the strokes" {
  set_time_limit(120s)
  strokes = sampler([band(160, 80)])
  expect tidy_turns(strokes) == [0, 2, 3, 4, 5, 1]
  (drawn, replayed) = drawn_and_replayed(strokes)
  expect replayed == drawn
}

test "satin whose far end is nearer to the needle makes the same pixels too" {
  set_time_limit(120s)
  (drawn, replayed) = drawn_and_replayed(sampler([band(80, 160)]))
  expect replayed == drawn
}

test "a stem's shadow still falls on the one that was drawn beside it" {
  set_time_limit(120s)
  stems = [line(:poppy, [at(60, 107), at(160, 107)]), line(:wine, [at(60, 90), at(160, 90)])]
  (drawn, replayed) = drawn_and_replayed(sampler(stems))
  expect replayed == drawn
}
