// Where the piece is kept between visits.
import json
import test_tabs
import ./helpers { drag, open_with }
import ./sketch/design { Design }

with test_tabs

// A test can't kill the browser, but :unsent is the one area that Stet brings back afterward.
test "a stroke is saved where it outlasts a crash" {
  tab = open_with([])
  drag(tab, [(0, 0)])
  expect tab.stored(:unsent, "design").map(text => json.decode<Design>(text).strokes.size) == 1
}
