import ./floss { Floss }
import ./helpers { at, sewn }
import ./stitch { Stitch }

fn step(stitches: List<Stitch>, floss: Floss = :ink, fastens_off: Bool = true) -> Step {
  Step { floss, stitches, new_thread_mm: 50, fastens_off }
}

test "any change to a hole, a stitch, a color, a cut or the order changes the fingerprint" {
  (a, b) = (sewn(at(0, 0), at(40, 0)), sewn(at(50, 0), at(90, 0)))
  routes: List<List<Step>> = [
    [step([a, b])],
    [step([b, a])],
    [step([a]), step([b])],
    [step([a], fastens_off: false), step([b])],
    [step([a, b], floss: :sky)],
    [step([a, Stitch { ..b, kind: :satin }])],
    [step([a, Stitch { ..b, up: at(51, 0) }])],
    [step([a, Stitch { ..b, up: at(50, 1) }])],
    [step([a, Stitch { ..b, down: at(91, 0) }])],
    [step([a, Stitch { ..b, down: at(90, 1) }])],
  ]
  expect Set.of(routes.map(steps => fingerprint(steps))).size == routes.size
}

test "a bookmark holds only in its own route, and within its steps" {
  bookmark = Bookmark { route: "a", position: 2 }
  expect bookmark.position_in("a", 3) == 2
  expect bookmark.position_in("b", 3) is none and bookmark.position_in("a", 2) is none
}
