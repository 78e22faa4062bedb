// Stem stitch. The needle goes two steps forward on the front and one step back behind, so each
// stitch overlaps half of the one before it.
import ../rules/floss { Floss }
import ../rules/run { Run }
import ./curve { Curve, longest_link }
import ./needle { stitch_between }
import ./proofs/bounds { max_apart, place_reach }
import ./vector { Vector }

part proofs/stem

const step = 19.0

// Each stitch starts a little to one side of the line and ends a little to the other, which gives a
// stem its look of twisted rope.
const slant = 3.0

// A line that leaves the cloth and comes back makes more than one run.
pub fn stem_runs(curve: Curve, floss: Floss) -> List<Run> {
  places = curve.places(step)
  stride = min(2, places.size - 1)
  var runs = List<Run>(), is_unbroken = false
  for i in stride..places.size {
    invariant every run in runs { run.first().floss == floss }

    // Where the line doubles straight back, the stitch goes only as far as the turn.
    from = places[i - stride]
    to = if places[i] == from { places[i - 1] } else { places[i] }
    prove from.is_within(place_reach) and to.is_within(place_reach)
    prove from.is_near(to, longest_stride)
    aside = (to - from).unit().turned() * slant
    prove aside.is_within(max_aside)
    proof slanted(from, to, aside)
    found = stitch_between(from + aside, to - aside, floss, :stem)
    if found is some(stitch) {
      if is_unbroken { runs[runs.size - 1].add(stitch) } else { runs.push(Run(stitch)) }
    }

    is_unbroken = found is not none
  }

  runs
}
