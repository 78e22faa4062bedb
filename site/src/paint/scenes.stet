// What each layer of the hoop shows.
import ../rules/cloth { Point }
import ../rules/step { Step }
import ../rules/stitch { Stitch }
import ../sketch/vector { Vector }
import ./marks { Mark }
import ./reverse { from_behind }

pub fn stitch_marks(stitches: [Stitch]) -> List<Mark> {
  stitches.map(stitch => Mark.stitch(stitch))
}

// The front shows faintly through the linen, which makes it plain where the cloth is bare.
pub fn silhouettes(stitches: [Stitch]) -> List<Mark> {
  stitches.map(stitch => {
    width = F64(2 * stitch.kind.reach)
    Mark.silhouette(stitch.floss, from_behind(stitch.up), from_behind(stitch.down), width)
  })
}

// `working` is the stitch that's being made, if there is one, and how much of it is done.
pub fn needle_in_front(working: (Stitch, F64)?) -> List<Mark> {
  (stitch, share) = working else return []
  [:needle(stitch.floss, Vector.at(stitch.up).toward(Vector.at(stitch.down), share))]
}

pub fn needle_behind(working: (Stitch, F64)?) -> List<Mark> {
  (stitch, _) = working else return []
  [:needle(stitch.floss, from_behind(stitch.up))]
}

// A step is picked out by painting it again, over a highlight that shows round its edge.
pub fn step_in_front(step: Step) -> List<Mark> {
  [Mark.highlight(step.stitches)]
    + stitch_marks(step.stitches)
    + [Mark.first_hole(Vector.at(step.first_hole()))]
}

// `left_behind` is the thread that the step leaves on the back.
pub fn step_behind(step: Step, left_behind: [Mark]) -> List<Mark> {
  [Mark.highlight(step.stitches.map(stitch => mirrored(stitch)))]
    + left_behind
    + [Mark.first_hole(from_behind(step.first_hole()))]
}

fn mirrored(stitch: Stitch) -> Stitch {
  Stitch {
    ..stitch,
    up: Point { ..stitch.up, x: -stitch.up.x },
    down: Point { ..stitch.down, x: -stitch.down.x },
  }
}
