// What each layer of the hoop shows.
import ../rules/stitch { Stitch }
import ../sketch/vector { Vector }
import ./marks { Mark }
import ./reverse { from_behind }

pub fn stitch_marks(stitches: [Stitch]) -> List<Mark> {
  stitches.map(stitch => Mark.stitch(stitch))
}

// The front shows faintly through the linen, which makes it plain where the cloth is bare.
pub fn silhouettes(stitches: [Stitch]) -> List<Mark> {
  stitches.map(stitch => {
    width = F64(2 * stitch.kind.reach)
    Mark.silhouette(stitch.floss, from_behind(stitch.up), from_behind(stitch.down), width)
  })
}

// `working` is the stitch that's being made, if there is one, and how much of it is done.
pub fn needle_in_front(working: (Stitch, F64)?) -> List<Mark> {
  (stitch, share) = working else return []
  [:needle(stitch.floss, Vector.at(stitch.up).toward(Vector.at(stitch.down), share))]
}

pub fn needle_behind(working: (Stitch, F64)?) -> List<Mark> {
  (stitch, _) = working else return []
  [:needle(stitch.floss, from_behind(stitch.up))]
}
