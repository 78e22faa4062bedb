// What the embroiderer draws. Strokes are all that's saved, and the stitches follow from them.
import json { Json }
import ../rules/cloth { Point, distance, millimeter }
import ../rules/floss { Floss }

pub const max_points = 1000
const tap_radius = 2 * millimeter

// A line is thin, and the other nibs are broad.
pub type Nib = line | leaf | petal | band
pub Nib is Json

// How wide a broad stroke is at its widest, in millimeters.
pub type Width = Int where 3 <= it <= 16

pub data Stroke { floss: Floss, nib: Nib, width: Width = 8, points: List<Point> }
  where 1 <= points.size <= max_points

pub Stroke is Json

// A tap never gets far from where it began.
pub fn Stroke.is_tap(self) -> Bool {
  @points.all(point => distance(point, @points[0]) < tap_radius)
}
