// What the embroiderer draws. Strokes are all that's saved, and the stitches follow from them.
import json { Json }
import ../rules/cloth { Point }
import ../rules/floss { Floss }

pub const max_points = 1000

// A line is thin, and the other nibs are broad.
pub type Nib = line | leaf | petal | band
pub Nib is Json

// How wide a broad stroke is at its widest, in millimeters.
pub type Width = Int where 3 <= it <= 16

pub data Stroke { floss: Floss, nib: Nib, width: Width = 8, points: List<Point> }
  where 1 <= points.size <= max_points

pub Stroke is Json
