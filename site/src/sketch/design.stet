// Everything that has been drawn on one hoop.
import json { Json }
import ../rules/run { Run }
import ./needlework { runs_of }
import ./stroke { Stroke }

// Later strokes lie on top of earlier ones.
pub data Design { strokes: List<Stroke> = [] }
pub Design is Json

pub fn Design.runs_by_stroke(self) -> List<List<Run>> { @strokes.map(stroke => runs_of(stroke)) }
