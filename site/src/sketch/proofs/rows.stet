// Why a span stays near the hoop, so that its ends can be worked out with little rounding.
part of rows

// The rim is 679 from the middle, and no row goes beyond it.
const span_reach = 700.0

// At 6 apart, the rows reach the rim at number 113.
const max_row = 200

// An end is up to `max_row` rows across and `span_reach` along, which makes 1900.
const end_reach = 2000.0

// This is over satin's longest stitch, and far enough under `max_apart` to allow for rounding.
const longest_span = 300.0

pub spec fn is_in_reach(along: F64) -> Bool { -span_reach <= along <= span_reach }

proof fn beyond_the_rim(row: Int) {
  spec limit = half_chord(rim, F64(row) * row_gap)
  claim 0.0 <= limit <= span_reach and (limit == 0.0 or -max_row <= row <= max_row)
}
