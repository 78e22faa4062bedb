// Pieces that have been set aside. Each is stored by itself, under a key that gives its place.
import codec
import sha256 { sha256 }
import ./design { Design }
import ./patterns

pub const key_prefix = "earlier/"
const number_size = 10

// `design` is none if what's stored can't be read.
pub data EarlierPiece { key key: Text, design: Design? }

// Bare linen and the patterns are only ever a click away.
pub fn is_own_work(design: Design) -> Bool {
  strokes = design.strokes
  not strokes.is_empty() and strokes != patterns.sprig() and strokes != patterns.wreath()
}

// The key begins with a count, so that it sorts last whatever the clock says. It ends with a hash,
// so that two tabs which count at the same moment share a key only if they have the same piece.
pub fn key_for(text: Str, keys: [Text]) -> Text {
  newest = keys.filter_map(key => number_in(key)).max() else 0
  "{key_prefix}{(newest + 1).zero_pad(number_size)}-{codec.hex(sha256(text))}"
}

fn number_in(key: Str) -> Int? {
  (try key.strip_prefix(key_prefix)).first_bytes(number_size).parse_digits(10)
}
