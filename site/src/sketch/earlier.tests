import ./motifs { at, knot }

fn knot_at(x: Int) -> Design { Design { strokes: [knot(:poppy, at(F64(x), 0))] } }

test "any change makes a pattern one's own work" {
  strokes = each(patterns.sprig(), patterns.wreath())
  expect not is_own_work(Design { strokes }) and not is_own_work(Design {})
  expect is_own_work(Design { strokes: strokes[1..] })
  expect is_own_work(Design { strokes: strokes + knot_at(0).strokes })
  expect is_own_work(Design { strokes: strokes.reversed() })
}

test "a new key sorts after every other, whichever pieces were removed" (is_removed: List<Bool>) {
  var stored = List<Piece>()
  for i, removed in is_removed + [false; 12] {
    key = key_for(knot_at(i % 3), stored)
    expect stored.all(piece => piece.key < key)
    stored.push(Piece { key, design: none })
    if removed { _ = stored.remove(i % stored.size) }
  }
}

test "two tabs that count at the same moment share a key only for the same piece" {
  expect key_for(knot_at(1), []) == key_for(knot_at(1), [])
  expect key_for(knot_at(1), []) != key_for(knot_at(2), [])
}
