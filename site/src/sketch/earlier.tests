import ./motifs { at, knot }

test "any change makes a pattern one's own work" {
  strokes = each(patterns.sprig(), patterns.wreath())
  expect not is_own_work(Design { strokes }) and not is_own_work(Design {})
  expect is_own_work(Design { strokes: strokes[1..] })
  expect is_own_work(Design { strokes: strokes + [knot(:poppy, at(0, 0))] })
  expect is_own_work(Design { strokes: strokes.reversed() })
}

test "a new key sorts after every other, whichever pieces were removed" (is_removed: List<Bool>) {
  var keys = List<Text>()
  for i, removed in is_removed + [false; 12] {
    key = key_for("piece {i % 3}", keys)
    expect keys.all(other => other < key)
    keys.push(key)
    if removed { _ = keys.remove(i % keys.size) }
  }
}

test "two tabs that count at the same moment share a key only for the same piece" {
  expect key_for("one", []) == key_for("one", []) and key_for("one", []) != key_for("two", [])
}
