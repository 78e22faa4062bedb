import ./needlework { runs_of }

test "every stroke of a pattern is on the cloth, and it shows all three stitches" {
  for pattern in [sprig(), wreath()] {
    expect pattern.all(stroke => stroke.points.all(point => point.is_on_cloth()))
    expect pattern.all(stroke => not runs_of(stroke).is_empty())
    expect Set.of(pattern.map(stroke => runs_of(stroke)[0].first().kind)).size == 3
  }
}
