import ./needlework { runs_of }

test "every stroke of the sprig is on the cloth, and it shows all three stitches" {
  expect sprig().all(stroke => stroke.points.all(point => point.is_on_cloth()))
  expect sprig().all(stroke => not runs_of(stroke).is_empty())
  expect Set.of(sprig().map(stroke => runs_of(stroke)[0].first().kind)).size == 3
}
