expect neighbors(0) == [1, 2, 3, 4, 5]
expect neighbors(11) == [10, 9, 8, 7, 6]

test "a face has five different neighbors" { expect Set.of(neighbors(each(0..12))).size == 5 }

// This is what makes the table a dodecahedron, and not some other way to pair sixty sides.
test "three faces meet at every corner" {
  start: (Face, Side) = (each(0..12), each(0..5))
  var at = start
  for _ in 0..3 {
    (face, side) = across(at.0, at.1)
    at = (face, (side + 1) % 5)
  }

  expect at == start
}

test "a face has five neighbors, five beyond those, and one opposite" {
  face = each(0..12)
  steps = faces.map(other => steps_between(face, other))
  expect steps.sorted() == [0, 1, 1, 1, 1, 1, 2, 2, 2, 2, 2, 3]
}
