import ./shape { sides }

fn count_joined_sides(finished: [Face]) -> Int {
  placements = place_faces(folds_for(finished))
  faces.sum(face => sides.count(side => gap(placements, face, side) < 1e-9))
}

test "the net lies flat, and is joined only at its eleven hinges" {
  expect place_faces(flat).all(placement => placement.at.z.abs() < 1e-9)
  expect count_joined_sides([]) == 2 * 11
}

test "finished neighbors hinge upward, and bring two more sides together" {
  placements = place_faces(folds_for([0, 1, 2]))
  expect faces.filter(face => placements[face].at.z > 0.1) == [1, 2, 6, 7]
  expect count_joined_sides([0, 1, 2]) == 2 * 12
}

test "in the closed ball, each side meets the one that has the same letter" {
  expect count_joined_sides(faces) == 2 * 30
}

// No two faces of the finished ball are closer than 1.1708.
test "whichever hinges are folded, no two faces come closer than they do in the ball" {
  for choice in 0..(1 << 11) {
    var folds = flat
    for face in 1..12 { folds[face] = F64((choice >> (face - 1)) & 1) }
    placements = place_faces(folds)
    for a in 0..12 {
      for b in 0..a { expect (placements[a].at - placements[b].at).length() > 1.17 }
    }
  }
}
