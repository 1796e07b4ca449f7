import ./helpers { after_writing, first_game }

fn flagged(board: Board) -> List<Face> { faces.filter(face => board.statuses[face] is :impossible) }

// JUICE on face 1 leaves no word for face 2.
test "a flag waits for Enter, and goes while the word that caused it is being replaced" {
  expect flagged(Board.with_draft(first_game(), 0, Draft("juice"))) == []
  juiced = after_writing(first_game(), 0, "juice")
  expect flagged(Board.with_draft(juiced, 11, Draft("te"))) == [1]
  expect flagged(Board.with_draft(juiced, 0, Draft("sp"))) == []
}
