import ./helpers { after_enter, after_writing, first_game, tricky_game }
import ./layout { layouts_for }
import ./words { word }

fn flagged(board: Board) -> List<Face> { faces.filter(face => board.statuses[face] is :impossible) }

// JUICE on face 1 leaves no word for face 2.
test "a flag waits for Enter, and goes while the word that caused it is being replaced" {
  expect flagged(Board.with_draft(first_game(), 0, Draft("juice"))) == []
  juiced = after_writing(first_game(), 0, "juice")
  expect flagged(Board.with_draft(juiced, 11, Draft("te"))) == [1]
  expect flagged(Board.with_draft(juiced, 0, Draft("sp"))) == []
}

test "a listed word's flag waits for Enter too" {
  juiced = after_enter(first_game(), 0, "juice")
  expect flagged(Board(juiced)) == [1]
  expect flagged(Board.with_layout(first_game(), 0, juiced)) == []
  expect flagged(Board.with_layout(juiced, 11, after_enter(juiced, 11, "tease"))) == [1]
}

test "a flag goes while the preview turns the words that caused it" {
  pruned = after_enter(tricky_game(39), 0, "prune")
  game = layouts_for(pruned, 1, word("rural"))[2]
  board = Board.with_layout(game, 2, after_enter(game, 2, "berry"))
  expect flagged(Board(game)) == [2] and flagged(board) == []
  expect board.finished_faces() == [0, 1]
  expect board.origins.count(origin => origin == :drafted) == 5
}
