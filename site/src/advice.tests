import ./helpers { Move, after_writing, first_game, played }
import ./puzzle { PuzzleId }
import ./shape { faces }

fn faces_named(said: Advice) -> List<Face> {
  numbers = said.text.replace(",", "").replace(".", "").words().list()
  faces.filter(face => said.is_warning and numbers.has("{number_of(face)}"))
}

fn after_erasing(game: Game, erased: [Face]) -> Game {
  var rest = game
  for face in erased { rest = rest.without_word(face) }
  rest
}

fn is_stuck(game: Game, face: Face) -> Bool { game.status(face) is :impossible }

test "erasing what an impossible face asks for frees it, and no word is asked for needlessly" (
  id: PuzzleId,
  moves: List<Move>,
) {
  game = played(id, moves)
  for face in faces.filter(face => is_stuck(game, face)) {
    said = about_face(game, Board(game), face)
    named = faces_named(said)
    remedies: List<List<Face>> = if said.text.contains(" and ") {
      [named]
    } else {
      named.map(one => [one])
    }

    expect not remedies.is_empty()
    for remedy in remedies {
      expect not is_stuck(after_erasing(game, remedy), face)
      for kept in remedy {
        expect is_stuck(after_erasing(game, remedy.filter(other => other != kept)), face)
      }
    }
  }
}

test "a word is blamed for just the faces that erasing it would free" (
  id: PuzzleId,
  moves: List<Move>,
) {
  game = played(id, moves)
  board = Board(game)
  stuck = faces.filter(face => is_stuck(game, face))
  for face in board.finished_faces() {
    expect faces_named(about_face(game, board, face))
      == stuck.filter(other => not is_stuck(game.without_word(face), other))
  }
}

test "two words that each leave a face impossible are named together" {
  game = after_writing(after_writing(first_game(), 0, "juice"), 7, "medal")
  expect about_face(game, Board(game), 1).text.ends_with("Rethink faces 1 and 8.")
}
