// Which words are to blame for an impossible face.
import ./game { Game }
import ./shape { Face, neighbors }

// Returns the neighbors that are impossible, and wouldn't be without this face's word.
pub fn blocked_by(game: Game, face: Face) -> List<Face> {
  rest = game.without_word(face)
  neighbors(face)
    .filter(other => game.status(other) is :impossible and rest.status(other) is not :impossible)
}

// Returns each of the smallest sets of neighbors whose words, once erased, leave this face a word.
pub fn remedies(game: Game, face: Face) -> List<List<Face>> {
  var choices: List<List<Face>> = [[]]
  for other in neighbors(face).sorted().filter(other => game.written[other] is not none) {
    choices.append(choices.map(erased => erased + [other]))
  }

  enough = choices.filter(erased => is_freed_by(erased, game, face))
  fewest = enough.map(erased => erased.size).min() else panic("the given letters leave a word")
  enough.filter(erased => erased.size == fewest)
}

fn is_freed_by(erased: [Face], game: Game, face: Face) -> Bool {
  var written = copy game.written
  for other in erased { written[other] = none }
  Game(game.puzzle, game.hints, written).status(face) is not :impossible
}
