// A hint reveals one letter of a closed ball, its guide, and moves the words that are in its way.
import ./ball { Letters, is_closed, is_part_of, ring_at, write_at }
import ./game { Game, Written }
import ./guide { guide_for }
import ./ring { Reading, first_way, fits, reads_as }
import ./shape { Edge, Face, edges_of, faces }

// This is asked after every move, so it only looks for the guide if the face is full.
pub fn has_hint(game: Game, face: Face) -> Bool {
  claim result == any edge in edges_of(face) { game.letters[edge] != guide_for(game)[edge] }

  game.ring(face).has(none) or game.ring(face) != ring_at(guide_for(game), face)
}

// Returns none if the face already has all five of the guide's letters.
pub fn with_hint(game: Game, face: Face) -> Game? {
  spec best = guide_for(game)
  claim (result is none) == every edge in edges_of(face) { game.letters[edge] == best[edge] }
  claim if result is some(hinted) {
    any edge in edges_of(face) {
      needs_hint(game, face, edge, best) and reveals(game, edge, best, hinted)
    }
  }

  // A word that already lies as in the guide stays just as it is.
  claim every other: Face {
    is_right = every edge in edges_of(other) { game.letters[edge] == best[edge] }
    if is_right and result is some(hinted) { hinted.written[other] == game.written[other] }
  }

  // A clue's answer on its own face is never erased, however it lies.
  claim every other: Face {
    answer = game.puzzle.hidden.answers[other]
    is_answered = game.puzzle.id.level.has_clues and game.written[other]?.word == answer
    if is_answered and result is some(hinted) { hinted.written[other]?.word == answer }
  }

  // Without clues, a hint changes no word while the ball can be closed with the words as they lie.
  claim if not game.puzzle.id.level.has_clues and result is some(hinted) {
    every closed: Letters {
      if is_closed(closed) and is_part_of(game.letters, closed) { hinted.written == game.written }
    }
  }

  guide = guide_for(game)
  differing = edges_of(face).filter(edge => game.letters[edge] != guide[edge])
  chosen = try differing.min_by(edge => game.letters[edge] is none)
  with_revealed(game, chosen, guide)
}

// The edge has a wrong letter, or it's blank and the face has no wrong letter.
spec fn needs_hint(game: Game, face: Face, edge: Edge, guide: Letters) -> Bool {
  has_no_mistake = every other in edges_of(face) {
    game.letters[other] is none or game.letters[other] == guide[other]
  }

  game.letters[edge] != guide[edge] and (game.letters[edge] is not none or has_no_mistake)
}

// This edge is the only new hint. A word only changes if it's in the way, and then it's turned to
// lie as in the guide if it's good, and erased if it isn't.
spec fn reveals(before: Game, edge: Edge, guide: Letters, after: Game) -> Bool {
  after.puzzle == before.puzzle
    and (every other: Edge {
      after.hints[other] == if other == edge { guide[edge] } else { before.hints[other] }
    })
    and every face: Face {
      after.written[face] == before.written[face]
        or (is_in_the_way(face, before, edge, guide, after.written)
          and after.written[face] == laid_as_in(guide, face, before.written[face]))
    }
}

// The face has a wrong letter on the revealed edge, or on one that it shares with a turned word.
spec fn is_in_the_way(
  face: Face,
  before: Game,
  revealed: Edge,
  guide: Letters,
  after: Written,
) -> Bool {
  any edge in edges_of(face) {
    before.letters[edge] != guide[edge]
      and (edge == revealed or any other: Face {
        other != face and edges_of(other).has(edge) and is_turned(other, before.written, after)
      })
  }
}

pub fn is_turned(face: Face, before: Written, after: Written) -> Bool {
  after[face] is not none and after[face] != before[face]
}

// A turned word has only the guide's letters, so no word is moved twice.
fn with_revealed(game: Game, revealed: Edge, guide: Letters) -> Game {
  var letters = copy game.letters, written = copy game.written, hints = copy game.hints
  hints[revealed] = guide[revealed]
  letters[revealed] = guide[revealed]
  while faces.first_where(face => clashes(letters, face, written[face])) is some(face) {
    written[face] = laid_as_in(guide, face, written[face])
    if written[face] is some(turned) { write_at(edit letters, face, turned.by_side()) }
  }

  Game(game.puzzle, hints, written)
}

fn clashes(letters: Letters, face: Face, written: Reading?) -> Bool {
  written is some(reading) and not fits(ring_at(letters, face), reading.word, reading.way)
}

// Returns the word as it lies in the guide, or none if it isn't good.
fn laid_as_in(guide: Letters, face: Face, written: Reading?) -> Reading? {
  reading = try written
  Reading { ..reading, way: try first_way(ring_at(guide, face), reading.word) }
}
