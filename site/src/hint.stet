// A hint reveals one letter of a closed ball, its guide, and moves the words that are in its way.
import ./ball { Letters, is_closed, is_part_of, ring_at, write_at }
import ./game { Game, Written, is_turned, words_that_agree_are_kept }
import ./guide { guide_for }
import ./laying { a_word_settles_its_face, displaces, laid_as_in, lies }
import ./ring { reads_as }
import ./shape { Edge, Face, Side, edges_of, faces }
import ./words { listed_words }

// This is asked after every move, so it only looks for the guide if the face is full.
pub fn has_hint(game: Game, face: Face) -> Bool {
  claim result == any edge in edges_of(face) { game.letters[edge] != guide_for(game)[edge] }

  proof ball.a_closed_ball_has_no_blank(guide_for(game))
  game.ring(face).has(none) or game.ring(face) != ring_at(guide_for(game), face)
}

// Returns none if the face already has all five of the guide's letters.
pub fn with_hint(game: Game, face: Face) -> Game? {
  spec best = guide_for(game)
  claim (result is none) == every edge in edges_of(face) { game.letters[edge] == best[edge] }
  claim if result is some(hinted) {
    any edge in edges_of(face) {
      needs_hint(game, face, edge, best) and reveals(game, edge, best, hinted)
    }
  }

  // A word that already lies as in the guide stays just as it is.
  claim every other: Face {
    is_right = every edge in edges_of(other) { game.letters[edge] == best[edge] }
    if is_right and result is some(hinted) { hinted.written[other] == game.written[other] }
  }

  // A good word is never erased, and an earlier hint never changes.
  claim every other: Face {
    is_good = game.written[other] is some(own) and reads_as(ring_at(best, other), own.word)
    if is_good and result is some(hinted) {
      hinted.written[other]?.word == game.written[other]?.word
    }
  }

  claim if result is some(hinted) { is_part_of(game.hints, hinted.hints) }

  // A clue's answer on its own face is never erased, however it lies.
  claim every other: Face {
    answer = game.puzzle.hidden.answers[other]
    is_answered = game.puzzle.id.level.has_clues and game.written[other]?.word == answer
    if is_answered and result is some(hinted) { hinted.written[other]?.word == answer }
  }

  // Without clues, a hint changes no word while the ball can be closed with the words as they lie.
  claim if not game.puzzle.id.level.has_clues and result is some(hinted) {
    every closed: Letters {
      if is_closed(closed) and is_part_of(game.letters, closed) { hinted.written == game.written }
    }
  }

  guide = guide_for(game)
  differing = edges_of(face).filter(edge => game.letters[edge] != guide[edge])
  chosen = try differing.min_by(edge => game.letters[edge] is none)
  prove needs_hint(game, face, chosen, guide)
  hinted = with_revealed(game, chosen, guide)
  prove if is_part_of(game.letters, guide) { hinted.written == game.written } by {
    prove every other: Face { hinted.written[other] == game.written[other] } by {
      if game.written[other] is some(reading) {
        a_word_settles_its_face(game.letters, guide, other, reading)
      }
    }
  }

  hinted
}

// The edge has a wrong letter, or it's blank and the face has no wrong letter.
spec fn needs_hint(game: Game, face: Face, edge: Edge, guide: Letters) -> Bool {
  has_no_mistake = every other in edges_of(face) {
    game.letters[other] is none or game.letters[other] == guide[other]
  }

  game.letters[edge] != guide[edge] and (game.letters[edge] is not none or has_no_mistake)
}

// This edge is the only new hint.
spec fn reveals(before: Game, revealed: Edge, guide: Letters, after: Game) -> Bool {
  after.puzzle == before.puzzle
    and gives_way(before, revealed, guide, after.written)
    and every edge: Edge {
      after.hints[edge] == if edge == revealed { guide[edge] } else { before.hints[edge] }
    }
}

// A word only changes if it's in the way, and then it's turned if it's good, and erased if it
// isn't.
spec fn gives_way(before: Game, revealed: Edge, guide: Letters, after: Written) -> Bool {
  every face: Face {
    after[face] == before.written[face]
      or (is_in_the_way(face, before, revealed, guide, after)
        and after[face] == laid_as_in(guide, face, before.written[face]))
  }
}

// The face has a wrong letter on the revealed edge, or on one that it shares with a turned word.
spec fn is_in_the_way(
  face: Face,
  before: Game,
  revealed: Edge,
  guide: Letters,
  after: Written,
) -> Bool {
  any edge in edges_of(face) {
    before.letters[edge] != guide[edge]
      and (edge == revealed or any other: Face {
        other != face and edges_of(other).has(edge) and is_turned(other, before.written, after)
      })
  }
}

fn with_revealed(game: Game, revealed: Edge, guide: Letters) -> Game {
  proved require game.puzzle.guides.value.has(guide) and is_part_of(game.hints, guide)
  claim reveals(game, revealed, guide, result)

  var hints = copy game.hints
  hints[revealed] = guide[revealed]
  proof ball.a_closed_ball_has_no_blank(guide)
  (written, letters) = make_way(game, revealed, guide)
  hinted = Game(game.puzzle, hints, written)
  proof words_that_agree_are_kept(hinted, written, letters)
  hinted
}

// Returns the words that are left, and letters among which they all lie. A turned word has only the
// guide's letters, so no word is moved twice.
fn make_way(game: Game, revealed: Edge, guide: Letters) -> (Written, Letters) {
  proved require every edge: Edge { guide[edge] is not none }
  claim gives_way(game, revealed, guide, result.0)
  claim result.1[revealed] == guide[revealed]
  claim every edge: Edge {
    result.1[edge] == game.letters[edge] or result.1[edge] == guide[edge]
  }

  claim every face: Face {
    if result.0[face] is some(reading) {
      listed_words.has(reading.word) and lies(result.1, face, reading.word, reading.way)
    }
  }

  var letters = copy game.letters, written = copy game.written
  letters[revealed] = guide[revealed]
  while faces.first_where(face => displaces(letters, face, written[face])) is some(face) {
    invariant gives_way(game, revealed, guide, written)
    invariant every edge: Edge {
      letters[edge]
        == if is_settled(edge, revealed, game.written, written) {
          guide[edge]
        } else {
          game.letters[edge]
        }
    }

    // A displaced word hasn't been moved yet.
    prove written[face] == game.written[face]
    prove is_in_the_way(face, game, revealed, guide, written)
    written[face] = laid_as_in(guide, face, written[face])
    prove written[face] != game.written[face]

    if written[face] is some(turned) {
      proof ring.reaches_every_side(turned.way)
      prove every side: Side { guide[edges_of(face)[side]] == turned.by_side()[side] }
      write_at(edit letters, face, turned.by_side())
    }
  }

  (written, letters)
}

spec fn is_settled(edge: Edge, revealed: Edge, before: Written, after: Written) -> Bool {
  edge == revealed or any face: Face { edges_of(face).has(edge) and is_turned(face, before, after) }
}
