// Which closed ball a hint comes from.
import ./ball { Letters, is_closed, is_part_of, ring_at }
import ./counting { as_many_means_the_same }
import ./game { Game }
import ./laying { a_word_settles_its_face }
import ./ring { first_way, fits }
import ./shape { Face, edges_of, faces }

pub fn guide_for(game: Game) -> Letters {
  claim game.puzzle.guides.value.has(result) and is_part_of(game.hints, result)
  claim every other in game.puzzle.guides.value {
    if is_part_of(game.hints, other) { merit(game, other) <= merit(game, result) }
  }

  // Without clues, if the ball can be closed with the words as they lie, the guide has them all.
  claim every closed: Letters {
    if not game.puzzle.id.level.has_clues
        and is_closed(closed)
        and is_part_of(game.letters, closed) {
      is_part_of(game.letters, result)
    }
  }

  best = game.puzzle.guides_with(game.hints).max_by(guide => merit(game, guide))
    else panic("some guide has all the hints")
  prove every closed: Letters {
    if not game.puzzle.id.level.has_clues
        and is_closed(closed)
        and is_part_of(game.letters, closed) {
      is_part_of(game.letters, best)
    }
  } by {
    prove game.puzzle.guides.value.has(closed) and is_part_of(game.hints, closed)
    no_guide_beats_one_with_every_letter(game, closed, best)
  }

  best
}

// Each part only settles a tie in those before it.
fn merit(game: Game, guide: Letters) -> (Int, Int, Bool) {
  good = faces.count(face => is_good(game, face, guide))
  in_place = faces.count(face => is_in_place(game, face, guide))
  (good, in_place, guide == game.puzzle.hidden.letters)
}

// The guide's face reads as the word that's written there, at some turn and in some direction.
fn is_good(game: Game, face: Face, guide: Letters) -> Bool {
  game.written[face] is some(reading) and first_way(ring_at(guide, face), reading.word) is not none
}

fn is_in_place(game: Game, face: Face, guide: Letters) -> Bool {
  game.written[face] is some(reading) and fits(ring_at(guide, face), reading.word, reading.way)
}

proof fn no_guide_beats_one_with_every_letter(game: Game, closed: Letters, best: Letters) {
  require is_part_of(game.letters, closed) and merit(game, closed) <= merit(game, best)
  require game.puzzle.guides.value.has(best) and is_part_of(game.hints, best)
  claim is_part_of(game.letters, best)

  ball.a_closed_ball_has_no_blank(best)
  prove every face: Face {
    is_in_place(game, face, closed) == (game.written[face] is not none)
  }

  prove every face: Face {
    is_good(game, face, closed) == (game.written[face] is not none)
  }

  prove merit(game, best).0 <= merit(game, closed).0
  prove merit(game, closed).1 <= merit(game, best).1
  as_many_means_the_same(
    faces,
    face => is_in_place(game, face, best),
    face => is_in_place(game, face, closed),
  )
  prove every face: Face {
    if game.written[face] is not none {
      every edge in edges_of(face) { game.letters[edge] == best[edge] }
    }
  } by {
    prove faces.has(face) and is_in_place(game, face, best)
    if game.written[face] is some(reading) {
      a_word_settles_its_face(game.letters, best, face, reading)
    }
  }
}
