// Which closed ball a hint comes from.
import ./ball { Letters, is_part_of, ring_at }
import ./game { Game }
import ./ring { first_way, fits }
import ./shape { Face, faces }

pub fn guide_for(game: Game) -> Letters {
  claim game.puzzle.guides.value.has(result) and is_part_of(game.hints, result)
  claim every other in game.puzzle.guides.value {
    if is_part_of(game.hints, other) { merit(game, other) <= merit(game, result) }
  }

  game.puzzle.guides.value
    .filter(guide => is_part_of(game.hints, guide))
    .max_by(guide => merit(game, guide)) else panic("some guide has all the hints")
}

fn merit(game: Game, guide: Letters) -> (Int, Int, Bool) {
  good = faces.count(face => is_good(game, face, guide))
  in_place = faces.count(face => is_in_place(game, face, guide))
  (good, in_place, guide == game.puzzle.hidden.letters)
}

// The guide's face reads as the word that's written there, at some turn and in some direction.
pub fn is_good(game: Game, face: Face, guide: Letters) -> Bool {
  game.written[face] is some(reading) and first_way(ring_at(guide, face), reading.word) is not none
}

pub fn is_in_place(game: Game, face: Face, guide: Letters) -> Bool {
  game.written[face] is some(reading) and fits(ring_at(guide, face), reading.word, reading.way)
}
