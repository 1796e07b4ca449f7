// Whether the written words can be turned to make room for typed letters, and which words are in
// the way if they can't.
import ./ball { Letters, is_part_of, ring_at }
import ./draft { Typed, distinct_ways }
import ./game { Game }
import ./ring { Way }
import ./shape { Face, edges_of, faces, steps_between }
import ./words { Letter }

// A layout has the starting letters, the hints, the typed letters and every other face's word.
pub spec fn is_layout(letters: Letters, game: Game, face: Face, typed: [Letter]) -> Bool {
  has_typed(letters, game, face, typed)
    and every other: Face { not leaves_out(letters, game, face, other) }
}

pub spec fn has_layout(game: Game, face: Face, typed: [Letter]) -> Bool {
  any letters: Letters { is_layout(letters, game, face, typed) }
}

pub spec fn has_typed(letters: Letters, game: Game, face: Face, typed: [Letter]) -> Bool {
  is_part_of(game.given(), letters) and is_on(letters, face, typed)
}

pub spec fn leaves_out(letters: Letters, game: Game, face: Face, other: Face) -> Bool {
  other != face and game.written[other] is some(own) and not is_on(letters, other, own.word)
}

// The text goes around the face, at some turn and in some direction.
pub spec fn is_on(letters: Letters, face: Face, text: [Letter]) -> Bool {
  any way: Way { lies(letters, face, text, way) }
}

pub spec fn lies(letters: Letters, face: Face, text: [Letter], way: Way) -> Bool {
  every position, letter in text { letters[edges_of(face)[way.side_of(position)]] == letter }
}

// Letters that have to go around one face.
pub data Piece { face: Face, text: Typed }

// Returns the letters with the piece added, in each way that it fits.
pub fn Piece.laid_among(self, letters: Letters) -> List<Letters> {
  distinct_ways(ring_at(letters, @face), @text).map(way => @laid(letters, way))
}

pub fn Piece.laid(self, letters: Letters, way: Way) -> Letters {
  var more = letters
  for position, letter in @text { more[edges_of(@face)[way.side_of(position)]] = letter }
  more
}

// The nearest words have the fewest ways left, so a search that lays them first meets its dead ends
// early.
pub fn words_around(game: Game, face: Face) -> List<Piece> {
  faces
    .filter(other => other != face)
    .sorted_by(other => steps_between(face, other))
    .filter_map(other => game.written[other].map(own => Piece { face: other, text: own.word }))
}

pub fn has_room(game: Game, face: Face, typed: Typed) -> Bool {
  claim result == has_layout(game, face, typed)

  left_out(game, face, typed, 0) is not none
}

// Returns the faces whose words have to go to make room, if no more than `most` do.
fn left_out(game: Game, face: Face, typed: Typed, most: Int) -> List<Face>? {
  pieces = words_around(game, face)
  for start in Piece { face, text: typed }.laid_among(game.given()) {
    if lay_all_but(most, pieces, start) is some(skipped) { return skipped }
  }

  none
}

// Returns the faces of the pieces that were skipped.
fn lay_all_but(most: Int, pieces: [Piece], letters: Letters) -> List<Face>? {
  piece = pieces.first() else return []
  for more in piece.laid_among(letters) {
    if lay_all_but(most, pieces[1..], more) is some(skipped) { return skipped }
  }

  if most == 0 {
    none
  } else {
    [piece.face] + try lay_all_but(most - 1, pieces[1..], letters)
  }
}

pub type Obstacle =
  | given_letters
  // Erasing the word on any one of these faces would make room.
  | any_of(List<Face>)
  // No one word is enough, and these are as few as will do.
  | all_of(List<Face>)

pub fn obstacle_to(game: Game, face: Face, typed: Typed) -> Obstacle {
  proved require not has_layout(game, face, typed)

  if Piece { face, text: typed }.laid_among(game.given()).is_empty() { return :given_letters }
  alone = faces.filter(other => has_room(game.without_word(other), face, typed))
  if not alone.is_empty() { return :any_of(alone) }
  for most in 2..faces.size {
    if left_out(game, face, typed, most) is some(together) { return :all_of(together) }
  }

  panic("there's room once every word is erased")
}
