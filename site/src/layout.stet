// Which layouts a typed word is offered, and in what order.
import ./ball { Letters, ring_at }
import ./draft { distinct_ways }
import ./game { Game, Written }
import ./hint { clashes, is_turned, laid_as_in }
import ./lexicon { Lexicon }
import ./ring { Reading }
import ./room { Piece, words_around }
import ./shape { Face, face_count, faces }
import ./words { Word }

// The number of impossible faces, and then the number of turned words.
type Cost = (Int, Int)

const beyond_any_cost: Cost = (face_count + 1, 0)

// For each of the word's ways that has a layout, gives the game with the best one. The best of all
// comes first.
pub fn layouts_for(game: Game, face: Face, word: Word) -> List<Game> {
  var search = Search { before: game.without_word(face).written, lexicon: Lexicon() }
  (given, pieces) = (game.given(), words_around(game, face))
  typed = Piece { face, text: word }
  var found = List<(Cost, Game)>()
  for way in distinct_ways(ring_at(given, face), typed.text) {
    start = typed.laid(given, way)
    (cost, letters) = search.cheapest(pieces, start, beyond_any_cost) else continue
    found.push((cost, turned_to(letters, game, face, Reading { word, way })))
  }

  found.sorted_by(((cost, _)) => cost).map(((_, next)) => next)
}

fn turned_to(letters: Letters, game: Game, face: Face, reading: Reading) -> Game {
  var written = copy game.written
  for other, own in game.written {
    if clashes(letters, other, own) { written[other] = laid_as_in(letters, other, own) }
  }

  written[face] = reading
  game.with_words(written)
}

// The faces whose words are turned by writing on this one.
pub fn turned_faces(game: Game, face: Face, layout: Game) -> List<Face> {
  faces.filter(other => other != face and is_turned(other, game.written, layout.written))
}

type Search { before: Written, lexicon: Lexicon }

fn Search.cost_of(edit self, letters: Letters) -> Cost {
  var impossible = 0
  for face in faces {
    if @lexicon.rules_out(ring_at(letters, face)) { impossible += 1 }
  }

  (impossible, faces.count(face => clashes(letters, face, @before[face])))
}

// Lays all the pieces, if that can be done for less than the limit. More letters never cost less,
// so most layouts are ruled out before they're complete.
fn Search.cheapest(edit self, pieces: [Piece], letters: Letters, limit: Cost) -> (Cost, Letters)? {
  cost = @cost_of(letters)
  if cost >= limit { return none }
  piece = pieces.first() else return (cost, letters)
  var best: (Cost, Letters)? = none
  for more in piece.laid_among(letters) {
    if @cheapest(pieces[1..], more, best?.0 else limit) is some(better) { best = better }
  }

  best
}
