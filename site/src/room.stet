// Whether the written words can be turned to make room for typed letters, and which words are in
// the way if they can't.
import ./ball { Letters, is_part_of, ring_at }
import ./draft { Typed, distinct_ways, placed }
import ./game { Game, differs_only_on, has_given }
import ./laying { is_on, lies }
import ./ring { Way, fits }
import ./shape { Face, Side, edges_of, faces, steps_between }
import ./words { Letter }

// A layout has the starting letters, the hints, the typed letters and every other face's word.
pub spec fn is_layout(letters: Letters, game: Game, face: Face, typed: [Letter]) -> Bool {
  has_typed(letters, game, face, typed)
    and every other: Face { not leaves_out(letters, game, face, other) }
}

pub spec fn has_layout(game: Game, face: Face, typed: [Letter]) -> Bool {
  any letters: Letters { is_layout(letters, game, face, typed) }
}

pub spec fn has_typed(letters: Letters, game: Game, face: Face, typed: [Letter]) -> Bool {
  has_given(letters, game) and is_on(letters, face, typed)
}

pub spec fn leaves_out(letters: Letters, game: Game, face: Face, other: Face) -> Bool {
  other != face and game.written[other] is some(own) and not is_on(letters, other, own.word)
}

// Letters that have to go around one face.
pub data Piece { face: Face, text: Typed }

// Returns the letters with the piece added, in each way that it fits.
pub fn Piece.laid_among(self, letters: Letters) -> List<Letters> {
  claim every more in result { is_part_of(letters, more) and is_on(more, @face, @text) }
  claim every whole: Letters {
    if is_part_of(letters, whole) and is_on(whole, @face, @text) {
      any more in result { is_part_of(more, whole) }
    }
  }

  @ways_among(letters).map(way => @laid(letters, way))
}

pub fn Piece.ways_among(self, letters: Letters) -> List<Way> {
  claim every way in result { fits(ring_at(letters, @face), @text, way) }
  claim result.all_distinct(way => placed(@text, way))
  claim every whole: Letters {
    if is_part_of(letters, whole) and is_on(whole, @face, @text) {
      any way in result { lies(whole, @face, @text, way) }
    }
  }

  found = distinct_ways(ring_at(letters, @face), @text)
  prove every whole: Letters {
    every way: Way {
      if is_part_of(letters, whole) and lies(whole, @face, @text, way) {
        any like in found { lies(whole, @face, @text, like) }
      }
    }
  } by {
    if found.first_where(like => placed(@text, like) == placed(@text, way)) is some(like) {
      like_ways_lie_alike(whole, @face, @text, way, like)
    }
  }

  found
}

proof fn like_ways_lie_alike(letters: Letters, face: Face, text: Typed, way: Way, like: Way) {
  require lies(letters, face, text, way) and placed(text, like) == placed(text, way)
  claim lies(letters, face, text, like)

  ring.reaches_every_side(way)
  prove every side: Side {
    placed(text, way)[side] is none or letters[edges_of(face)[side]] == placed(text, way)[side]
  }
}

pub fn Piece.laid(self, letters: Letters, way: Way) -> Letters {
  claim lies(result, @face, @text, way)
  claim if fits(ring_at(letters, @face), @text, way) { is_part_of(letters, result) }
  claim every whole: Letters {
    if is_part_of(letters, whole) and lies(whole, @face, @text, way) { is_part_of(result, whole) }
  }

  var more = letters
  for position, letter in @text {
    invariant lies(more, @face, @text[..position], way)

    more[edges_of(@face)[way.side_of(position)]] = letter
  }

  more
}

pub proof fn more_letters_keep_a_piece(fewer: Letters, more: Letters, face: Face, text: [Letter]) {
  require is_part_of(fewer, more) and is_on(fewer, face, text) and text.size <= 5
  claim is_on(more, face, text)
}

// The nearest words have the fewest ways left, so a search that lays them first meets its dead ends
// early.
pub fn words_around(game: Game, face: Face) -> List<Piece> {
  claim every piece in result { is_word_around(piece, game, face) }
  claim every other: Face {
    other == face or game.written[other] is none or any piece in result { piece.face == other }
  }

  claim every letters: Letters {
    count_missing(result, letters) == faces.count(other => leaves_out(letters, game, face, other))
  }

  var pieces = List<Piece>()
  for at, other in faces {
    invariant every piece in pieces { is_word_around(piece, game, face) }
    invariant every done in faces[..at] {
      done == face or game.written[done] is none or any piece in pieces { piece.face == done }
    }

    invariant every letters: Letters {
      count_missing(pieces, letters)
        == faces[..at].count(done => leaves_out(letters, game, face, done))
    }

    if other != face and game.written[other] is some(own) {
      pieces.push(Piece { face: other, text: own.word })
    }
  }

  pieces.sorted_by(piece => steps_between(face, piece.face))
}

pub spec fn is_word_around(piece: Piece, game: Game, face: Face) -> Bool {
  piece.face != face and game.written[piece.face] is some(own) and piece.text == own.word[..]
}

pub spec fn count_missing(pieces: [Piece], letters: Letters) -> Int {
  pieces.count(piece => not is_on(letters, piece.face, piece.text))
}

pub fn has_room(game: Game, face: Face, typed: Typed) -> Bool {
  claim result == has_layout(game, face, typed)

  left_out(game, face, typed, 0) is not none
}

// Returns the faces whose words have to go to make room, if no more than `most` do.
fn left_out(game: Game, face: Face, typed: Typed, most: Size) -> List<Face>? {
  claim if result is some(erased) {
    erased.size <= most and makes_room(erased, game, face, typed)
  } else {
    takes_at_least(most + 1, game, face, typed)
  }

  pieces = words_around(game, face)
  starts = Piece { face, text: typed }.laid_among(game.given())
  for at, start in starts {
    invariant every tried in starts[..at] { misses_more_than(most, pieces, tried) }

    skipped = lay_all_but(most, pieces, start) else continue
    prove every whole: Letters {
      if is_part_of(start, whole) and has_all_but(skipped, pieces, whole) {
        makes_room(skipped, game, face, typed)
      }
    } by {
      more_letters_keep_a_piece(start, whole, face, typed)
      prove has_typed(whole, game, face, typed)
      prove every other: Face {
        skipped.has(other) or not leaves_out(whole, game, face, other)
      }
    }

    return skipped
  }

  none
}

spec fn misses_more_than(most: Int, pieces: [Piece], letters: Letters) -> Bool {
  every whole: Letters {
    if is_part_of(letters, whole) { count_missing(pieces, whole) > most }
  }
}

spec fn has_all_but(skipped: [Face], pieces: [Piece], whole: Letters) -> Bool {
  every piece in pieces {
    skipped.has(piece.face) or is_on(whole, piece.face, piece.text)
  }
}

// Returns the faces of the pieces that were skipped.
fn lay_all_but(most: Size, pieces: [Piece], letters: Letters) -> List<Face>? {
  claim if result is some(skipped) {
    skipped.size <= most and any whole: Letters {
      is_part_of(letters, whole) and has_all_but(skipped, pieces, whole)
    }
  } else {
    misses_more_than(most, pieces, letters)
  }

  piece = pieces.first() else return []
  choices = piece.laid_among(letters)
  for at, more in choices {
    invariant every tried in choices[..at] { misses_more_than(most, pieces[1..], tried) }

    if lay_all_but(most, pieces[1..], more) is some(skipped) { return skipped }
  }

  if most == 0 {
    none
  } else {
    [piece.face] + try lay_all_but(most - 1, pieces[1..], letters)
  }
}

pub type Obstacle =
  | given_letters
  // Erasing the word on any one of these faces would make room.
  | any_of(List<Face>)
  // No one word is enough, and these are as few as will do.
  | all_of(List<Face>)

// There's a layout once the words on these faces are erased.
pub spec fn makes_room(erased: [Face], game: Game, face: Face, typed: [Letter]) -> Bool {
  any letters: Letters {
    has_typed(letters, game, face, typed) and every other: Face {
      erased.has(other) or not leaves_out(letters, game, face, other)
    }
  }
}

// However the words are turned, at least this many have to go.
pub spec fn takes_at_least(count: Int, game: Game, face: Face, typed: [Letter]) -> Bool {
  every letters: Letters {
    if has_typed(letters, game, face, typed) {
      faces.count(other => leaves_out(letters, game, face, other)) >= count
    }
  }
}

pub spec fn is_to_blame(obstacle: Obstacle, game: Game, face: Face, typed: [Letter]) -> Bool {
  match obstacle {
    :given_letters => every letters: Letters { not has_typed(letters, game, face, typed) }
    :any_of(blamed) => not blamed.is_empty()
      and every other: Face { blamed.has(other) == makes_room([other], game, face, typed) }
    :all_of(blamed) => blamed.size > 1
      and makes_room(blamed, game, face, typed)
      and takes_at_least(blamed.size, game, face, typed)
  }
}

pub fn obstacle_to(game: Game, face: Face, typed: Typed) -> Obstacle {
  proved require not has_layout(game, face, typed)
  claim is_to_blame(result, game, face, typed)

  if Piece { face, text: typed }.laid_among(game.given()).is_empty() { return :given_letters }
  alone = faces.filter(other => has_room(game.without_word(other), face, typed))
  prove every other: Face {
    has_layout(game.without_word(other), face, typed) == makes_room([other], game, face, typed)
  } by {
    erasing_a_word_lets_it_go(other, game, game.without_word(other), face, typed)
  }

  if not alone.is_empty() { return :any_of(alone) }
  for most in 0..faces.size {
    // Every smaller set has been tried, so the first that works is one of the smallest.
    invariant takes_at_least(most, game, face, typed)

    together = left_out(game, face, typed, most) else continue
    prove not together.is_empty()
    prove not makes_room([together[0]], game, face, typed)
    prove together.size > 1
    return :all_of(together)
  }

  panic("there's room once every word is erased")
}

proof fn erasing_a_word_lets_it_go(erased: Face, game: Game, rest: Game, face: Face, typed: Typed) {
  require rest.written[erased] is none and differs_only_on(erased, rest, game)
  claim has_layout(rest, face, typed) == makes_room([erased], game, face, typed)

  prove every letters: Letters {
    is_layout(letters, rest, face, typed)
      == (has_typed(letters, game, face, typed) and every other: Face {
        [erased].has(other) or not leaves_out(letters, game, face, other)
      })
  }
}
