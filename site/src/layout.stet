// Which layouts a typed word is offered, and in what order.
import ./ball { Letters, is_impossible, is_part_of, ring_at }
import ./counting { as_many_means_the_same }
import ./draft { placed }
import ./game { Game, has_given, is_turned, words_that_agree_are_kept }
import ./laying { a_word_settles_its_face, displaces, is_on, laid_as_in, lies }
import ./lexicon { Lexicon }
import ./ring { Reading, Way }
import ./room { Piece, has_layout, is_layout, more_letters_keep_a_piece, words_around }
import ./shape { Face, Side, edges_of, face_count, faces }
import ./words { Word, listed_words }

// The number of impossible faces, and then the number of turned words.
type Cost = (Int, Int)

const beyond_any_cost: Cost = (face_count + 1, 0)

pub spec fn cost(letters: Letters, game: Game, face: Face) -> (Int, Int) {
  impossible = faces.count(other => is_impossible(ring_at(letters, other)))
  turned = faces.count(other => other != face and displaces(letters, other, game.written[other]))
  (impossible, turned)
}

// The next game has the word on its face, and every other face has the word that it had. One whose
// letters stay is just as it was.
pub spec fn only_turns(game: Game, face: Face, word: Word, next: Game) -> Bool {
  next.puzzle == game.puzzle
    and next.hints == game.hints
    and next.written[face]?.word == word
    and every other: Face {
      other == face
        or (next.written[other]?.word == game.written[other]?.word
          and (next.written[other] != game.written[other])
            == displaces(next.letters, other, game.written[other]))
    }
}

// For each of the word's ways that has a layout, gives the game with the best one. The best of all
// comes first, and the sort is stable, so ways that cost the same stay in their usual order.
pub fn layouts_for(game: Game, face: Face, word: Word) -> List<Game> {
  proved require listed_words.has(word)
  claim result.is_empty() != has_layout(game, face, word)

  // Writing never erases or replaces another word, or changes a starting letter or a hint.
  claim every next in result {
    only_turns(game, face, word, next) and has_given(next.letters, game)
  }

  // Each way that has a layout is offered once, and no layout with that way costs less.
  claim result.all_distinct(next => next.ring(face))
  claim every letters: Letters {
    if is_layout(letters, game, face, word) {
      any next in result { is_as_good(next, letters, game, face) }
    }
  }

  claim every later in 0..result.size {
    every earlier in 0..later {
      cost(result[earlier].letters, game, face) <= cost(result[later].letters, game, face)
    }
  }

  var lexicon = Lexicon(), found = List<(Cost, Game)>()
  ways = Piece { face, text: word }.ways_among(game.given())
  for at, way in ways {
    invariant every offer in found { is_offer(offer, game, face, word) }
    invariant every offer in found {
      any tried in ways[..at] { offer.1.ring(face) == placed(word, tried) }
    }

    invariant found.all_distinct(offer => offer.1.ring(face))
    invariant every letters: Letters {
      if is_layout(letters, game, face, word)
          and any tried in ways[..at] { lies(letters, face, word, tried) } {
        any offer in found { is_as_good(offer.1, letters, game, face) }
      }
    }

    next = best_with(Reading { word, way }, game, face, edit lexicon) else continue
    proof turning_gives_a_layout(game, face, word, next)
    proof a_face_shows_its_way(next.letters, face, word, way)
    found.push((cost_of(next.letters, game, face, edit lexicon), next))
  }

  found.sorted_by(offer => offer.0).map(offer => offer.1)
}

spec fn is_offer(offer: (Cost, Game), game: Game, face: Face, word: Word) -> Bool {
  offer.0 == cost(offer.1.letters, game, face)
    and only_turns(game, face, word, offer.1)
    and is_layout(offer.1.letters, game, face, word)
}

// The game has the same letters on the face, and costs no more.
pub spec fn is_as_good(next: Game, letters: Letters, game: Game, face: Face) -> Bool {
  next.ring(face) == ring_at(letters, face)
    and cost(next.letters, game, face) <= cost(letters, game, face)
}

// Returns the cheapest layout that has the typed word lying this way.
fn best_with(reading: Reading, game: Game, face: Face, edit lexicon: Lexicon) -> Game? {
  proved require listed_words.has(reading.word)
  proved require ring.fits(ring_at(game.given(), face), reading.word, reading.way)
  claim if result is some(next) {
    only_turns(game, face, reading.word, next) and next.written[face] == reading
  }

  claim every letters: Letters {
    if is_layout(letters, game, face, reading.word)
        and lies(letters, face, reading.word, reading.way) {
      result is some(next) and is_as_good(next, letters, game, face)
    }
  }

  start = Piece { face, text: reading.word }.laid(game.given(), reading.way)
  pieces = words_around(game, face)
  (_, best) = try cheapest(pieces, start, beyond_any_cost, game, face, edit lexicon)
  next = turned_to(best, game, face, reading)
  proof more_letters_never_cost_less(next.letters, best, game, face)
  prove every letters: Letters {
    if lies(letters, face, reading.word, reading.way) { next.ring(face) == ring_at(letters, face) }
  } by {
    a_word_settles_its_face(next.letters, letters, face, reading)
  }

  next
}

spec fn has_all(pieces: [Piece], letters: Letters) -> Bool {
  every piece in pieces { is_on(letters, piece.face, piece.text) }
}

// Lays all the pieces, if that can be done for less than the limit. More letters never cost less,
// so most layouts are ruled out before they're complete.
fn cheapest(
  pieces: [Piece],
  letters: Letters,
  limit: Cost,
  game: Game,
  face: Face,
  edit lexicon: Lexicon,
) -> (Cost, Letters)? {
  claim if result is some(best) { is_found(best, pieces, letters, limit, game, face) }
  claim costs_at_least(result?.0 else limit, pieces, letters, game, face)

  so_far = cost_of(letters, game, face, edit lexicon)
  prove costs_at_least(so_far, pieces, letters, game, face) by {
    prove every whole: Letters {
      if is_part_of(letters, whole) { so_far <= cost(whole, game, face) }
    } by {
      more_letters_never_cost_less(letters, whole, game, face)
    }
  }

  if so_far >= limit { return none }
  piece = pieces.first() else return (so_far, letters)
  var best: (Cost, Letters)? = none
  choices = piece.laid_among(letters)
  for at, more in choices {
    // The best so far is a real layout, and none that begins with a tried choice is cheaper.
    invariant if best is some(found) { is_found(found, pieces, letters, limit, game, face) }
    invariant every tried in choices[..at] {
      costs_at_least(best?.0 else limit, pieces[1..], tried, game, face)
    }

    better = cheapest(pieces[1..], more, best?.0 else limit, game, face, edit lexicon) else continue
    proof more_letters_keep_a_piece(more, better.1, piece.face, piece.text)
    best = better
  }

  best
}

spec fn is_found(
  found: (Cost, Letters),
  pieces: [Piece],
  letters: Letters,
  limit: Cost,
  game: Game,
  face: Face,
) -> Bool {
  found.0 == cost(found.1, game, face)
    and found.0 < limit
    and is_part_of(letters, found.1)
    and has_all(pieces, found.1)
}

spec fn costs_at_least(
  least: Cost,
  pieces: [Piece],
  letters: Letters,
  game: Game,
  face: Face,
) -> Bool {
  every whole: Letters {
    if is_part_of(letters, whole) and has_all(pieces, whole) { least <= cost(whole, game, face) }
  }
}

fn cost_of(letters: Letters, game: Game, face: Face, edit lexicon: Lexicon) -> Cost {
  claim result == cost(letters, game, face)

  var impossible = 0
  for other in faces {
    if lexicon.rules_out(ring_at(letters, other)) { impossible += 1 }
  }

  turned = faces.count(other => other != face and displaces(letters, other, game.written[other]))
  (impossible, turned)
}

proof fn more_letters_never_cost_less(fewer: Letters, more: Letters, game: Game, face: Face) {
  require is_part_of(fewer, more)
  claim cost(fewer, game, face) <= cost(more, game, face)

  prove every other: Face {
    if is_impossible(ring_at(fewer, other)) { is_impossible(ring_at(more, other)) }
  } by {
    ball.more_letters_keep_a_ring_impossible(ring_at(fewer, other), ring_at(more, other))
  }

  as_many_means_the_same(
    faces,
    other => is_impossible(ring_at(fewer, other)),
    other => is_impossible(ring_at(more, other)),
  )
  as_many_means_the_same(
    faces,
    other => other != face and displaces(fewer, other, game.written[other]),
    other => other != face and displaces(more, other, game.written[other]),
  )
}

// Returns the game whose words lie as they do in the layout.
fn turned_to(layout: Letters, game: Game, face: Face, reading: Reading) -> Game {
  proved require listed_words.has(reading.word) and lies(layout, face, reading.word, reading.way)
  proved require is_layout(layout, game, face, reading.word)
  claim only_turns(game, face, reading.word, result) and result.written[face] == reading
  claim is_part_of(result.letters, layout)

  var written = copy game.written
  for other, own in game.written {
    invariant every done in 0..other {
      done == face or is_laid(layout, done, game.written[done], written[done])
    }

    if other != face { written[other] = lying_in(layout, other, own) }
  }

  written[face] = reading
  next = Game(game.puzzle, game.hints, written)
  proof words_that_agree_are_kept(next, written, layout)
  prove every other: Face {
    other == face
      or displaces(next.letters, other, game.written[other])
        == displaces(layout, other, game.written[other])
  } by {
    if next.written[other] is some(own) {
      a_word_settles_its_face(next.letters, layout, other, own)
    }
  }

  next
}

spec fn is_laid(layout: Letters, face: Face, before: Reading?, after: Reading?) -> Bool {
  after?.word == before?.word
    and (after != before) == displaces(layout, face, before)
    and if after is some(reading) { lies(layout, face, reading.word, reading.way) }
}

fn lying_in(layout: Letters, face: Face, written: Reading?) -> Reading? {
  proved require if written is some(own) { is_on(layout, face, own.word) }
  claim is_laid(layout, face, written, result)

  proof if written is some(own) { a_word_fills_its_face(layout, face, own.word) }
  if displaces(layout, face, written) { laid_as_in(layout, face, written) } else { written }
}

proof fn a_word_fills_its_face(letters: Letters, face: Face, word: Word) {
  require is_on(letters, face, word)
  claim ring.could_read_as(ring_at(letters, face), word)
  claim every side: Side { letters[edges_of(face)[side]] is not none }

  prove every way: Way {
    if lies(letters, face, word, way) {
      ring.fits(ring_at(letters, face), word, way)
        and every side: Side { letters[edges_of(face)[side]] is not none }
    }
  } by {
    ring.reaches_every_side(way)
  }

  prove every way: Way {
    if ring.fits(ring_at(letters, face), word, way) {
      ring.could_read_as(ring_at(letters, face), word)
    }
  } by {
    cases way.start
  }
}

proof fn a_face_shows_its_way(letters: Letters, face: Face, word: Word, way: Way) {
  require lies(letters, face, word, way)
  claim ring_at(letters, face) == placed(word, way)

  ring.reaches_every_side(way)
  prove every side: Side { ring_at(letters, face)[side] == placed(word, way)[side] }
}

proof fn turning_gives_a_layout(game: Game, face: Face, word: Word, next: Game) {
  require only_turns(game, face, word, next)
  claim is_layout(next.letters, game, face, word)
}

// The faces whose words are turned by writing on this one.
pub fn turned_faces(game: Game, face: Face, layout: Game) -> List<Face> {
  faces.filter(other => other != face and is_turned(other, game.written, layout.written))
}
