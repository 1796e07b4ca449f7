// A game is a puzzle, the words that the player has written, and the letters that hints revealed.
import ./ball { Letters, is_finished, is_impossible, is_part_of, no_letters, ring_at, write_at }
import ./laying { a_word_settles_its_face, lies }
import ./puzzle { Puzzle }
import ./ring { Reading, Ring, Status, fits, reads_as }
import ./shape { Edge, Face, edge_count, edges_of, face_count }
import ./words { listed_words }

pub type Written = [Reading?; 12]

pub const nothing_written: Written = [none; face_count]

pub type Game {
  pub readonly puzzle: Puzzle,
  pub readonly hints: Letters,
  pub readonly written: Written,
  pub readonly letters: Letters,
}
  // Whatever the player does, the starting letters and the hints belong to one closed ball.
  claim every edge in @puzzle.starting_edges { @letters[edge] == @puzzle.hidden.letters[edge] }
  claim @puzzle.has_guide_for(@hints) and is_part_of(@hints, @letters)
  // Every written word is listed, and no other word has spoiled any of its letters.
  claim every face: Face {
    if @written[face] is some(reading) {
      listed_words.has(reading.word) and lies(@letters, face, reading.word, reading.way)
    }
  }
  // There's no stray letter: each one was given, or belongs to a written word.
  claim every edge: Edge {
    @letters[edge] is none
      or @puzzle.starting_edges.has(edge)
      or @hints[edge] is not none
      or is_in_a_word(@written, edge)
  }

pub spec fn is_in_a_word(written: Written, edge: Edge) -> Bool {
  any face: Face { written[face] is not none and edges_of(face).has(edge) }
}

pub fn is_turned(face: Face, before: Written, after: Written) -> Bool {
  after[face] is not none and after[face] != before[face]
}

// Every change to a game goes through here, so a letter can't outlast the word that it came from.
// A word that isn't listed, or that doesn't fit the letters before it, is left out.
pub fn Game.new(
  take puzzle: Puzzle,
  hints: Letters = no_letters,
  written: Written = nothing_written,
) -> Game {
  proved require puzzle.has_guide_for(hints)
  claim result.puzzle == puzzle and result.hints == hints
  claim every face: Face { is_kept_if_playable(result, face, written[face]) }

  prove every edge in puzzle.starting_edges {
    hints[edge] is none or hints[edge] == puzzle.hidden.letters[edge]
  }

  var letters = no_letters
  for edge in 0..edge_count {
    is_starting = puzzle.starting_edges.has(edge)
    letters[edge] = if is_starting { puzzle.hidden.letters[edge] } else { hints[edge] }
  }

  var game = Game { puzzle, hints, written: nothing_written, letters }
  for face in 0..face_count {
    invariant game.puzzle == old puzzle and game.hints == hints
    invariant every done in 0..face { is_kept_if_playable(game, done, written[done]) }
    invariant every later in face..face_count { game.written[later] is none }

    if written[face] is some(reading) { _ = game.add(face, reading) }
  }

  game
}

pub spec fn is_kept_if_playable(game: Game, face: Face, offered: Reading?) -> Bool {
  reading = offered else return game.written[face] is none
  is_playable = listed_words.has(reading.word) and fits(game.ring(face), reading.word, reading.way)
  game.written[face] == if is_playable { offered } else { none }
}

pub fn Game.ring(self, face: Face) -> Ring { ring_at(@letters, face) }

pub spec fn has_given(letters: Letters, game: Game) -> Bool {
  is_part_of(game.hints, letters) and every edge in game.puzzle.starting_edges {
    letters[edge] == game.puzzle.hidden.letters[edge]
  }
}

// The starting letters and the hints.
pub fn Game.given(self) -> Letters {
  claim has_given(result, self)
  claim every letters: Letters {
    if has_given(letters, self) { is_part_of(result, letters) }
  }

  proof ball.a_closed_ball_has_no_blank(@puzzle.hidden.letters)
  @with_words(nothing_written).letters
}

pub fn Game.is_begun(self) -> Bool { @written != nothing_written or @hints != no_letters }

fn Game.add(edit self, face: Face, reading: Reading) -> Bool {
  claim result
    == (listed_words.has(reading.word) and fits(old @ring(face), reading.word, reading.way))
  claim if result { @written[face] == reading } else { identical(self, old self) }
  claim @puzzle == old @puzzle and @hints == old @hints
  claim every other: Face { other == face or @written[other] == old @written[other] }
  claim every edge: Edge {
    @letters[edge] == old @letters[edge]
      or (old @letters[edge] is none and edges_of(face).has(edge))
  }

  if not listed_words.has(reading.word) or not fits(@ring(face), reading.word, reading.way) {
    return false
  }

  write_at(edit @letters, face, reading.by_side())
  @written[face] = reading
  true
}

// The two games have the same puzzle and hints, and the same word on every other face.
pub spec fn differs_only_on(face: Face, a: Game, b: Game) -> Bool {
  a.puzzle == b.puzzle
    and a.hints == b.hints
    and every other: Face { other == face or a.written[other] == b.written[other] }
}

pub fn Game.with_words(self, written: Written) -> Game { Game(@puzzle, @hints, written) }

// The letters that the face shares with other written words stay.
pub fn Game.without_word(self, face: Face) -> Game {
  claim result.written[face] is none and differs_only_on(face, result, self)
  claim every edge: Edge {
    result.letters[edge] is none or result.letters[edge] == @letters[edge]
  }

  var written = copy @written
  written[face] = none
  rest = Game(@puzzle, @hints, written)
  proof shared_words_give_shared_letters(rest, self)
  rest
}

// Returns the game with this word in place of the face's own, or none if it can't be played there.
pub fn Game.with_word(self, face: Face, reading: Reading) -> Game? {
  claim (result is not none)
    == (listed_words.has(reading.word)
      and fits(@without_word(face).ring(face), reading.word, reading.way))
  claim if result is some(game) {
    game.written[face] == reading and differs_only_on(face, game, self)
  }

  claim if result is some(game) {
    every edge: Edge {
      edges_of(face).has(edge) or game.letters[edge] == @without_word(face).letters[edge]
    }
  }

  // A word never changes which other words, or other ways, could take its place.
  claim if result is some(game) { game.without_word(face) == @without_word(face) }

  var game = @without_word(face)
  if not game.add(face, reading) { return none }
  proof shared_words_give_shared_letters(game.without_word(face), @without_word(face))
  proof shared_words_give_shared_letters(@without_word(face), game.without_word(face))
  game
}

spec fn Game.is_right_so_far(self, face: Face, guide: Letters) -> Bool {
  every edge in edges_of(face) { @letters[edge] is none or @letters[edge] == guide[edge] }
}

pub fn Game.status(self, face: Face) -> Status {
  claim (result is :impossible) == is_impossible(@ring(face))
  claim (result is :finished(_)) == is_finished(@ring(face))
  claim if result is :finished(reading) {
    listed_words.has(reading.word) and reads_as(@ring(face), reading.word)
  }

  // A player whose letters so far are some guide's is never told to give up on them.
  claim every guide in @puzzle.guides.value {
    if @is_right_so_far(face, guide) { result is not :impossible }
  }

  // An impossible face is never a dead end, since it has a wrong letter that can be erased.
  claim every guide in @puzzle.guides.value {
    if result is :impossible and is_part_of(@hints, guide) {
      any edge in edges_of(face) {
        @letters[edge] != guide[edge] and is_in_a_word(@written, edge)
      }
    }
  }

  prove every guide in @puzzle.guides.value {
    if @is_right_so_far(face, guide) { not is_impossible(@ring(face)) }
  } by {
    ball.part_of_a_finished_face_has_a_word(@ring(face), ring_at(guide, face))
  }

  // The same ring spells both EARTH and HEART, so look first for the word that the player means.
  meant = @written[face]?.word else @puzzle.hidden.answers[face]
  as_meant = ring.status(@ring(face), [meant])
  if as_meant is :finished(_) { as_meant } else { ring.status(@ring(face), listed_words) }
}

// Undo and the shelf keep only a game's hints and words, and this is why those are enough.
pub proof fn replaying_gives_the_same_game(game: Game) {
  claim Game(game.puzzle, game.hints, game.written) == game

  replayed = Game(game.puzzle, game.hints, game.written)
  shared_words_give_shared_letters(replayed, game)
  prove every face: Face { replayed.written[face] == game.written[face] }
  shared_words_give_shared_letters(game, replayed)
}

// A new game keeps all its words, if one set of letters has them all and the given letters too.
pub proof fn words_that_agree_are_kept(game: Game, written: Written, letters: Letters) {
  require every face: Face { is_kept_if_playable(game, face, written[face]) }
  require has_given(letters, game)
  require every face: Face {
    if written[face] is some(reading) {
      listed_words.has(reading.word) and lies(letters, face, reading.word, reading.way)
    }
  }

  claim game.written == written and is_part_of(game.letters, letters)

  prove every face: Face {
    if game.written[face] is not none {
      every edge in edges_of(face) { game.letters[edge] == letters[edge] }
    }
  } by {
    if game.written[face] is some(reading) {
      a_word_settles_its_face(game.letters, letters, face, reading)
    }
  }

  prove is_part_of(game.letters, letters)
  prove every face: Face {
    if written[face] is some(reading) { fits(game.ring(face), reading.word, reading.way) }
  }
}

// A game that has only some of another's words has only that game's letters.
proof fn shared_words_give_shared_letters(fewer: Game, more: Game) {
  require fewer.puzzle == more.puzzle and fewer.hints == more.hints
  require every face: Face {
    fewer.written[face] is none or fewer.written[face] == more.written[face]
  }

  claim every face: Face {
    if fewer.written[face] is not none {
      every edge in edges_of(face) { fewer.letters[edge] == more.letters[edge] }
    }
  }

  claim every edge: Edge {
    fewer.letters[edge] is none or fewer.letters[edge] == more.letters[edge]
  }

  prove every face: Face {
    if fewer.written[face] is not none {
      every edge in edges_of(face) { fewer.letters[edge] == more.letters[edge] }
    }
  } by {
    if fewer.written[face] is some(reading) {
      a_word_settles_its_face(fewer.letters, more.letters, face, reading)
    }
  }
}
