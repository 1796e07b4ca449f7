// A game is a puzzle, the words that the player has written, and the letters that hints revealed.
import ./ball { Letters, ring_at, write_at }
import ./puzzle { Puzzle }
import ./ring { Reading, Ring, Status, could_read_as, fits, reads_as }
import ./shape { Edge, Face, Side, edge_count, edges_of, face_count, faces }
import ./words { Word, listed_words }

pub type Written = [Reading?; 12]

pub const nothing_written: Written = [none; face_count]

pub type Game {
  pub readonly puzzle: Puzzle,
  pub readonly revealed_edges: List<Edge>,
  pub readonly written: Written,
  pub readonly letters: Letters,
}
  // Whatever the player does, the starting letters and the hints are those of a completed ball.
  claim every edge in @puzzle.starting_edges { @letters[edge] == @puzzle.hidden.letters[edge] }
  claim every edge in @revealed_edges { @letters[edge] == @puzzle.hidden.letters[edge] }
  // Every written word is listed, and no other word has spoiled any of its letters.
  claim every face: Face {
    if @written[face] is some(reading) {
      listed_words.has(reading.word) and spells(@letters, face, reading)
    }
  }

spec fn spells(letters: Letters, face: Face, reading: Reading) -> Bool {
  every position: Side {
    letters[edges_of(face)[reading.way.side_of(position)]] == reading.word[position]
  }
}

// Every change to a game goes through here, so a letter can't outlast the word that it came from.
// A word that isn't listed, or that clashes with the letters before it, is left out.
pub fn Game.new(
  take puzzle: Puzzle,
  take revealed_edges: List<Edge> = [],
  written: Written = nothing_written,
) -> Game {
  claim result.puzzle == puzzle and result.revealed_edges == revealed_edges

  var letters: Letters = [none; edge_count]
  for edge in 0..edge_count {
    if puzzle.starting_edges.has(edge) or revealed_edges.has(edge) {
      letters[edge] = puzzle.hidden.letters[edge]
    }
  }

  var game = Game { puzzle, revealed_edges, written: nothing_written, letters }
  for face in faces {
    if written[face] is some(reading) { _ = game.add(face, reading) }
  }

  game
}

pub fn Game.ring(self, face: Face) -> Ring { ring_at(@letters, face) }

pub fn Game.is_begun(self) -> Bool {
  @written != nothing_written or not @revealed_edges.is_empty()
}

fn Game.add(edit self, face: Face, reading: Reading) -> Bool {
  claim result
    == (listed_words.has(reading.word) and fits(old @ring(face), reading.word, reading.way))
  claim if result { @written[face] == reading } else { identical(self, old self) }
  claim @puzzle == old @puzzle and @revealed_edges == old @revealed_edges

  if not listed_words.has(reading.word) or not fits(@ring(face), reading.word, reading.way) {
    return false
  }

  write_at(edit @letters, face, reading.by_side())
  @written[face] = reading
  true
}

// The letters that the face shares with other written words stay.
pub fn Game.without_word(self, face: Face) -> Game {
  var written = copy @written
  written[face] = none
  Game(@puzzle, @revealed_edges, written)
}

// Returns the game with this word in place of the face's own, or none if it can't be played there.
pub fn Game.with_word(self, face: Face, reading: Reading) -> Game? {
  claim (result is not none)
    == (listed_words.has(reading.word)
      and fits(@without_word(face).ring(face), reading.word, reading.way))
  claim if result is some(game) { game.written[face] == reading }

  var game = @without_word(face)
  if game.add(face, reading) { game } else { none }
}

// Reveals one of the hidden ball's letters, and drops any word that clashes with it. A wrong letter
// comes before a blank. Returns none if the face already has all five of the hidden ball's letters.
pub fn Game.with_hint(self, face: Face) -> Game? {
  differing = edges_of(face).filter(edge => @letters[edge] != @puzzle.hidden.letters[edge])
  chosen = try differing.min_by(edge => @letters[edge] is none)
  Game(@puzzle, @revealed_edges + [chosen], @written)
}

pub fn Game.status(self, face: Face) -> Status {
  claim (result is :impossible)
    == every word in listed_words { not could_read_as(@ring(face), word) }
  claim (result is :finished(_)) == any word in listed_words { reads_as(@ring(face), word) }
  claim if result is :finished(reading) {
    listed_words.has(reading.word) and reads_as(@ring(face), reading.word)
  }

  // A player whose letters are right so far is never told to give up on them.
  spec is_right_so_far = every edge in edges_of(face) {
    @letters[edge] is none or @letters[edge] == @puzzle.hidden.letters[edge]
  }

  claim if is_right_so_far { result is not :impossible }

  prove reads_as(ring_at(@puzzle.hidden.letters, face), @puzzle.hidden.answers[face])
  prove if is_right_so_far { could_read_as(@ring(face), @puzzle.hidden.answers[face]) }

  // The same ring spells both EARTH and HEART, so look first for the word that the player means.
  meant = @written[face]?.word else @puzzle.hidden.answers[face]
  as_meant = ring.status(@ring(face), [meant])
  if as_meant is :finished(_) { as_meant } else { ring.status(@ring(face), listed_words) }
}
