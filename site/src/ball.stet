// Completed balls, and the search that finds them.
import random { Rng }
import ./ring { Reading, Ring, ways }
import ./shape { Edge, Face, Side, edge_count, edges_of, face_count, faces, side_count, sides }
import ./words { Letter, Word, clued_words, listed_words }

// One place for each edge. A face has no letters of its own, so two faces can't disagree.
pub type Letters = [Letter?; 30]

pub const no_letters: Letters = [none; edge_count]

pub fn ring_at(letters: Letters, face: Face) -> Ring {
  claim every side in 0..side_count { result[side] == letters[edges_of(face)[side]] }

  [a, b, c, d, e] = edges_of(face)
  [letters[a], letters[b], letters[c], letters[d], letters[e]]
}

pub fn write_at(edit letters: Letters, face: Face, by_side: Word) {
  claim every side: Side { letters[edges_of(face)[side]] == by_side[side] }
  claim every edge: Edge {
    edges_of(face).has(edge) or letters[edge] == old letters[edge]
  }

  for side in sides { letters[edges_of(face)[side]] = by_side[side] }
}

// No listed word fits, at any turn or in either direction.
pub spec fn is_impossible(around: Ring) -> Bool {
  opaque

  every word in listed_words { not ring.could_read_as(around, word) }
}

// The ring is full, and reads as a listed word.
pub spec fn is_finished(around: Ring) -> Bool {
  opaque

  claim if result {
    every letter in around { letter is not none }
  }

  any word in listed_words { ring.reads_as(around, word) }
}

pub spec fn is_closed(letters: Letters) -> Bool {
  every face: Face { is_finished(ring_at(letters, face)) }
}

pub spec fn is_part_of(part: Letters, whole: Letters) -> Bool {
  every edge: Edge { part[edge] is none or whole[edge] == part[edge] }
}

pub proof fn part_of_a_finished_face_has_a_word(part: Ring, whole: Ring) {
  require is_finished(whole)
    and every side: Side { part[side] is none or part[side] == whole[side] }
  claim not is_impossible(part)

  prove every word in listed_words {
    if ring.reads_as(whole, word) { ring.could_read_as(part, word) }
  }
}

pub proof fn more_letters_keep_a_ring_impossible(fewer: Ring, more: Ring) {
  require is_impossible(fewer)
    and every side in 0..5 { fewer[side] is none or more[side] == fewer[side] }
  claim is_impossible(more)

  prove every word in listed_words {
    if ring.could_read_as(more, word) { ring.could_read_as(fewer, word) }
  }
}

pub proof fn a_closed_ball_has_no_blank(letters: Letters) {
  require is_closed(letters)
  claim every edge: Edge { letters[edge] is not none }

  prove every face: Face {
    every edge in edges_of(face) { letters[edge] is not none }
  }
}

pub type Ball { pub readonly letters: Letters, pub readonly answers: [Word; 12] }
  // Every face reads as a built-in word.
  claim every face: Face {
    listed_words.has(@answers[face]) and ring.reads_as(ring_at(@letters, face), @answers[face])
  }

// This is the only way to make a Ball, so nothing has to be proved about the search.
fn Ball.checked(letters: Letters, answers: [Word; 12]) -> Ball? {
  is_complete = faces.all(
    face => listed_words.has(answers[face])
      and ring.status(ring_at(letters, face), [answers[face]]) is :finished(_)
  )
  if is_complete { Ball { letters, answers } } else { none }
}

pub fn Ball.letters_on(self, edges: [Edge]) -> Letters {
  claim every edge: Edge {
    result[edge] == if edges.has(edge) { @letters[edge] } else { none }
  }

  var letters = no_letters
  for edge in edges { letters[edge] = @letters[edge] }
  letters
}

// An awkward letter early on can doom a million later choices, so it's quicker to start over.
const tries_before_restart = 1500

pub fn Ball.find(edit rng: Rng) -> Ball {
  index = Index(edit rng)
  loop {
    first = clued_words[rng.below(clued_words.size)]
    var letters = no_letters
    write_at(edit letters, 0, Reading { word: first, way: ways[rng.below(ways.size)] }.by_side())
    var search = Search { answers: [first; face_count], tries_left: tries_before_restart }
    if search.fill_from(1, letters, index) is some(ball) { return ball }
  }
}

type Search { answers: [Word; 12], tries_left: Int }

// Each face after the first touches an earlier one, so it always has a letter to look up.
fn Search.fill_from(edit self, face: Face, letters: Letters, index: Index) -> Ball? {
  for candidate in index.matching(ring_at(letters, face)) {
    if @tries_left == 0 { return none }
    if @answers[..face].has(candidate.word) { continue }
    @tries_left -= 1
    @answers[face] = candidate.word
    var filled = letters
    write_at(edit filled, face, candidate.by_side)
    next = Face.of(face + 1) else return Ball.checked(filled, @answers)
    if @fill_from(next, filled, index) is some(ball) { return ball }
  }

  none
}

const alphabet_size = 26

data Candidate { word: Word, by_side: Word }

// Every way to write every clued word, shuffled, and filed under the letter on each of its sides.
type Index { drawers: List<List<Candidate>> }

fn drawer_for(side: Int, letter: Letter) -> Int { side * alphabet_size + Int(letter - 'A') }

fn Index.new(edit rng: Rng) -> Index {
  var candidates = clued_words.flat_map(word => ways.map(way => Candidate {
    word,
    by_side: Reading { word, way }.by_side(),
  }))

  rng.shuffle(edit candidates)
  var drawers = List.filled(side_count * alphabet_size, List<Candidate>())
  for candidate in candidates {
    for side in sides {
      drawers[drawer_for(side, candidate.by_side[side])].push(candidate)
    }
  }

  Index { drawers }
}

fn Index.matching(self, around: Ring) -> List<Candidate> {
  known = sides.filter_map(side => around[side].map(letter => (side, letter)))
  smallest = known
      .map(((side, letter)) => drawer_for(side, letter))
      .min_by(drawer => @drawers[drawer].size)
    else panic("the face has a letter")
  @drawers[smallest].filter(
    candidate => known.all(((side, letter)) => candidate.by_side[side] == letter)
  )
}
