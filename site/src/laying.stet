// How a word lies among the ball's letters. Making room and hints both turn words by these.
import ./ball { Letters, ring_at }
import ./ring { Reading, Way, could_read_as, first_way, fits }
import ./shape { Face, Side, edges_of }
import ./words { Letter }

// The text's letters are all on the face, going this way.
pub spec fn lies(letters: Letters, face: Face, text: [Letter], way: Way) -> Bool {
  every position, letter in text { letters[edges_of(face)[way.side_of(position)]] == letter }
}

// The text goes around the face, at some turn and in some direction.
pub spec fn is_on(letters: Letters, face: Face, text: [Letter]) -> Bool {
  any way: Way { lies(letters, face, text, way) }
}

// One of these letters differs from the word's, so it can't stay as it lies. It may still turn.
pub fn displaces(letters: Letters, face: Face, written: Reading?) -> Bool {
  claim result
    == (written is some(reading) and any position: Side {
      letter = letters[edges_of(face)[reading.way.side_of(position)]]
      letter is not none and letter != reading.word[position]
    })

  written is some(reading) and not fits(ring_at(letters, face), reading.word, reading.way)
}

// Returns the word in the first way that it fits these letters, or none if it fits in no way.
pub fn laid_as_in(letters: Letters, face: Face, written: Reading?) -> Reading? {
  claim (result is not none)
    == (written is some(own) and could_read_as(ring_at(letters, face), own.word))
  claim if result is some(turned) {
    written?.word == turned.word and not displaces(letters, face, result)
  }

  reading = try written
  Reading { ..reading, way: try first_way(ring_at(letters, face), reading.word) }
}

pub proof fn a_word_settles_its_face(a: Letters, b: Letters, face: Face, reading: Reading) {
  require lies(a, face, reading.word, reading.way) and lies(b, face, reading.word, reading.way)
  claim every edge in edges_of(face) { a[edge] == b[edge] }
}
