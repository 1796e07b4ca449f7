// How a word lies among the ball's letters. Making room and hints both turn words by these.
import ./ball { Letters, ring_at }
import ./ring { Reading, could_read_as, first_way, fits }
import ./shape { Face, Side, edges_of }

// One of these letters differs from the word's, so it can't stay as it lies. It may still turn.
pub fn displaces(letters: Letters, face: Face, written: Reading?) -> Bool {
  claim result
    == (written is some(reading) and any position: Side {
      letter = letters[edges_of(face)[reading.way.side_of(position)]]
      letter is not none and letter != reading.word[position]
    })

  written is some(reading) and not fits(ring_at(letters, face), reading.word, reading.way)
}

// Returns the word in the first way that it fits these letters, or none if it fits in no way.
pub fn laid_as_in(letters: Letters, face: Face, written: Reading?) -> Reading? {
  claim (result is not none)
    == (written is some(own) and could_read_as(ring_at(letters, face), own.word))
  claim if result is some(turned) {
    written?.word == turned.word and not displaces(letters, face, result)
  }

  reading = try written
  Reading { ..reading, way: try first_way(ring_at(letters, face), reading.word) }
}
