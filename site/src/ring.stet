// How words go around one face.
import json { Json }
import ./shape { Side, side_count, sides }
import ./words { Letter, Word }

// The letters on a face's five sides, some of which may be blank.
pub type Ring = [Letter?; 5]

// One of the ten ways to write a word: it starts at some side, and goes in one direction.
pub data Way { start: Side, is_reversed: Bool = false }
Way is Json

pub const ways: [Way; 10] = [
  Way { start: 0 },
  Way { start: 1 },
  Way { start: 2 },
  Way { start: 3 },
  Way { start: 4 },
  Way { start: 0, is_reversed: true },
  Way { start: 1, is_reversed: true },
  Way { start: 2, is_reversed: true },
  Way { start: 3, is_reversed: true },
  Way { start: 4, is_reversed: true },
]

claim every way: Way { ways.has(way) }

pub data Reading { word: Word, way: Way }
Reading is Json

pub type Status = open | finished(Reading) | impossible

// The claims are stated with these two, which share nothing with `ways` or `fits`.
pub spec fn could_read_as(ring: Ring, word: Word) -> Bool {
  any start in 0..5 {
    (every i in 0..5 {
      ring[(start + i) % 5] is none or ring[(start + i) % 5] == word[i]
    })
      or (every i in 0..5 {
        ring[(start + 5 - i) % 5] is none or ring[(start + 5 - i) % 5] == word[i]
      })
  }
}

pub spec fn reads_as(ring: Ring, word: Word) -> Bool {
  (every letter in ring { letter is not none }) and could_read_as(ring, word)
}

// Returns the side that gets the word's letter at this position.
pub fn Way.side_of(self, position: Side) -> Side {
  steps = if @is_reversed { side_count - position } else { position }
  (@start + steps) % side_count
}

pub proof fn reaches_every_side(way: Way) {
  claim every side: Side {
    any position: Side { way.side_of(position) == side }
  }
}

// Returns the word's letters in the order of the face's sides.
pub fn Reading.by_side(self) -> Word {
  claim every position: Side { result[@way.side_of(position)] == @word[position] }

  var letters = @word
  for position in sides { letters[@way.side_of(position)] = @word[position] }
  letters
}

// Whether these letters, which may be just the start of a word, agree with those in the ring.
pub fn fits(ring: Ring, letters: [Letter], way: Way) -> Bool {
  require letters.size <= side_count
  claim result == every position, letter in letters {
    ring[way.side_of(position)] is none or ring[way.side_of(position)] == letter
  }

  for position, letter in letters {
    if ring[way.side_of(position)] is some(written) and written != letter { return false }
  }

  true
}

pub fn first_way(ring: Ring, word: Word) -> Way? {
  claim (result is not none) == could_read_as(ring, word)
  claim if result is some(way) { fits(ring, word, way) }

  // The proof is far quicker when it's told where the word starts.
  prove every way: Way {
    if fits(ring, word, way) { could_read_as(ring, word) }
  } by {
    cases way.start
  }

  ways.first_where(way => fits(ring, word, way))
}

pub fn status(ring: Ring, list: [Word]) -> Status {
  // A face is impossible exactly when no word fits it, at any turn or in either direction.
  claim (result is :impossible) == every word in list { not could_read_as(ring, word) }
  claim (result is :finished(_)) == any word in list { reads_as(ring, word) }
  claim if result is :finished(reading) {
    list.has(reading.word)
      and reads_as(ring, reading.word)
      and fits(ring, reading.word, reading.way)
  }

  is_full = ring.all(letter => letter is not none)
  for word in list {
    way = first_way(ring, word) else continue
    return if is_full { :finished(Reading { word, way }) } else { :open }
  }

  :impossible
}

pub fn count_fitting(ring: Ring, list: [Word]) -> Int {
  claim result == list.count(word => could_read_as(ring, word))

  list.count(word => first_way(ring, word) is not none)
}
