// Finds every way to close a ball with listed words. It's for a ball that has most of its letters,
// since one with few has far too many.
import ./ball { Letters, is_closed, is_part_of, ring_at, write_at }
import ./ring { Reading, Ring, Way, fits, ways }
import ./shape { Face, faces }
import ./words { Word, listed_words }

pub fn closed_balls(letters: Letters) -> List<Letters> {
  claim every whole: Letters {
    result.has(whole) == (is_closed(whole) and is_part_of(letters, whole))
  }

  fill(letters, faces.map(face => Gap { face, fillings: fillings_for(ring_at(letters, face)) }))
}

// A face that's still to be filled. Each filling is a word that fits it, in the order of its sides.
data Gap { face: Face, fillings: List<Word> }

// EARTH and HEART fill a face in the same ways, and those are only given once.
fn fillings_for(around: Ring) -> List<Word> {
  var found = Set<Word>()
  for word in listed_words {
    for way in ways {
      if fits(around, word, way) { found.add(Reading { word, way }.by_side()) }
    }
  }

  found.keys()
}

// Taking the faces in order would try millions of dead ends, so the tightest gap goes first.
fn fill(letters: Letters, gaps: [Gap]) -> List<Letters> {
  tightest = gaps.min_by(gap => gap.fillings.size) else return [letters]
  others = gaps.filter(gap => gap.face != tightest.face)
  var found = List<Letters>()
  for filling in tightest.fillings {
    var filled = letters
    write_at(edit filled, tightest.face, filling)
    found.append(fill(filled, others.map(gap => gap.narrowed_by(filled))))
  }

  found
}

fn Gap.narrowed_by(self, letters: Letters) -> Gap {
  around = ring_at(letters, @face)
  Gap {
    face: @face,
    fillings: @fillings.filter(filling => fits(around, filling, Way { start: 0 })),
  }
}
