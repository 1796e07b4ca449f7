// Finds every way to close a ball with listed words. It's for a ball that has most of its letters,
// since one with few has far too many.
import ./ball { Letters, is_closed, is_finished, is_part_of, ring_at, write_at }
import ./ring { Reading, Ring, Way, first_way, fits, reads_as, ways }
import ./shape { Face, Side, faces }
import ./words { Word, listed_words }

pub fn closed_balls(letters: Letters) -> List<Letters> {
  claim every whole: Letters {
    result.has(whole) == (is_closed(whole) and is_part_of(letters, whole))
  }

  fill(letters, faces.map(face => Gap { face, fillings: fillings_for(ring_at(letters, face)) }))
}

// A face that's still to be filled. Each filling is a word that fits it, in the order of its sides.
data Gap { face: Face, fillings: List<Word> }

spec fn as_ring(filling: Word) -> Ring {
  claim every side: Side { result[side] == filling[side] }

  [filling[0], filling[1], filling[2], filling[3], filling[4]]
}

spec fn are_all_that_fit(fillings: [Word], around: Ring) -> Bool {
  every filling: Word {
    fillings.has(filling) == (is_finished(as_ring(filling)) and agrees(around, filling))
  }
}

spec fn agrees(around: Ring, filling: Word) -> Bool {
  every side: Side { around[side] is none or around[side] == filling[side] }
}

// EARTH and HEART fill a face in the same ways, and those are only given once.
fn fillings_for(around: Ring) -> List<Word> {
  claim are_all_that_fit(result, around)

  var found = List<Word>()
  for at, word in listed_words {
    invariant every filling in found { is_finished(as_ring(filling)) and agrees(around, filling) }
    invariant every filling: Word {
      is_tried = any tried in listed_words[..at] { reads_as(as_ring(filling), tried) }
      if is_tried and agrees(around, filling) { found.has(filling) }
    }

    found.append(fillings_of(word, around))
  }

  Set.of(found).keys()
}

fn fillings_of(word: Word, around: Ring) -> List<Word> {
  claim every filling in result { reads_as(as_ring(filling), word) and agrees(around, filling) }
  claim every filling: Word {
    if reads_as(as_ring(filling), word) and agrees(around, filling) { result.has(filling) }
  }

  found = ways.filter(way => fits(around, word, way)).map(way => Reading { word, way }.by_side())
  prove every way: Way {
    filling = Reading { word, way }.by_side()
    reads_as(as_ring(filling), word) and agrees(around, filling) == fits(around, word, way)
  } by {
    ring.reaches_every_side(way)
    prove fits(as_ring(Reading { word, way }.by_side()), word, way)
    prove first_way(as_ring(Reading { word, way }.by_side()), word) is not none
  }

  prove every filling: Word {
    if reads_as(as_ring(filling), word) and agrees(around, filling) { found.has(filling) }
  } by {
    if first_way(as_ring(filling), word) is some(way) {
      ring.reaches_every_side(way)
      prove every side: Side { filling[side] == Reading { word, way }.by_side()[side] }
      prove filling == Reading { word, way }.by_side()
      prove ways.has(way) and fits(around, word, way)
    }
  }

  found
}

// Taking the faces in order would try millions of dead ends, so the tightest gap goes first.
fn fill(letters: Letters, gaps: [Gap]) -> List<Letters> {
  proved require every gap in gaps { are_all_that_fit(gap.fillings, ring_at(letters, gap.face)) }
  proved require every face: Face {
    is_finished(ring_at(letters, face)) or any gap in gaps { gap.face == face }
  }

  claim every whole: Letters {
    result.has(whole) == (is_closed(whole) and is_part_of(letters, whole))
  }

  tightest = gaps.min_by(gap => gap.fillings.size) else {
    proof ball.a_closed_ball_has_no_blank(letters)
    return [letters]
  }

  others = gaps.filter(gap => gap.face != tightest.face)
  var found = List<Letters>()
  for at, filling in tightest.fillings {
    invariant every whole in found { is_closed(whole) and is_part_of(letters, whole) }
    invariant every whole: Letters {
      is_tried = any tried in tightest.fillings[..at] {
        ring_at(whole, tightest.face) == as_ring(tried)
      }

      if is_closed(whole) and is_part_of(letters, whole) and is_tried { found.has(whole) }
    }

    var filled = letters
    write_at(edit filled, tightest.face, filling)
    prove tightest.fillings.has(filling)
    prove is_part_of(letters, filled) and ring_at(filled, tightest.face) == as_ring(filling)

    // More letters can only rule fillings out.
    prove every face: Face {
      every later: Word {
        if agrees(ring_at(filled, face), later) { agrees(ring_at(letters, face), later) }
      }
    }

    found.append(fill(filled, others.map(gap => gap.narrowed_by(filled))))
  }

  // Any closed ball has one of the fillings that were tried.
  prove every whole: Letters {
    if is_closed(whole) and is_part_of(letters, whole) { found.has(whole) }
  } by {
    if ring_at(whole, tightest.face) is [some(a), some(b), some(c), some(d), some(e)] {
      prove ring_at(whole, tightest.face) == as_ring([a, b, c, d, e])
      prove agrees(ring_at(letters, tightest.face), [a, b, c, d, e])
      prove tightest.fillings.has([a, b, c, d, e])
    }
  }

  found
}

fn Gap.narrowed_by(self, letters: Letters) -> Gap {
  claim result.face == @face
  claim every filling: Word {
    result.fillings.has(filling)
      == (@fillings.has(filling) and agrees(ring_at(letters, @face), filling))
  }

  around = ring_at(letters, @face)
  Gap {
    face: @face,
    fillings: @fillings.filter(filling => fits(around, filling, Way { start: 0 })),
  }
}
