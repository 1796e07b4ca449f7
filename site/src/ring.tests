import ./words { listed_words, spell, word }

// A dot is a blank side.
fn ring_of(text: Str) -> Ring {
  var ring: Ring = [none; 5]
  for side in sides { ring[side] = Letter.of(text[side]) }
  ring
}

const few_words: List<Word> = [word("plant"), word("shore")]

expect status(ring_of("....."), few_words) == :open
expect status(ring_of("....."), []) == :impossible
expect status(ring_of("H...S"), few_words) == :open
expect status(ring_of("S.H.."), few_words) == :impossible
expect status(ring_of("HORSE"), few_words) == :impossible

test "a word is read from each side, in both directions" {
  (text, start, is_reversed) = each(
    ("SHORE", 0, false),
    ("ESHOR", 1, false),
    ("RESHO", 2, false),
    ("ORESH", 3, false),
    ("HORES", 4, false),
    ("SEROH", 0, true),
    ("HSERO", 1, true),
    ("OHSER", 2, true),
    ("ROHSE", 3, true),
    ("EROHS", 4, true),
  )
  reading = Reading { word: word("shore"), way: Way { start, is_reversed } }
  expect status(ring_of(text), few_words) == :finished(reading)
  expect spell(reading.by_side()) == text
}

test "the last listed word is tried, at the last turn" {
  expect listed_words.last() == word("zooms")
  expect count_fitting(ring_of(".MO.Z"), listed_words) == 1
  expect status(ring_of(".MO.Z"), listed_words) == :open
}

test "a word that fits in several ways is counted once" {
  expect count_fitting(ring_of("..S.."), few_words) == 1
  expect count_fitting(ring_of("....."), few_words) == 2
}
