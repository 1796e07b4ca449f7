import ./ring { count_fitting }

test "the lexicon rules out just the rings that no word fits, however often it's asked" (
  rings: List<Ring>,
) {
  var lexicon = Lexicon()
  for around in rings + rings {
    expect lexicon.rules_out(around) == (count_fitting(around, listed_words) == 0)
  }
}

test "the lexicon knows a blank ring, the last listed word, and a ring that's just short of it" {
  var lexicon = Lexicon()
  expect not lexicon.rules_out([none; 5])
  expect not lexicon.rules_out([none, 'M', 'O', none, 'Z'])
  expect lexicon.rules_out(['Q', 'M', 'O', none, 'Z'])
}
