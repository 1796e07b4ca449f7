// Drawn games seldom have two balls that only these rules tell apart.
import ./draft { turned_word }
import ./helpers { after_writing, clueless_game, shown, text_on }

// Another ball has LEDGE as it lies, but lacks DEEPS.
test "two good words that have to turn count for more than one that's in place" {
  both = after_writing(after_writing(clueless_game(1618), 3, "ledge"), 4, "deeps")
  game = both.with_word(4, turned_word(both, 4) else panic("it turns")) else panic("it fits")
  expect (shown(game, 3), shown(game, 4)) == ("LEDGE", "EEDSP")
  guide = guide_for(game)
  expect (text_on(guide, 3), text_on(guide, 4)) == ("LEGDE", "EEPSD")
}

// No ball has both words. The hidden one has SHEET, but lying another way.
test "between balls with as many good words, a word that's in place beats the hidden ball" {
  game = after_writing(after_writing(clueless_game(23), 5, "sprat"), 6, "sheet")
  expect (shown(game, 5), shown(game, 6)) == ("PRATS", "ETSHE")
  guide = guide_for(game)
  expect (text_on(guide, 5), text_on(guide, 6)) == ("PRATS", "ETSDE")
}
