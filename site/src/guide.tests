// Drawn games seldom have two balls that only these rules tell apart.
import ./draft { turned_word }
import ./helpers { after_writing, shown }
import ./puzzle { Puzzle, PuzzleId }
import ./words { spell }

fn guide_on(game: Game, face: Face) -> Text {
  spell(ring_at(guide_for(game), face).filter_map(letter => letter))
}

// Another ball has LEDGE as it lies, but lacks DEEPS.
test "two good words that have to turn count for more than one that's in place" {
  fresh = Game(Puzzle(PuzzleId { level: :clueless, number: 1618 }))
  both = after_writing(after_writing(fresh, 3, "ledge"), 4, "deeps")
  game = both.with_word(4, turned_word(both, 4) else panic("it turns")) else panic("it fits")
  expect (shown(game, 3), shown(game, 4)) == ("LEDGE", "EEDSP")
  expect (guide_on(game, 3), guide_on(game, 4)) == ("LEGDE", "EEPSD")
}

// No ball has both words. The hidden one has SHEET, but lying another way.
test "between balls with as many good words, a word that's in place beats the hidden ball" {
  fresh = Game(Puzzle(PuzzleId { level: :clueless, number: 23 }))
  game = after_writing(after_writing(fresh, 5, "sprat"), 6, "sheet")
  expect (shown(game, 5), shown(game, 6)) == ("PRATS", "ETSHE")
  expect (guide_on(game, 5), guide_on(game, 6)) == ("PRATS", "ETSDE")
}
