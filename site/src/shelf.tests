import ./helpers { after_writing, clueless_game, first_game, shown, tricky_game }
import ./hint { with_hint }
import ./puzzle { Level }

test "any shelf reads back from the text that the browser keeps" (shelf: Shelf) {
  expect json.try_decode<Shelf>(json.encode(shelf)) == shelf
}

test "a game comes back with only a hint, with only a word, and after starting over" {
  var shelf = Shelf {}
  hinted = with_hint(first_game(), 3) else panic("there's a hint")
  for game in [hinted, after_writing(first_game(), 0, "cider"), first_game()] {
    shelf.put(game)
    expect json.decode<Shelf>(json.encode(shelf)).resume(game.puzzle) == game
  }

  expect shelf.games == []
}

test "of the changes that waited, only moves on a ball that another tab changed are refused" {
  (spice, canal) =
    (after_writing(first_game(), 0, "spice"), after_writing(tricky_game(2), 0, "canal"))
  cider = after_writing(first_game(), 0, "cider")
  var shelf = Shelf {}
  expect shelf.apply([:moved(first_game(), spice)])
  expect not shelf.apply([
    :moved(first_game(), cider),
    :moved(cider, first_game()),
    :moved(tricky_game(2), canal),
    :opened(PuzzleId { number: 3 }),
  ])
  expect shelf.resume(spice.puzzle) == spice and shelf.resume(canal.puzzle) == canal
  expect shelf.last_played == PuzzleId { number: 3 }
}

// Face 7 of Clueless 1 starts as .ALA., and edges 10 and 20 are its blanks. The hidden ball has
// DALAS there, and another has LALAH.
fn face_7_after_loading(
  level: Level,
  revealed_edges: List<Edge>,
  others: List<(Edge, Letter)>,
) -> Text {
  id = PuzzleId { level }
  other_hints = others.map(((edge, letter)) => Hint { edge, letter })
  games: List<SavedGame> = [SavedGame { id, revealed_edges, other_hints, written: nothing_written }]
  shown(Shelf { games }.resume(Puzzle(id)), 6)
}

test face_7_after_loading {
  :clueless, [10, 20], []                 => "DALAS"
  :clueless, [], [(10, 'L'), (20, 'H')]   => "LALAH"
  :clueless, [], [(10, 'Q'), (20, 'H')]   => ".ALAH"
  :clueless, [], [(10, 'L'), (20, 'S')]   => "LALA."
  :clueless, [10], [(10, 'L'), (20, 'H')] => "DALA."
  :clueless, [], [(19, 'O')]              => ".ALA."
}

test "a ball with clues takes no saved hint that isn't the hidden ball's" {
  expect face_7_after_loading(:gentle, [], [(each(10, 19, 20, 24, 25), 'B')])
    == shown(first_game(), 6)
}

test "a hint that isn't the hidden ball's comes back, and an older page can't misread it" {
  var shelf = Shelf {}, hints = no_letters
  hints[10] = 'L'
  hints[29] = 'C'
  game = Game(clueless_game(1).puzzle, hints)
  shelf.put(game)
  expect json.decode<Shelf>(json.encode(shelf)).resume(game.puzzle) == game
  expect shelf.games[0].revealed_edges == [29]
}
