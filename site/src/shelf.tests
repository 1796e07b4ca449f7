import ./helpers { after_writing, first_game }
import ./hint { with_hint }

test "any shelf reads back from the text that the browser keeps" (shelf: Shelf) {
  expect json.try_decode<Shelf>(json.encode(shelf)) == shelf
}

test "a game comes back with only a hint, with only a word, and after starting over" {
  var shelf = Shelf {}
  hinted = with_hint(first_game(), 3) else panic("there's a hint")
  for game in [hinted, after_writing(first_game(), 0, "cider"), first_game()] {
    shelf.put(game)
    expect json.decode<Shelf>(json.encode(shelf)).resume(game.puzzle) == game
  }

  expect shelf.games == []
}
