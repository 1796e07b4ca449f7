import ./draft { Draft }
import ./helpers { after_writing, first_game, solved_on }

fn judge(text: Str, game: Game) -> Verdict { verdict_on(Draft(text).letters, game, 0) }

test "a draft is judged against the face's letters" {
  game = first_game()
  expect judge("spi", game) == :too_short
  expect judge("spice", game) == :ready([after_writing(game, 0, "spice")])
  expect judge("spicz", game) == :unlisted
  expect judge("space", game) == :clashes(:given_letters)
  expect judge("spar", game) == :clashes(:given_letters)
}

test "a clash is blamed on just the words that are in the way" {
  game = solved_on([0, 1, 2, 5])
  expect judge("slice", game) == :clashes(:any_of([2]))
  expect judge("twice", game) == :clashes(:all_of([1, 2]))
}
