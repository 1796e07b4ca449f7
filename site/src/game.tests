import ./helpers { Move, after_move, after_writing, first_game, shown, solved_on }
import ./puzzle { PuzzleId }
import ./ring { Way }
import ./shape { faces }
import ./words { spell, word }

test "a word's letters appear on its neighbors too" {
  game = first_game()
  expect [0, 1, 2].map(face => shown(game, face)) == ["..IC.", ".CA..", "...OR"]
  spiced = after_writing(game, 0, "spice")
  expect [0, 1, 2].map(face => shown(spiced, face)) == ["SPICE", "SCA..", "P..OR"]
}

test "a word is refused if it isn't listed, or clashes with a starting letter or a neighbor" {
  way = Way { start: 0 }
  expect first_game().with_word(0, Reading { word: word("zzicz"), way }) is none
  expect first_game().with_word(0, Reading { word: word("space"), way }) is none
  expect first_game().with_word(0, Reading { word: word("price"), way }) is not none
  expect solved_on([1]).with_word(0, Reading { word: word("price"), way }) is none
}

test "a word replaces the one that was on its face" {
  expect shown(after_writing(solved_on([0]), 0, "twice"), 0) == "TWICE"
}

test "erasing a word leaves the starting letters and those of its neighbors" {
  game = solved_on([0, 1]).without_word(0)
  expect (shown(game, 0), shown(game, 1)) == ("S.IC.", "SCARF")
}

test "a face can be finished by its neighbors alone" {
  expect solved_on([1, 2, 3, 4, 5]).status(0)
    == :finished(Reading { word: word("spice"), way: Way { start: 0 } })
}

test "a ring that spells two words reads as the one that was written" {
  text = each("LEVER", "REVEL")
  status = after_writing(first_game(), 11, text).status(11)
  expect status is :finished(reading) and spell(reading.word) == text
}

test "a move loses no other word without cause, and leaves no stray letter" (
  id: PuzzleId,
  moves: List<Move>,
) {
  var game = Game(Puzzle(id))
  for move in moves {
    next = after_move(game, move)
    for face in faces.filter(face => next.written[face] != game.written[face]) {
      expect match move {
        :guess(moved, _) | :answer(moved) | :erase(moved) => face == moved
        :hint(_) => edges_of(face)
          .any(edge => next.letters[edge] is not none and next.letters[edge] != game.letters[edge])
      }
    }

    game = next
    in_words = faces.filter(face => game.written[face] is not none).flat_map(face => edges_of(face))
    for edge in 0..30 {
      expect (game.letters[edge] is not none)
        == (game.hints[edge] is not none or (game.puzzle.starting_edges + in_words).has(edge))
    }
  }
}
