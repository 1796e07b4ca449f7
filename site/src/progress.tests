import ./helpers { Move, after_enter, after_move, clueless_game, played, solved_on, tricky_game }
import ./puzzle { PuzzleId }
import ./shape { faces }

// CANAL and COAST on Tricky 2, and the hint M on the third face.
fn sample() -> Game {
  after_move(after_enter(after_enter(tricky_game(2), 0, "canal"), 1, "coast"), :hint(2))
}

test "any game comes back from its progress, which has only letters and digits" (
  id: PuzzleId,
  moves: List<Move>,
) {
  game = played(id, moves)
  text = progress_of(game)
  expect game_from(text, game.puzzle) == game
  expect text.bytes.all(symbol => symbol is '0'..='9' | 'A'..='Z' | 'a'..='f')
}

test "a ball with all twelve words comes back" {
  game = solved_on(faces)
  expect game_from(progress_of(game), game.puzzle) == game
}

test "a hint that isn't the hidden ball's comes back" {
  var hints = no_letters
  hints[10] = 'L'
  game = Game(clueless_game(1).puzzle, hints)
  expect game.puzzle.hidden.letters[10] == 'D'
  expect game_from(progress_of(game), game.puzzle) == game
}

test "progress that's cut short, added to or changed in one place isn't read" {
  game = sample()
  text = progress_of(game)
  expect game_from(text + "0", game.puzzle) is none
  for at in 0..text.size {
    expect game_from(text[..at], game.puzzle) is none
    for symbol in ["0", "1", "7", "A", "E", "S", "a", "-", "é"] {
      changed = text[..at] + symbol + text[at + 1..]
      expect changed == text or game_from(changed, game.puzzle) is none
    }
  }
}

test "one ball's progress isn't read on another, even where its word would fit" {
  game = after_enter(tricky_game(1), 3, "camel")
  other = tricky_game(7)
  expect other.with_words(game.written).written == game.written
  expect game_from(progress_of(game), other.puzzle) is none
}

// Changes the sample's progress and mends its checksum, as someone who knew the format could.
fn is_read_after_forging(at: Int, symbols: Str) -> Bool {
  game = sample()
  text = progress_of(game)
  forged = text[..at] + symbols + text[at + symbols.size..checksum_start]
  game_from(forged + Int(crc.crc32(0, "tricky 2 {forged}")).hex(8), game.puzzle) is not none
}

test is_read_after_forging {
  0, "000000" => true   // CANAL is erased.
  0, "CANAQ"  => false  // It isn't listed.
  5, "0"      => false  // It lies so as to clash with COAST.
  5, "A"      => false  // That's no way.
  12, "LE"    => false  // That's part of a word.
  101, "Q"    => false  // No guide has that hint.
}
