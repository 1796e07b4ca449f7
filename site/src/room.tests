import ./draft { Draft }
import ./plain_layouts { Position, plain_layouts, words_to_try }

fn sets_of(size: Int, from: [Face]) -> List<List<Face>> {
  if size == 0 { return [[]] }
  first = from.first() else return []
  sets_of(size - 1, from[1..]).map(rest => [first] + rest) + sets_of(size, from[1..])
}

fn expect_plain_answer(game: Game, face: Face, text: Str) {
  typed = Draft(text).letters
  expect has_room(game, face, typed) == not plain_layouts(game, face, text).is_empty()
  if has_room(game, face, typed) { return }

  written = faces.filter(other => other != face and game.written[other] is not none)
  enough = sets_of(1, written).filter(one => not plain_layouts(game, face, text, one).is_empty())
  match obstacle_to(game, face, typed) {
    :given_letters => expect plain_layouts(game, face, text, faces).is_empty()
    :any_of(blamed) => expect not enough.is_empty() and blamed == enough.map(one => one[0])
    :all_of(blamed) => {
      expect blamed.size > 1 and not plain_layouts(game, face, text, blamed).is_empty()
      for fewer in sets_of(blamed.size - 1, written) {
        expect plain_layouts(game, face, text, fewer).is_empty()
      }
    }
  }
}

test "there's room just when the plain model has a layout, and the right words are blamed if not" (
  position: Position,
  face: Face,
  pick: u16,
) {
  set_time_limit(120s)
  game = position.game()
  for text in words_to_try(game, face, pick) + ["ZQZQZ"] {
    for size in [2, 4, 5] { expect_plain_answer(game, face, text[..size]) }
  }
}
