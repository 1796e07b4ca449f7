import ./helpers { after_enter, shown, tricky_game }
import ./plain_layouts { Position, around, as_text, plain_layouts, turns_of, words_to_try }
import ./puzzle { Puzzle, PuzzleId }
import ./words { Letter, listed_words, spell, word }

fn is_stuck(by_side: Str) -> Bool {
  [a, b, c, d, e] = by_side.bytes.map(byte => Letter.of(byte)) else panic("a face has five sides")
  ring.status([a, b, c, d, e], listed_words) is :impossible
}

// The impossible faces, the turned words and the typed word's way, which is how layouts are ranked.
fn plain_ranks(layouts: [Text], game: Game, face: Face, typed: Str) -> List<(Int, Int, Int)> {
  rings = Set.of(layouts.flat_map(layout => faces.map(other => around(layout, other)))).keys()
  stuck = Set.of(rings.filter(by_side => is_stuck(by_side)))
  others = faces.filter(other => other != face and game.written[other] is not none)
  layouts.map(layout => {
    impossible = faces.count(other => stuck.has(around(layout, other)))
    turned = others.count(other => around(layout, other) != shown(game, other))
    (impossible, turned, turns_of(typed).find(around(layout, face)) else panic("it's on its face"))
  })
}

// The other words' ways, nearest face first, which is what settles a tie.
fn ways_by_nearness(layout: Str, game: Game, face: Face) -> List<Int> {
  others = faces.filter(other => other != face).sorted_by(other => shape.steps_between(face, other))
  others.filter_map(
    other => turns_of(spell((try game.written[other]).word)).find(around(layout, other))
  )
}

fn expect_plain_ranking(game: Game, face: Face, typed: Str) {
  all = plain_layouts(game, face, typed)
  ranks = plain_ranks(all, game, face, typed)
  var best_of_each_way = List<(Int, Int, Int)>()
  for rank in ranks.sorted() {
    if not best_of_each_way.any(better => better.2 == rank.2) { best_of_each_way.push(rank) }
  }

  offered = layouts_for(game, face, word(typed))
  expect offered.map(next => all.find(as_text(next.letters)).map(at => ranks[at]))
    == best_of_each_way.map(rank => some(rank))
  for at, next in offered {
    var tied = List<Text>()
    for index, layout in all {
      if ranks[index] == best_of_each_way[at] { tied.push(layout) }
    }

    expect as_text(next.letters) == tied.min_by(layout => ways_by_nearness(layout, game, face))
  }
}

test "each way is offered once, with its best layout, in the plain model's order" (
  position: Position,
  face: Face,
  pick: u16,
) {
  set_time_limit(120s)
  game = position.game()
  for typed in words_to_try(game, face, pick) { expect_plain_ranking(game, face, typed) }
}

fn impossible_faces(game: Game) -> List<Face> {
  faces.filter(face => game.status(face) is :impossible)
}

test "the best of thousands of layouts is found" {
  set_time_limit(120s)
  var game = tricky_game(6)
  for face in [0, 2, 5, 6, 8] { game = after_enter(game, face, "GEESE") }
  expect plain_layouts(game, 10, "GEESE").size == 4384
  expect_plain_ranking(game, 10, "GEESE")
  expect impossible_faces(after_enter(game, 10, "GEESE")).size == 1
}

// LEVEL's letters lie the same from two of its ways.
test "a word whose letters stay keeps its direction" {
  backward = Reading { word: word("level"), way: ring.Way { start: 4, is_reversed: true } }
  game = tricky_game(1).with_word(3, backward) else panic("the face is blank")
  expect after_enter(game, 1, "camel").written[3] == backward
}

// Keeps writing the answer on the lowest-numbered unfinished face, and returns those that it wrote.
fn answers_that_close(id: PuzzleId) -> List<Text> {
  var game = Game(Puzzle(id)), written = List<Text>()
  while faces.first_where(face => game.status(face) is not :finished(_)) is some(face) {
    answer = spell(game.puzzle.hidden.answers[face])
    game = after_enter(game, face, answer)
    written.push(answer)
    expect impossible_faces(game) == [] and written.size <= face_count
  }

  written
}

test "the clues' answers close each of the first 200 balls, and no face is ever red" {
  set_time_limit(120s)
  (level, batch) = (each(puzzle.Level.gentle, puzzle.Level.tricky), each(0..10))
  for number in 1..=20 {
    _ = answers_that_close(PuzzleId { level, number: batch * 20 + number })
  }
}

test "Tricky 1 closes on its eleventh word" {
  written = answers_that_close(PuzzleId { level: :tricky })
  expect written.size == 11 and written.last() == "ROAST"
}
