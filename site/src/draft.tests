import ./helpers { Move, after_move, after_writing, first_game, played, shown, solved_on }
import ./words { spell }
import ./puzzle { PuzzleId }

expect spell(Draft("a b-c1defg").letters) == "ABCDE"
expect distinct_ways([none; 5], Draft("shore").letters).size == 10
expect distinct_ways([none; 5], Draft("level").letters).size == 5

// Face 8 starts as ..DE., and DELVE's D has an E on each side of it.
test "turning goes through the ways that a word fits, and comes back" {
  game = first_game()
  by_turns = [0, 1, 2].map(turns => Draft { ..Draft("delve"), turns }.way_on(game, 7))
  forward = Way { start: 2 }
  backward = Way { start: 2, is_reversed: true }
  expect by_turns == [some(forward), some(backward), some(forward)]

  written = after_writing(game, 7, "delve")
  once = turned_word(written, 7) else panic("it turns")
  expect once.way == backward
  expect turned_word(written.with_word(7, once) else panic("it fits"), 7)?.way == forward
}

test "a word that fits in one way can't be turned, and nor can a blank face" {
  expect turned_word(solved_on([0]), each(0, 1)) is none
}

// Every turn of the text and of its mirror image that matches the pattern, in which a dot is a
// blank. This shares nothing with the code that it checks.
fn plain_fits(pattern: Str, text: Str) -> List<Text> {
  var found = Set<Text>()
  for spelling in ["{text}", text.bytes.reversed().utf8_lossy()] {
    for cut in 0..5 {
      turned = spelling[cut..] + spelling[..cut]
      if [0, 1, 2, 3, 4].all(at => pattern[at] == '.' or pattern[at] == turned[at]) {
        found.add(turned)
      }
    }
  }

  found.keys().sorted()
}

expect plain_fits("..DE.", "DELVE") == ["LEDEV", "VEDEL"]

test "Turn takes a written word through every way that it fits, and then back" (
  id: PuzzleId,
  moves: List<Move>,
  face: Face,
  pick: u16,
) {
  var game = after_move(played(id, moves), :guess(face, pick))
  own = copy game.written[face] else return
  expected = plain_fits(shown(game.without_word(face), face), spell(own.word))
  var seen = List<Text>()
  for _ in expected {
    seen.push(shown(game, face))
    turned = turned_word(game, face) else break
    game = game.with_word(face, turned) else panic("it fits")
  }

  expect seen.sorted() == expected and shown(game, face) == seen[0]
}
