import ./board { Board }
import ./draft { Draft }
import ./helpers {
  Move, after_move, after_writing, first_game, shown, solved_on, text_on, tricky_game,
}
import ./puzzle { Puzzle, PuzzleId }
import ./ring { Reading }
import ./shelf { Shelf }
import ./words { listed_words, spell }

test "a hint corrects a wrong letter first, and drops the word that had it" {
  game = after_writing(first_game(), 0, "slice")
  hinted = with_hint(game, 2) else panic("there's a hint")
  expect (shown(game, 2), shown(hinted, 2)) == ("L..OR", "P..OR")
  expect shown(hinted, 0) == ".PIC." and hinted.written[0] is none
}

test "a face that's right has no hint to give" { expect with_hint(solved_on([0]), 0) is none }

test "only the revealed letter is shown as a hint, however many words turn" {
  game = after_writing(after_writing(tricky_game(1), 1, "camel"), 6, "hotel")
  board = Board(with_hint(game, 1) else panic("there's a hint"))
  expect board.origins.count(origin => origin == :revealed) == 1
  expect board.origins[9] == :revealed and board.letters[9] == 'C'
}

// What follows is a plain model of a hint, which works on text.

// Each face's word and how it lies, or "" if it has none.
fn words_of(game: Game) -> List<Text> {
  faces.map(face => game.written[face].map(own => "{spell(own.word)} {shown(game, face)}") else "")
}

fn good_faces(game: Game, guide: Letters) -> List<Face> {
  faces.filter(face => {
    twice = text_on(guide, face).repeat(2)
    game.written[face] is some(own)
      and (twice.contains(spell(own.word)) or twice.contains(spell(own.word.reversed())))
  })
}

fn with_most(balls: [Letters], score: fn(Letters) -> Int) -> List<Letters> {
  most = balls.map(whole => score(whole)).max()
  balls.filter(whole => score(whole) == most)
}

// There's more than one if the rules leave a tie.
fn plain_guides(game: Game) -> List<Letters> {
  var balls = copy game.puzzle.guides.value
  for edge, letter in game.hints {
    balls.retain(whole => letter is none or whole[edge] == letter)
  }

  balls = with_most(balls, whole => good_faces(game, whole).size)
  balls = with_most(
    balls,
    whole => good_faces(game, whole).count(face => text_on(whole, face) == shown(game, face)),
  )
  with_most(balls, whole => if whole == game.puzzle.hidden.letters { 1 } else { 0 })
}

// Returns the hints and the words that the game should be left with.
fn plain_hint(game: Game, selected: Face, guide: Letters) -> (Letters, List<Text>)? {
  blank = edges_of(selected).filter(edge => game.letters[edge] is none)
  wrong =
    edges_of(selected).filter(edge => not blank.has(edge) and game.letters[edge] != guide[edge])
  revealed = copy try (wrong + blank).first()
  var hints = copy game.hints, lying = words_of(game), forced: List<Edge> = [revealed]
  hints[revealed] = guide[revealed]
  for _ in faces {
    for face in faces {
      own = game.written[face] else continue
      if edges_of(face).any(edge => forced.has(edge) and game.letters[edge] != guide[edge]) {
        is_kept = good_faces(game, guide).has(face)
        lying[face] = if is_kept { "{spell(own.word)} {text_on(guide, face)}" } else { "" }
        if is_kept { forced.extend(edges_of(face)) }
      }
    }
  }

  (hints, lying)
}

// A guess is seldom good, so this writes some guide's word, in any way that it fits.
fn after_good_word(game: Game, face: Face, pick: u16, turns: u8) -> Game {
  guide = game.puzzle.guides.value[pick % game.puzzle.guides.value.size]
  :finished(good) = ring.status(ring_at(guide, face), listed_words) else panic("a guide is closed")
  way = Draft { letters: good.word, turns }.way_on(game, face) else return game
  game.with_word(face, Reading { ..good, way }) else panic("it fits")
}

test "every hint is the plain model's, and comes back from the shelf" (
  id: PuzzleId,
  steps: List<(Face, u16, u8, Move)>,
) {
  set_time_limit(120s)
  var game = Game(Puzzle(id)), shelf = Shelf {}
  for (written_face, pick, turns, move) in steps {
    next = after_move(after_good_word(game, written_face, pick, turns), move)
    expect shelf.save_move(game, next) and shelf.resume(next.puzzle) == next
    game = next
    guides = plain_guides(game)
    for face in faces {
      outcome = with_hint(game, face).map(hinted => (hinted.hints, words_of(hinted)))
      expect guides.any(guide => plain_hint(game, face, guide) == outcome)
      expect has_hint(game, face) == (outcome is not none)
    }
  }
}
