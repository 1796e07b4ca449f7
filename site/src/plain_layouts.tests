// A slow model of layouts, which works on text and shares nothing with the searches that it checks.
// A dot is a blank.
import ./ball { Letters }
import ./game { Game }
import ./helpers { Move, after_move, played }
import ./puzzle { PuzzleId }
import ./ring { first_way }
import ./shape { Face, edges_of, faces }
import ./words { listed_words, spell }

pub fn as_text(letters: Letters) -> Text {
  letters.map(edge => edge.map(letter => spell([letter])) else ".").join("")
}

pub fn around(layout: Str, face: Face) -> Text {
  edges_of(face).map(edge => layout.bytes[edge]).utf8_lossy()
}

// The text as it looks by side, from each side going forward, and then from each going backward.
pub fn turns_of(text: Str) -> List<Text> {
  padded = text.pad_end(5, fill: '.').bytes
  starts = [0, 1, 2, 3, 4]
  forward = starts.map(start => starts.map(side => padded[(5 + side - start) % 5]).utf8_lossy())
  backward = starts.map(start => starts.map(side => padded[(5 + start - side) % 5]).utf8_lossy())
  Set.of(forward + backward).keys()
}

fn with_text(layout: Str, face: Face, by_side: Str) -> Text? {
  var letters: List<u8> = layout.bytes
  for side, edge in edges_of(face) {
    if by_side[side] == '.' { continue }
    if letters[edge] != '.' and letters[edge] != by_side[side] { return none }
    letters[edge] = by_side[side]
  }

  letters.utf8_lossy()
}

// Every layout that there would be without the erased faces' words, as its thirty letters.
pub fn plain_layouts(game: Game, face: Face, typed: Str, erased: [Face] = []) -> List<Text> {
  given = as_text(Game(game.puzzle, game.hints).letters)
  var layouts = turns_of(typed).filter_map(turn => with_text(given, face, turn))
  for other in faces.filter(other => other != face and not erased.has(other)) {
    turns = turns_of(spell((game.written[other] else continue).word))
    layouts = layouts.flat_map(layout => turns.filter_map(turn => with_text(layout, other, turn)))
  }

  layouts
}

pub data Position { id: PuzzleId, moves: List<Move>, guesses: [u16?; 12] }

// A list of moves seldom fills the ball, so most faces get a guess as well.
pub fn Position.game(self) -> Game {
  var game = played(@id, @moves)
  for face in faces {
    if game.written[face] is none and @guesses[face] is some(pick) {
      game = after_move(game, :guess(face, pick))
    }
  }

  game
}

// The face's answer, and some other words that its given letters allow.
pub fn words_to_try(game: Game, face: Face, pick: u16) -> List<Text> {
  given = Game(game.puzzle, game.hints).ring(face)
  allowed = listed_words.filter(listed => first_way(given, listed) is not none)
  [spell(game.puzzle.hidden.answers[face])]
    + [0, 7].map(offset => spell(allowed[(Int(pick) + offset) % allowed.size]))
}
