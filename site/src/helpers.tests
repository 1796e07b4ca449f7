import ./ball { Letters, ring_at }
import ./game { Game }
import ./hint { with_hint }
import ./layout { layouts_for }
import ./puzzle { Puzzle, PuzzleId }
import ./ring { Reading, first_way }
import ./shape { Face, edges_of }
import ./words { listed_words, spell, word }

// Gentle ball 1. Its first three faces start as ..IC., .CA.. and ...OR, by side.
pub fn first_game() -> Game { Game(Puzzle(PuzzleId {})) }

pub fn tricky_game(number: Int) -> Game { Game(Puzzle(PuzzleId { level: :tricky, number })) }

pub fn clueless_game(number: Int) -> Game { Game(Puzzle(PuzzleId { level: :clueless, number })) }

// The face's letters by side, with a dot for a blank.
pub fn text_on(letters: Letters, face: Face) -> Text {
  edges_of(face).map(edge => letters[edge].map(letter => spell([letter])) else ".").join("")
}

pub fn shown(game: Game, face: Face) -> Text { text_on(game.letters, face) }

// Writes the word in the first way that fits.
pub fn after_writing(game: Game, face: Face, text: Str) -> Game {
  way = first_way(game.without_word(face).ring(face), word(text)) else panic("the word fits")
  game.with_word(face, Reading { word: word(text), way }) else panic("the word is listed")
}

// Writes the word as Enter does, turning others if that's best.
pub fn after_enter(game: Game, face: Face, text: Str) -> Game {
  layouts_for(game, face, word(text)).first() else panic("{text} has a layout")
}

pub fn hidden_reading(puzzle: Puzzle, face: Face) -> Reading {
  answer = puzzle.hidden.answers[face]
  way = first_way(ring_at(puzzle.hidden.letters, face), answer) else panic("the ball is complete")
  Reading { word: answer, way }
}

// The first game, with the hidden ball's words on these faces.
pub fn solved_on(solved: [Face]) -> Game {
  var game = first_game()
  for face in solved {
    game = game.with_word(face, hidden_reading(game.puzzle, face)) else panic("the answer fits")
  }

  game
}

pub type Move = guess(Face, u16) | answer(Face) | erase(Face) | hint(Face)

pub fn after_move(game: Game, move: Move) -> Game {
  match move {
    :guess(face, pick) => {
      around = game.without_word(face).ring(face)
      fitting = listed_words.filter(listed => first_way(around, listed) is not none)
      if fitting.is_empty() {
        game
      } else {
        after_writing(game, face, spell(fitting[pick % fitting.size]))
      }
    }
    :answer(face) => game.with_word(face, hidden_reading(game.puzzle, face)) else game
    :erase(face) => game.without_word(face)
    :hint(face) => with_hint(game, face) else game
  }
}

pub fn played(id: PuzzleId, moves: [Move]) -> Game {
  var game = Game(Puzzle(id))
  for move in moves { game = after_move(game, move) }
  game
}
