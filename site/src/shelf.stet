// What the browser keeps: the player's work on every ball, and which one was played last.
import json { Json }
import ./game { Game, Written, nothing_written }
import ./puzzle { Puzzle, PuzzleId }
import ./shape { Edge }

pub data SavedGame { id: PuzzleId, revealed_edges: List<Edge>, written: Written }
SavedGame is Json

pub data Shelf { last_played: PuzzleId = PuzzleId {}, games: List<SavedGame> = [] }
Shelf is Json

pub fn Shelf.put(edit self, game: Game) {
  // Playing one ball never loses the work on another.
  claim every saved in old @games { saved.id == game.puzzle.id or @games.has(saved) }

  id = game.puzzle.id
  @last_played = id
  @games.retain(saved => saved.id != id)
  if game.is_begun() {
    @games.push(SavedGame { id, revealed_edges: game.revealed_edges, written: game.written })
  }
}

// The words are played again, so saved text that has been tampered with can't break a rule.
pub fn Shelf.resume(self, take puzzle: Puzzle) -> Game {
  saved = @games.first_where(saved => saved.id == puzzle.id) else return Game(puzzle)
  Game(puzzle, saved.revealed_edges, saved.written)
}
