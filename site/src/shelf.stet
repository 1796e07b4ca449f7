// What the browser keeps: the player's work on every ball, and which one was played last.
import json { Json }
import ./game { Game, Written, nothing_written, replaying_gives_the_same_game }
import ./puzzle { Puzzle, PuzzleId }
import ./shape { Edge }

pub data SavedGame { id: PuzzleId, revealed_edges: List<Edge>, written: Written }
SavedGame is Json

pub data Shelf { last_played: PuzzleId = PuzzleId {}, games: List<SavedGame> = [] }
Shelf is Json

// Returns the puzzle's game, and remembers it as the last one played.
pub fn Shelf.open(edit self, take puzzle: Puzzle) -> Game {
  claim result == @resume(puzzle) and @last_played == puzzle.id and @games == old @games

  @last_played = puzzle.id
  @resume(puzzle)
}

// Saves a move from the game that the player saw. Returns false if the shelf no longer has that
// one.
pub fn Shelf.save_move(edit self, seen: Game, next: Game) -> Bool {
  // Nobody's move replaces work that they haven't seen, on this ball or on another.
  claim result == (old @resume(next.puzzle) == seen)
  claim if result { @resume(next.puzzle) == next } else { identical(self, old self) }
  claim every other: PuzzleId { other == next.puzzle.id or @find(other) == old @find(other) }

  if @resume(next.puzzle) != seen { return false }
  @put(next)
  true
}

fn Shelf.put(edit self, game: Game) {
  // The ball that's being played comes back just as it was left.
  claim @last_played == game.puzzle.id and @resume(game.puzzle) == game

  // Playing one ball never loses the work on another.
  claim every saved in old @games { saved.id == game.puzzle.id or @games.has(saved) }
  claim every other: PuzzleId { other == game.puzzle.id or @find(other) == old @find(other) }

  id = game.puzzle.id
  @last_played = id
  @games.retain(saved => saved.id != id)
  if game.is_begun() {
    @games.push(SavedGame { id, revealed_edges: game.revealed_edges, written: game.written })
  }

  proof replaying_gives_the_same_game(game)
}

fn Shelf.find(self, id: PuzzleId) -> SavedGame? { @games.first_where(saved => saved.id == id) }

// The words are played again, so saved text that has been tampered with can't break a rule.
pub fn Shelf.resume(self, take puzzle: Puzzle) -> Game {
  claim result.puzzle == puzzle

  // One ball's work never turns up on another.
  claim if every saved in @games { saved.id != puzzle.id } {
    result.written == nothing_written and result.revealed_edges.is_empty()
  }

  claim if @find(puzzle.id) is some(saved) {
    result == Game(puzzle, saved.revealed_edges, saved.written)
  }

  saved = @find(puzzle.id) else return Game(puzzle)
  Game(puzzle, saved.revealed_edges, saved.written)
}
