// The game that's being played, and what the player can do to it.
import ./board { Board }
import ./game { Game }
import ./puzzle { Puzzle, PuzzleId }
import ./shape { Face }

pub var game = Game(Puzzle(PuzzleId {}))
pub var selected: Face = 0

pub live board = Board(@game)

pub fn select(face: Face) { @selected = face }
