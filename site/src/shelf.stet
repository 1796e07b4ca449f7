// What the browser keeps: the player's work on every ball, and which one was played last.
import json { Json }
import ./ball { Letters, is_part_of, no_letters }
import ./game { Game, Written, nothing_written, replaying_gives_the_same_game }
import ./puzzle { Puzzle, PuzzleId }
import ./shape { Edge }
import ./words { Letter }

pub data Hint { edge: Edge, letter: Letter }
Hint is Json

pub data SavedGame {
  id: PuzzleId,
  // The hints whose letters are the hidden ball's. Older versions of the page know only these.
  revealed_edges: List<Edge>,
  other_hints: List<Hint> = [],
  written: Written,
}

SavedGame is Json

fn SavedGame.new(game: Game) -> SavedGame {
  claim result.id == game.puzzle.id and result.written == game.written
  claim result.lists(game.hints, game.puzzle)

  var saved = SavedGame {
    id: game.puzzle.id,
    revealed_edges: [],
    other_hints: [],
    written: game.written,
  }

  for edge, hint in game.hints {
    invariant saved.lists_only(game.hints, game.puzzle)
    invariant every done in 0..edge { game.hints[done] is none or saved.has_hint_on(done) }

    letter = hint else continue
    if hint == game.puzzle.hidden.letters[edge] {
      saved.revealed_edges.push(edge)
    } else {
      saved.other_hints.push(Hint { edge, letter })
    }
  }

  saved
}

spec fn SavedGame.lists(self, hints: Letters, puzzle: Puzzle) -> Bool {
  @lists_only(hints, puzzle) and every edge: Edge { hints[edge] is none or @has_hint_on(edge) }
}

spec fn SavedGame.lists_only(self, hints: Letters, puzzle: Puzzle) -> Bool {
  (every edge in @revealed_edges { hints[edge] == puzzle.hidden.letters[edge] })
    and every hint in @other_hints { hints[hint.edge] == hint.letter }
}

spec fn SavedGame.has_hint_on(self, edge: Int) -> Bool {
  (any revealed in @revealed_edges { revealed == edge })
    or any hint in @other_hints { hint.edge == edge }
}

// A hint is left out if no guide has it together with the ones before it.
fn SavedGame.hints(self, puzzle: Puzzle) -> Letters {
  claim puzzle.has_guide_for(result)
  claim every listed: Letters {
    if @lists(listed, puzzle) and puzzle.has_guide_for(listed) { result == listed }
  }

  var hints = puzzle.hidden.letters_on(@revealed_edges)
  for at, hint in @other_hints {
    invariant every edge in @revealed_edges {
      hints[edge] == puzzle.hidden.letters[edge] or puzzle.hidden.letters[edge] is none
    }

    invariant every listed: Letters {
      if @lists(listed, puzzle) and puzzle.has_guide_for(listed) {
        is_part_of(hints, listed)
          and every done in @other_hints[..at] { hints[done.edge] is not none }
      }
    }

    var more = hints
    more[hint.edge] = hint.letter

    if hints[hint.edge] is none and not puzzle.guides_with(more).is_empty() { hints = more }
  }

  hints
}

pub data Shelf { last_played: PuzzleId = PuzzleId {}, games: List<SavedGame> = [] }
Shelf is Json

pub type Change = opened(PuzzleId) | moved(seen: Game, next: Game)

// Makes the changes in order. Returns false if any of the moves was refused.
pub fn Shelf.apply(edit self, changes: [Change]) -> Bool {
  // A saved game only changes by a move on its own ball, from a player who had seen it.
  claim every id: PuzzleId {
    @find(id) == old @find(id) or has_move_from(old self, id, changes)
  }

  // An opening only notes the ball, and such a move is saved.
  claim if changes is [:opened(id)] { result and @last_played == id and @games == old @games }
  claim if changes is [:moved(seen, next)] {
    result == (old @resume(next.puzzle) == seen) and if result { @resume(next.puzzle) == next }
  }

  var is_saved = true
  for at, change in changes {
    // The last two claims are about a list of just one change, so the proof has to know how things
    // stand on each side of it. Before it, the shelf is untouched.
    invariant if at == 0 { is_saved and identical(self, old self) }

    // After it, a move has been saved or refused. The prover follows an opening without help.
    invariant if at == 1 and changes[0] is :moved(seen, next) {
      is_saved == (old @resume(next.puzzle) == seen)
        and if is_saved { @resume(next.puzzle) == next }
    }

    match change {
      :opened(id) => @last_played = id
      :moved(seen, next) => if not @save_move(seen, next) { is_saved = false }
    }
  }

  is_saved
}

spec fn has_move_from(shelf: Shelf, id: PuzzleId, changes: [Change]) -> Bool {
  any change in changes {
    change is :moved(seen, next) and next.puzzle.id == id and shelf.resume(next.puzzle) == seen
  }
}

// Saves a move from the game that the player saw. Returns false if the shelf no longer has that
// one.
pub fn Shelf.save_move(edit self, seen: Game, next: Game) -> Bool {
  // Nobody's move replaces work that they haven't seen, on this ball or on another.
  claim result == (old @resume(next.puzzle) == seen)
  claim if result { @resume(next.puzzle) == next } else { identical(self, old self) }
  claim every other: PuzzleId { other == next.puzzle.id or @find(other) == old @find(other) }

  if @resume(next.puzzle) != seen { return false }
  @put(next)
  true
}

fn Shelf.put(edit self, game: Game) {
  // The ball that's being played comes back just as it was left.
  claim @last_played == game.puzzle.id and @resume(game.puzzle) == game

  // Playing one ball never loses the work on another.
  claim every saved in old @games { saved.id == game.puzzle.id or @games.has(saved) }
  claim every other: PuzzleId { other == game.puzzle.id or @find(other) == old @find(other) }

  id = game.puzzle.id
  @last_played = id
  @games.retain(saved => saved.id != id)
  if game.is_begun() { @games.push(SavedGame(game)) }

  proof replaying_gives_the_same_game(game)
}

fn Shelf.find(self, id: PuzzleId) -> SavedGame? { @games.first_where(saved => saved.id == id) }

// The words are played again, so saved text that has been tampered with can't break a rule.
pub fn Shelf.resume(self, take puzzle: Puzzle) -> Game {
  claim result.puzzle == puzzle

  // One ball's work never turns up on another.
  claim if every saved in @games { saved.id != puzzle.id } {
    result.written == nothing_written and result.hints == no_letters
  }

  claim if @find(puzzle.id) is some(saved) {
    result == Game(puzzle, saved.hints(puzzle), saved.written)
  }

  saved = @find(puzzle.id) else return Game(puzzle)
  Game(puzzle, saved.hints(puzzle), saved.written)
}
