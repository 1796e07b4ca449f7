// The game that's being played, and what the player can do to it.
import ./board { Board }
import ./draft { Draft, turned_word }
import ./game { Game }
import ./puzzle { Puzzle, PuzzleId }
import ./ring { Reading }
import ./shape { Face }

pub var game = Game(Puzzle(PuzzleId {}))
pub var selected: Face = 0
pub var draft = Draft {}

pub live board = Board(@game)
pub live is_drafting = not @draft.letters.is_empty()

pub live pictured_board = if @is_drafting {
  Board.with_draft(@game, @selected, @draft)
} else {
  @board
}

pub live can_write = @draft.verdict(@game, @selected) is :ready(_)
pub live can_erase = @is_drafting or @game.written[@selected] is not none

pub live can_turn = if @is_drafting {
  @draft.ways_on(@game, @selected).size > 1
} else {
  turned_word(@game, @selected) is not none
}

pub fn select(face: Face) {
  if face != @selected { @draft = Draft {} }
  @selected = face
}

pub fn set_draft(text: Str) {
  typed = Draft(text)
  if typed.letters != @draft.letters { @draft = typed }
}

// Moves on to the next face, unless the word has left a neighbor with no word to take.
pub fn write_draft() {
  :ready(reading) = @draft.verdict(@game, @selected) else return
  write(reading)
  if not @board.impossible_neighbors(@selected).is_empty() { return }
  if @board.next_unfinished(@selected) is some(next) { select(next) }
}

pub fn turn() {
  if @is_drafting {
    @draft.turns += 1
  } else if turned_word(@game, @selected) is some(reading) {
    write(reading)
  }
}

pub fn erase() {
  if @is_drafting { @draft = Draft {} } else { change_to(@game.without_word(@selected)) }
}

fn write(reading: Reading) {
  change_to(@game.with_word(@selected, reading) else panic("the word was found to fit"))
}

fn change_to(take next: Game) {
  @game = next
  @draft = Draft {}
}
