// The game that's being played, and what the player can do to it.
import extra/undo
import widgets/toasts
import ./address
import ./advice { about_hint, about_making_room }
import ./blame { blocked_by }
import ./board { Board }
import ./draft { Draft, turned_word }
import ./game { Game, Written }
import ./hint { has_hint, with_hint }
import ./puzzle { Puzzle, PuzzleId }
import ./saving { shared_shelf }
import ./shape { Face, faces }
import ./verdict { verdict_on }

live shelf = shared_shelf(on.refresh: follow_shelf(), on.refuse: refuse_move())

pub var game = @shelf.resume(Puzzle(address.linked_ball() else @shelf.last_played))
pub var selected = first_unfinished(@game)
pub var draft = Draft {}

// The camera watches this, so that it turns back to a face that's picked for a second time.
pub var selection_count = 0

// The face that a move was made on, and the words before it. The hints aren't kept, since one that
// has been seen can't be taken back.
data Move { face: Face, before: Written }

var history = undo.History<Move>.new()

// While this is true, another tab may have saved a later game than this one.
pub live is_behind = @shelf.is_behind

pub live board = Board(@game)
pub live is_closed = @board.is_closed()
pub live is_drafting = not @draft.letters.is_empty() and not @is_closed

// The verdict takes a search, so it follows just the letters, and Turn doesn't repeat it.
live typed_letters = @draft.letters
pub live verdict = verdict_on(@typed_letters, @game, @selected)

// Both views show this, and Enter writes it.
live layout = @verdict.layout_after(@draft.turns)

pub live pictured_board = @board.with_preview(@game, @selected, @draft, @layout)

pub live can_write = @layout is not none
pub live can_erase = @is_drafting or @game.written[@selected] is not none

pub live can_undo = @history.can_undo()
pub live can_hint = has_hint(@game, @selected)

pub live can_turn = if @verdict is :ready(layouts) {
  layouts.size > 1
} else if @is_drafting {
  @draft.ways_on(@game, @selected).size > 1
} else {
  turned_word(@game, @selected) is not none
}

fn first_unfinished(resumed: Game) -> Face {
  faces.first_where(face => resumed.status(face) is not :finished(_)) else 0
}

pub fn open(id: PuzzleId) {
  if id == @game.puzzle.id { return }
  @game = @shelf.open(id)
  begin()
  address.point_at(id)
}

pub fn start_over() { start_from(Game(@game.puzzle)) }

// Puts another game of this ball in place of the player's, with nothing to undo.
pub fn start_from(take next: Game) {
  if change_to(next) { begin() }
}

fn begin() {
  @history.clear()
  @draft = Draft {}
  select(first_unfinished(@game))
}

// Takes up the shelf's game if it differs. Undo is cleared, or it would erase another tab's work.
fn follow_shelf() {
  latest = @shelf.resume(@game.puzzle)
  if latest == @game { return }
  @history.clear()
  @game = latest
}

pub fn select(face: Face) {
  if face != @selected { @draft = Draft {} }
  @selected = face
  @selection_count += 1
}

pub fn set_draft(text: Str) {
  typed = Draft(text)
  if typed.letters != @draft.letters { @draft = typed }
}

// Moves on to the next face, unless the word has left a neighbor with no word to take.
pub fn write_draft() {
  next = copy @layout else return
  message = about_making_room(@game, @selected, next)
  if not make_move(next) { return }
  if message is some(text) { toasts.show(text) }
  if not blocked_by(@game, @selected).is_empty() { return }
  if @board.next_unfinished(@selected) is some(face) { select(face) }
}

pub fn turn() {
  if @is_drafting {
    @draft.turns += 1
  } else if turned_word(@game, @selected) is some(reading) {
    make_move(@game.with_word(@selected, reading) else panic("the word was found to fit"))
  }
}

pub fn erase() {
  if @is_drafting { @draft = Draft {} } else { make_move(@game.without_word(@selected)) }
}

pub fn take_back() {
  var move = Move { face: @selected, before: @game.written }
  if not @history.undo(edit move) { return }
  if change_to(@game.with_words(move.before)) { select(move.face) }
}

// A hint may displace the words from before it, so Undo doesn't go back past one.
pub fn take_hint() {
  hinted = with_hint(@game, @selected) else return
  messages = about_hint(@game.written, hinted.written)
  if not change_to(hinted) { return }
  @history.clear()
  for message in messages {
    toasts.show(message.text, kind: if message.is_warning { :warning } else { :info })
  }
}

fn make_move(take next: Game) -> ignorable Bool {
  before = copy @game.written
  if not change_to(next) { return false }
  if @game.written != before { @history.record(Move { face: @selected, before }) }
  true
}

// Every move and hint is saved here. Returns false, and doesn't make it, if the shelf refuses it.
fn change_to(take next: Game) -> Bool {
  if not @shelf.save_move(@game, next) { return false }
  @game = next
  @draft = Draft {}
  true
}

// The shelf calls this if a move was made on a game that another tab had already changed, as when
// this one has been frozen. That's during `change_to`, or later for a move that had to wait.
fn refuse_move() {
  follow_shelf()
  toasts.show("Another tab had changed this ball. It's up to date now, so try again.")
}
