// Keeps the shelf in the browser's storage, which every tab shares. Nothing else can save.
//
// A tab only hears of other tabs' saves while it's free, and making a puzzle can keep it busy for
// seconds. A save straight after that would put an old shelf over their work. So once a ball has
// been opened, changes wait here until the tab has caught up.
import storage
import ./game { Game }
import ./puzzle { Puzzle, PuzzleId }
import ./shelf { Change, Shelf }

// Chromium passes on one missed save in a tab's first free turn, and the rest in its second. The
// other turns are to spare.
const turns_to_catch_up = 4

// `on.refresh` says that `resume` may now give a different game, though often it won't.
// `on.refuse` says that another tab had changed a ball first, so that a move on it wasn't saved.
pub helper shared_shelf(on.refresh, on.refuse) {
  live slot = storage.slot("shelf", Shelf {}, on.outside_change: on.refresh())

  // The page starts by opening a ball.
  pub var is_behind = true
  var waiting = List<Change>()

  pub live last_played = @slot.value.last_played

  pub fn resume(take puzzle: Puzzle) -> Game {
    for _, change in reverse @waiting {
      if change is :moved(_, next) and next.puzzle.id == puzzle.id { return next }
    }

    @slot.value.resume(puzzle)
  }

  pub fn open(id: PuzzleId) -> Game {
    @is_behind = true
    @waiting.push(:opened(id))
    resume(Puzzle(id))
  }

  // Returns false if the move is refused. One that has to wait may still be refused later.
  pub fn save_move(seen: Game, next: Game) -> Bool {
    @waiting.push(:moved(seen, next))
    @is_behind or save_waiting()
  }

  fn save_waiting() -> Bool {
    changes = replace(edit @waiting, [])
    is_saved = @slot.change(it => it.apply(changes))
    if not is_saved { on.refuse() }
    is_saved
  }

  // A click that was queued behind the opening may keep the tab busy again.
  task catch_up {
    run while @is_behind
    restart on @waiting.size

    for _ in 0..turns_to_catch_up { await sleep(0s) }
    @is_behind = false
    if @waiting.is_empty() { @slot.read_again() } else { _ = save_waiting() }

    // If the slot found a save that it had missed, it told of that before it made the waiting
    // changes. The page then fell back to a game without them, and this brings them back.
    on.refresh()
  }
}
