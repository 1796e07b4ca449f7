// Copies links for the player to pass on, and follows the link that the page was opened by.
import browser
import widgets/dialog
import widgets/toasts
import ./address
import ./game { Game }
import ./play
import ./progress { game_from, progress_of }
import ./puzzle { PuzzleId }

// The clipboard is behind a port, so that a test can have it refuse.
pub port Copier {
  write(text: Str) within forever -> copied | refused
}

pub data BrowserCopier {}

pub BrowserCopier is Copier {
  fn write(self, text: Str) -> Copier.write {
    if await Clipboard.write(text) { :copied } else { :refused }
  }
}

// What's copied is the preface and then the whole link.
pub fn copy_link(to: Href, confirmation: Str, preface: Str = "") {
  link = "{window.location.origin}{window.location.pathname}{to}"
  if await Copier.write(preface + link) is :copied {
    toasts.show(confirmation, kind: :success)
  } else {
    toasts.show("This browser wouldn't copy the link, which is {link}", kind: :error, duration: 0s)
  }
}

pub fn share_progress() {
  link = address.link_with_progress(play.game.puzzle.id, progress_of(play.game))
  await copy_link(link, "A link to your progress has been copied.")
}

// The game has already started on the link's ball, if it names one. What has been dealt with here
// then leaves the address, so that a reload doesn't complain of a link again, or offer its progress
// over later moves.
task follow_link {
  if address.has_garbled_ball() {
    toasts.show(
      "The link's ball couldn't be read, so this is {play.game.puzzle.id.title()}.",
      kind: :warning,
    )
  } else {
    await take_progress(address.linked_progress() else return)
  }

  address.point_at(play.game.puzzle.id)
}

fn take_progress(text: Str) {
  if game_from(text, play.game.puzzle) is some(shared) {
    await catch_up_on(shared.puzzle.id)
    if await may_replace_with(shared) { play.start_from(shared) }
  } else {
    toasts.show("The progress in this link couldn't be read.", kind: :warning)
  }
}

// Waits until the game is the latest that any tab has saved for this ball. It comes back to the
// ball if a click has left it meanwhile.
fn catch_up_on(id: PuzzleId) {
  while play.is_behind or play.game.puzzle.id != id {
    play.open(id)
    await until not play.is_behind
  }
}

// Opening a link never costs the player their own work, unless they agree to that.
fn may_replace_with(shared: Game) -> Bool {
  if not play.game.is_begun() or play.game == shared { return true }
  await dialog.confirm(
    "Replace your progress on this ball?",
    detail: "The link has different words or hints. If you use them, yours will be erased.",
    accept: "Use the link's",
    decline: "Keep mine",
    is_destructive: true,
  )
}
