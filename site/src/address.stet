// The form of a link. Nothing else reads or rewrites the page's address.
import router
import ./puzzle { PuzzleId }

pub fn link_to(id: PuzzleId) -> Href { "?level={id.level.name}&ball={id.number}" }

pub fn link_with_progress(id: PuzzleId, progress: Str) -> Href { "{link_to(id)}&p={progress}" }

pub fn linked_ball() -> PuzzleId? {
  PuzzleId.parse(try router.query("level"), try router.query("ball"))
}

// The address has a level or a ball, and they don't together name a ball.
pub fn has_garbled_ball() -> Bool {
  (router.query("level") is not none or router.query("ball") is not none) and linked_ball() is none
}

pub fn linked_progress() -> Text? { router.query("p") }

// Makes the address this ball's plain link.
pub fn point_at(id: PuzzleId) { router.replace(link_to(id)) }
