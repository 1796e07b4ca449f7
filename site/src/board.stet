// A board is all that the two views show, apart from where things are. They're given the same one,
// and look up each bead's letter by its edge, so they can't disagree.
import ./ball { Letters, is_impossible, is_part_of, ring_at }
import ./draft { Draft }
import ./game { Game }
import ./ring { Ring, Status, Way, reads_as }
import ./shape { Edge, Face, edge_count, edges_of, faces }
import ./words { Letter, listed_words }

// Where an edge's letter came from.
pub type Origin = blank | starting | revealed | written | drafted

pub data Board { letters: Letters, origins: List<Origin>, statuses: List<Status> }

pub fn Board.new(game: Game) -> Board {
  claim result.letters == game.letters
  claim result.statuses.size == faces.size
  claim every face: Face { result.statuses[face] == game.status(face) }

  // The ball closes exactly when all twelve faces read as listed words.
  claim result.is_closed() == ball.is_closed(game.letters)

  Board {
    letters: game.letters,
    origins: List.filled_by(edge_count, edge => origin_of(game, edge)),
    statuses: faces.map(face => game.status(face)),
  }
}

// What both views show, given the game's own board. `layout` is what Enter would write.
pub fn Board.with_preview(self, game: Game, face: Face, draft: Draft, layout: Game?) -> Board {
  // Nothing can be written on a closed ball, so it's shown just as it is, whatever was typed.
  claim if @is_closed() { result == self }

  // Any other shows the letters that Enter would write, or its own if nothing is typed.
  claim if not @is_closed() and layout is some(next) { result.letters == next.letters }
  claim if layout is none and draft.letters.is_empty() { result == self }

  // What's proved of the two kinds of preview below is therefore true of what's shown.
  claim if not @is_closed() and layout is some(next) {
    result == Board.with_layout(game, face, next)
  }

  claim if not @is_closed() and layout is none and not draft.letters.is_empty() {
    result == Board.with_draft(game, face, draft)
  }

  if @is_closed() { return self }
  if layout is some(next) { return Board.with_layout(game, face, next) }
  if draft.letters.is_empty() { self } else { Board.with_draft(game, face, draft) }
}

// Shows the draft in place of the face's word, if it fits. The faces are judged without it, since
// the first letters of even the right word may lie in the wrong place until the rest are typed.
pub fn Board.with_draft(game: Game, face: Face, draft: Draft) -> Board {
  spec rest = game.without_word(face)

  // The typed letters are where they'd be written, and no other letter is added.
  claim if draft.way_on(game, face) is some(way) {
    shows_typed(result, rest, face, draft.letters, way)
  } else {
    result == Board(rest)
  }

  // Typing never hides or changes a starting letter, a hint or another face's word.
  claim is_part_of(rest.letters, result.letters)

  // Each flag is true of the letters that are shown, including the typed ones.
  claim result.statuses == Board(rest).statuses
  claim every other: Face {
    is_true_of(ring_at(result.letters, other), result.statuses[other])
  }

  var board = Board(game.without_word(face))
  way = draft.way_on(game, face) else return board
  for position, letter in draft.letters {
    invariant board.statuses == Board(rest).statuses
    invariant shows_typed(board, rest, face, draft.letters[..position], way)

    edge = edges_of(face)[way.side_of(position)]
    board.letters[edge] = letter
    board.origins[edge] = :drafted
  }

  prove every other: Face {
    is_true_of(ring_at(board.letters, other), rest.status(other))
  } by {
    more_letters_keep_a_status_true(rest, board.letters, other)
  }

  board
}

// Shows the game that Enter would give. A face keeps its flag if the turned words leave it true,
// and no face gets a new one until the word is written.
pub fn Board.with_layout(game: Game, face: Face, layout: Game) -> Board {
  // What's shown is what Enter would write.
  claim result.letters == layout.letters

  // Each flag is true of the letters that are shown, and was there before.
  claim every other: Face {
    is_true_of(ring_at(result.letters, other), result.statuses[other])
  }

  claim every other: Face {
    result.statuses[other] is :open
      or is_same_flag(result.statuses[other], game.without_word(face).status(other))
  }

  (rest, turned) = (game.without_word(face), layout.without_word(face))
  prove every other: Face {
    is_true_of(ring_at(layout.letters, other), turned.status(other))
  } by {
    more_letters_keep_a_status_true(turned, layout.letters, other)
  }

  Board {
    letters: layout.letters,
    origins: List.filled_by(edge_count, edge => if edges_of(face).has(edge) {
      :drafted
    } else {
      origin_of(layout, edge)
    }),
    statuses: faces.map(other => lasting_flag(rest, turned, other)),
  }
}

fn lasting_flag(before: Game, after: Game, face: Face) -> Status {
  claim result is :open
    or (result == after.status(face) and is_same_flag(result, before.status(face)))

  status = after.status(face)
  if status is not :open and is_same_flag(status, before.status(face)) { status } else { :open }
}

table is_same_flag(a: Status, b: Status) -> Bool {
  :impossible  | :impossible  => true
  :finished(_) | :finished(_) => true
  _            | _            => false
}

spec fn shows_typed(board: Board, rest: Game, face: Face, typed: [Letter], way: Way) -> Bool {
  all_are_shown = every position, letter in typed {
    edge = edges_of(face)[way.side_of(position)]
    board.letters[edge] == letter and board.origins[edge] == :drafted
  }

  nothing_else_changes = every edge: Edge {
    (board.letters[edge] == rest.letters[edge] and board.origins[edge] == origin_of(rest, edge))
      or any position in 0..typed.size { edge == edges_of(face)[way.side_of(position)] }
  }

  board.origins.size == edge_count and all_are_shown and nothing_else_changes
}

spec fn is_true_of(around: Ring, status: Status) -> Bool {
  match status {
    :impossible => is_impossible(around)
    :finished(reading) => listed_words.has(reading.word) and reads_as(around, reading.word)
    :open => true
  }
}

proof fn more_letters_keep_a_status_true(game: Game, letters: Letters, face: Face) {
  require is_part_of(game.letters, letters)
  claim is_true_of(ring_at(letters, face), game.status(face))

  if game.status(face) is :impossible {
    ball.more_letters_keep_a_ring_impossible(game.ring(face), ring_at(letters, face))
  }
}

fn origin_of(game: Game, edge: Edge) -> Origin {
  if game.puzzle.starting_edges.has(edge) { return :starting }
  if game.hints[edge] is not none { return :revealed }
  if game.letters[edge] is none { :blank } else { :written }
}

pub fn Board.is_closed(self) -> Bool { @statuses.all(status => status is :finished(_)) }

pub fn Board.finished_faces(self) -> List<Face> {
  claim every face: Face { result.has(face) == (@statuses[face] is :finished(_)) }

  faces.filter(face => @statuses[face] is :finished(_))
}

pub fn Board.next_unfinished(self, after: Face) -> Face? {
  in_order = faces[after + 1..] + faces[..after + 1]
  in_order.first_where(face => @statuses[face] is not :finished(_))
}
