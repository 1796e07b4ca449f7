// A board is all that the two views show, apart from where things are. They're given the same one,
// and look up each bead's letter by its edge, so they can't disagree.
import ./ball { Letters }
import ./draft { Draft }
import ./game { Game }
import ./ring { Status, reads_as }
import ./shape { Edge, Face, edge_count, edges_of, face_count, faces, neighbors }
import ./words { listed_words }

// Where an edge's letter came from.
pub type Origin = blank | starting | revealed | written | drafted

pub data Board { letters: Letters, origins: List<Origin>, statuses: List<Status> }

pub fn Board.new(game: Game) -> Board {
  claim result.letters == game.letters
  claim result.statuses.size == faces.size
  claim every face: Face { result.statuses[face] == game.status(face) }

  // The ball closes exactly when all twelve faces read as listed words.
  claim result.is_closed() == every face: Face {
    any word in listed_words { reads_as(game.ring(face), word) }
  }

  Board {
    letters: game.letters,
    origins: List.filled_by(edge_count, edge => origin_of(game, edge)),
    statuses: faces.map(face => game.status(face)),
  }
}

// Shows the draft in place of the face's word, if it fits.
pub fn Board.with_draft(game: Game, face: Face, draft: Draft) -> Board {
  var board = Board(game.without_word(face))
  way = draft.way_on(game, face) else return board
  for position, letter in draft.letters {
    edge = edges_of(face)[way.side_of(position)]
    board.letters[edge] = letter
    board.origins[edge] = :drafted
  }

  board
}

fn origin_of(game: Game, edge: Edge) -> Origin {
  if game.puzzle.starting_edges.has(edge) { return :starting }
  if game.revealed_edges.has(edge) { return :revealed }
  if game.letters[edge] is none { :blank } else { :written }
}

pub fn Board.is_closed(self) -> Bool { @statuses.all(status => status is :finished(_)) }

pub fn Board.finished_faces(self) -> List<Face> {
  faces.filter(face => @statuses[face] is :finished(_))
}

pub fn Board.impossible_neighbors(self, face: Face) -> List<Face> {
  neighbors(face).filter(other => @statuses[other] is :impossible)
}

pub fn Board.next_unfinished(self, after: Face) -> Face? {
  in_order = faces[after + 1..] + faces[..after + 1]
  in_order.first_where(face => @statuses[face] is not :finished(_))
}
