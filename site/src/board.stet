// A board is all that the two views show, apart from where things are. They're given the same one,
// and look up each bead's letter by its edge, so they can't disagree.
import ./ball { Letters }
import ./game { Game }
import ./ring { Status }
import ./shape { Edge, Face, edge_count, faces }

// Where an edge's letter came from.
pub type Origin = blank | starting | revealed | written

pub data Board { letters: Letters, origins: List<Origin>, statuses: List<Status> }

pub fn Board.new(game: Game) -> Board {
  claim result.letters == game.letters
  claim result.statuses.size == faces.size
  claim every face: Face { result.statuses[face] == game.status(face) }

  Board {
    letters: game.letters,
    origins: List.filled_by(edge_count, edge => origin_of(game, edge)),
    statuses: faces.map(face => game.status(face)),
  }
}

fn origin_of(game: Game, edge: Edge) -> Origin {
  if game.puzzle.starting_edges.has(edge) { return :starting }
  if game.revealed_edges.has(edge) { return :revealed }
  if game.letters[edge] is none { :blank } else { :written }
}

pub fn Board.finished_faces(self) -> List<Face> {
  faces.filter(face => @statuses[face] is :finished(_))
}
