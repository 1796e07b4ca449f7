// The ball is a dodecahedron. This file says which edges each face has, and knows nothing of
// letters or of where things are drawn.

pub const face_count = 12
pub const edge_count = 30
pub const side_count = 5

pub type Face = Int where 0 <= it < face_count
pub type Edge = Int where 0 <= it < edge_count

// A side is a position around one face. Two sides of different faces meet to make an edge.
pub type Side = Int where 0 <= it < side_count

// Each face's edges go counterclockwise, as seen from inside the ball.
const edges_by_face: [[Edge; 5]; 12] = [
  // The base.
  [0, 1, 2, 3, 4],
  // The five faces around the base.
  [0, 9, 10, 11, 5],
  [1, 5, 12, 13, 6],
  [2, 6, 14, 15, 7],
  [3, 7, 16, 17, 8],
  [4, 8, 18, 19, 9],
  // The five faces around the lid.
  [10, 19, 24, 25, 20],
  [12, 11, 20, 26, 21],
  [14, 13, 21, 27, 22],
  [16, 15, 22, 28, 23],
  [18, 17, 23, 29, 24],
  // The lid.
  [29, 28, 27, 26, 25],
]

pub const faces: [Face; 12] = [0, 1, 2, 3, 4, 5, 6, 7, 8, 9, 10, 11]
pub const sides: [Side; 5] = [0, 1, 2, 3, 4]

pub fn edges_of(face: Face) -> [Edge; 5] { edges_by_face[face] }

// Each of the thirty edges is shared by exactly two faces.
claim every edge: Edge { faces.count(face => edges_of(face).has(edge)) == 2 }

// No face has the same edge on two of its sides.
claim every face: Face {
  every a: Side {
    every b: Side { a == b or edges_of(face)[a] != edges_of(face)[b] }
  }
}

// Returns the other face that has this side's edge, and which of its sides that is.
pub fn across(face: Face, side: Side) -> (Face, Side) {
  claim result.0 != face and edges_of(result.0)[result.1] == edges_of(face)[side]
  claim every other: Face {
    if edges_of(other).has(edges_of(face)[side]) { other == face or other == result.0 }
  }

  edge = edges_of(face)[side]
  for other in faces {
    if other != face and edges_of(other).find(edge) is some(other_side) {
      return (other, other_side)
    }
  }

  panic("every edge has two faces")
}

pub fn neighbors(face: Face) -> List<Face> { sides.map(side => across(face, side).0) }

// How many edges have to be crossed to get from one face to another.
pub fn steps_between(from: Face, to: Face) -> Int {
  if from == to { return 0 }
  near = neighbors(from)
  if near.has(to) { 1 } else if neighbors(to).any(other => near.has(other)) { 2 } else { 3 }
}

// People count the faces from 1.
pub fn number_of(face: Face) -> Int { face + 1 }
