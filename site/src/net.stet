// The net is the twelve pentagons as they're cut from one sheet, with eleven hinges between them.
// Lengths are in edges, the base stays on the table, and z is up.
import math { pi, tau }
import vectors { Vec3, vec3 }
import extra/space { Pose, Quat }
import ./shape { Face, Side, across, faces }

pub type Point = Vec3<F64>
pub type Placement = Pose<F64>

// How far each face has turned on its hinge, from 0 for flat to 1 for its place in the ball.
pub type Folds = [F64; 12]

pub const flat: Folds = [0.0; 12]
pub const base: Face = 0
pub const lid: Face = 11

const center_to_side = 0.5 / (pi / 5.0).tan()
const center_to_corner = 0.5 / (pi / 5.0).sin()
const full_fold = (2.0).atan()

// Every face but the base is hinged by its side 0, to a face that has a lower number.
pub fn parent_of(face: Face) -> Face? {
  claim if result is some(parent) { parent < face } else { face == base }

  if face == base { none } else { across(face, 0).0 }
}

// A hinge is folded when the faces on both sides of it are finished.
pub fn folds_for(finished: [Face]) -> Folds {
  claim every face: Face {
    result[face]
      == if face != base and finished.has(face) and finished.has(across(face, 0).0) {
        1.0
      } else {
        0.0
      }
  }

  var folds = flat
  for face in faces {
    if parent_of(face) is some(parent) and finished.has(face) and finished.has(parent) {
      folds[face] = 1.0
    }
  }

  folds
}

// The direction of a side from its face's center, in the face's own plane.
pub fn angle_of(side: Side) -> F64 { F64(side) * tau / 5.0 }

// Returns where each face is.
pub fn place_faces(folds: Folds) -> List<Placement> {
  var placements: List<Placement> = [Pose.identity()]
  for face in faces[1..] {
    (parent, side) = across(face, 0)
    placements.push(placements[parent].times(hinged_at(side, folds[face])))
  }

  placements
}

// Where a face is, as seen from the parent on whose side it hangs.
fn hinged_at(side: Side, fold: F64) -> Placement {
  toward_side = Quat.from_rotation_vector(vec3(0.0, 0.0, angle_of(side)))
  upward = Quat.from_rotation_vector(vec3(0.0, -fold * full_fold, 0.0))
  half_turn = Quat.from_rotation_vector(vec3(0.0, 0.0, pi))
  hinge = Pose { turn: toward_side.times(upward), at: in_plane(angle_of(side), center_to_side) }
  hinge.times(Pose { turn: half_turn, at: vec3(center_to_side, 0.0, 0.0) })
}

fn in_plane(angle: F64, distance: F64) -> Point { Vec3.of(space.direction(angle) * distance, 0.0) }

// The corner at which the side begins.
pub fn corner(placement: Placement, side: Side) -> Point {
  placement.transform_point(in_plane(angle_of(side) - pi / 5.0, center_to_corner))
}

// The middle of the side, moved toward the face's center by `inset`.
pub fn side_middle(placement: Placement, side: Side, inset: F64 = 0.0) -> Point {
  placement.transform_point(in_plane(angle_of(side), center_to_side - inset))
}

// Points up from a face that lies flat, and so into the finished ball.
pub fn inward(placement: Placement) -> Point { placement.turn.rotate(vec3(0.0, 0.0, 1.0)) }

// How far this side still is from the other side that has the same edge.
pub fn gap(placements: [Placement], face: Face, side: Side) -> F64 {
  (other, other_side) = across(face, side)
  (side_middle(placements[face], side) - side_middle(placements[other], other_side)).length()
}
