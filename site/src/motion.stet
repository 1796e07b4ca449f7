// How the model and the camera glide toward where they should be.
import ./camera { Camera }
import ./net { Folds, lid }
import ./shape { faces }

const seconds_per_fold = 1.1
const camera_rate = 4.0
const camera_tolerance = 0.002

// The last word folds two hinges, and the lid waits for the other so that it's the one to close the
// ball.
pub fn advance_folds(folds: Folds, goal: Folds, seconds: F64) -> Folds {
  reach = seconds / seconds_per_fold
  is_lid_waiting = folds[..lid] != goal[..lid] and goal[lid] > folds[lid]
  var next = folds
  for face in faces {
    if face == lid and is_lid_waiting { continue }
    next[face] = goal[face].clamp(folds[face] - reach, folds[face] + reach)
  }

  next
}

// A hinge folds at a steady rate, and this makes it start and stop gently.
pub fn eased(folds: Folds) -> Folds {
  var result = folds
  for edit fold in result { fold = fold * fold * (3.0 - 2.0 * fold) }
  result
}

pub fn advance_camera(camera: Camera, goal: Camera, seconds: F64) -> Camera {
  if camera.distance_to(goal) < camera_tolerance { return goal }
  share = 1.0 - (-camera_rate * seconds).exp()
  camera.moved((goal.turn - camera.turn) * share, (goal.tilt - camera.tilt) * share)
}
