import ./camera { seated }
import ./net { flat, folds_for }

test "the lid is the last to close, and everything comes to rest" {
  closed = folds_for(faces)
  goal = seated.moved(3.0, -1.0)
  var folds = flat, camera = seated
  for _ in 0..180 {
    folds = advance_folds(folds, closed, 1.0 / 60.0)
    camera = advance_camera(camera, goal, 1.0 / 60.0)
    expect folds[lid] == 0.0 or folds[..lid] == closed[..lid]
  }

  expect eased(folds) == closed and camera == goal
}
