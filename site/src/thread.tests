import ./camera { overhead, seated }
import ./net { flat, folds_for }
import ./scene { camera_showing }
import ./shape { faces }

const laptop = vec2(850.0, 640.0)
const phone = vec2(370.0, 310.0)

fn beads_of(scene: Scene, edge: Edge) -> List<Bead> {
  scene.panels.flat_map(panel => panel.beads).filter(bead => bead.edge == edge)
}

// It comes up to both its beads, and has no gap. Beads that nearly touch leave no room for a dot.
fn is_unbroken(thread: Thread, scene: Scene) -> Bool {
  [a, b] = beads_of(scene, thread.edge) else panic("an edge has two beads")
  reach = dot_radius + dot_spacing
  if thread.dots.is_empty() {
    return (a.center - b.center).length() < a.radius + b.radius + 2.0 * reach
  }

  [a, b].all(bead => thread.dots.any(dot => bead.comes_within(reach, dot)))
    and List
      .filled_by(thread.dots.size - 1, at => (thread.dots[at + 1] - thread.dots[at]).length())
      .all(gap => gap < 1.5 * dot_spacing)
}

test "on the flat net, every thread runs unbroken from its bead to the twin" {
  (camera, size) = (each(overhead, seated), each(laptop, phone))
  scene = Scene(flat, camera, size)
  threads = faces.flat_map(face => threads_of(face, scene, size))
  expect threads.size == 2 * 19 and threads.all(thread => is_unbroken(thread, scene))
}

fn threaded_edges(face: Face, finished: Int, camera: camera.Camera) -> List<Edge> {
  scene = Scene(folds_for(faces[..finished]), camera, laptop)
  threads_of(face, scene, laptop).map(thread => thread.edge)
}

// Of face 3's edges, only the one that it shares with face 9 is still apart on this bowl.
test "a bowl has threads for just the edges that haven't met, and the closed ball has none" {
  bowl = folds_for(faces[..7])
  expect threaded_edges(2, 7, camera_showing(2, bowl, seated)) == [13]
  expect threaded_edges(11, 7, camera_showing(11, bowl, seated)) == [28, 27, 26, 25]
  expect threaded_edges(each(0..12), 12, seated) == []
}

// From below, the bowl hides the rim that the lid will meet.
test "there's no thread to a bead that's out of sight" {
  scene = Scene(folds_for(faces[..11]), overhead.moved(0.0, -9.0), laptop)
  expect threads_of(net.lid, scene, laptop) == []
}

test "no thread covers a letter or leaves the canvas, however the net is folded and turned" (
  finished: List<Face>,
  face: Face,
  turn: i8,
  tilt: i8,
) {
  size = each(laptop, phone)
  scene = Scene(folds_for(finished), seated.moved(F64(turn) / 10.0, F64(tilt) / 10.0), size)
  beads = scene.panels.flat_map(panel => panel.beads).filter(bead => scene.shows(bead))
  for dot in threads_of(face, scene, size).flat_map(thread => thread.dots) {
    expect 0.0 < dot.x < size.x and 0.0 < dot.y < size.y
    expect beads.all(
      bead => (dot - bead.center).length() > dot_radius + 0.7 * bead.radius * bead.squash
    )
  }
}
