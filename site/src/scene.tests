import ./camera { overhead, seated }
import ./net { flat, folds_for }

const size = vec2(600.0, 400.0)

test "every face of the flat net can be picked, and the table can't" {
  scene = Scene(flat, each(overhead, seated), size)
  for face in faces { expect scene.face_at(scene.panel_of(face).center) == face }
  expect scene.face_at(vec2(1.0, 1.0)) is none
}

test "on the closed ball, the nearest face is the one that's picked" {
  expect Scene(folds_for(faces), overhead, size).face_at(size / 2.0) == net.lid
  expect Scene(folds_for(faces), overhead.moved(0.0, -9.0), size).face_at(size / 2.0) == net.base
}

fn distinct_beads(scene: Scene) -> List<Bead> {
  var beads = List<Bead>()
  for bead in scene.panels.flat_map(panel => panel.beads) {
    if not beads.any(other => (other.center - bead.center).length() < 1e-6) { beads.push(bead) }
  }

  beads
}

test "the flat net has two beads for each of its nineteen cut edges, and none overlap" {
  beads = distinct_beads(Scene(flat, overhead, size))
  expect beads.size == 11 + 2 * 19
  for index, bead in beads {
    expect beads[..index].all(other => (other.center - bead.center).length() > 2.0 * bead.radius)
  }
}

test "the closed ball has exactly thirty beads, one for each edge" {
  beads = distinct_beads(Scene(folds_for(faces), seated, size))
  expect beads.size == 30 and Set.of(beads.map(bead => bead.edge)).size == 30
}

fn camera_from(turn: i8, tilt: i8) -> Camera { seated.moved(F64(turn) / 10.0, F64(tilt) / 10.0) }

test "nothing is cut off by the canvas" (finished: List<Face>, turn: i8, tilt: i8) {
  for panel in Scene(folds_for(finished), camera_from(turn, tilt), size).panels {
    for bead in panel.beads {
      expect bead.radius <= bead.center.x <= size.x - bead.radius
      expect bead.radius <= bead.center.y <= size.y - bead.radius
    }
  }
}

// Takes a point of a round bead to where the pen puts it, which 1 / squash undoes.
fn squashed(point: Pixel, lean: F64, squash: F64) -> Pixel {
  narrow = vec2(lean.cos(), lean.sin())
  point - narrow * (point.dot(narrow) * (1.0 - squash))
}

// Paints one pixel, farthest face first, and returns the bead that's left showing there.
fn bead_showing(scene: Scene, pixel: Pixel) -> Bead? {
  var showing: Bead? = none
  for panel in scene.panels {
    if panel.covers(pixel) { showing = none }
    for bead in panel.beads {
      if squashed(pixel - bead.center, bead.lean, 1.0 / bead.squash).length() <= bead.radius {
        showing = bead
      }
    }
  }

  showing
}

fn is_letter_in_sight(scene: Scene, bead: Bead) -> Bool {
  steps = [-0.5, -0.25, 0.0, 0.25, 0.5]
  steps.all(x => steps.all(y => {
    pixel = bead.center + squashed(vec2(x, y) * bead.radius, bead.lean, bead.squash)
    bead_showing(scene, pixel)?.edge == bead.edge
  }))
}

test "the camera can show any face, however the net is folded" (
  unfinished: List<Face>,
  face: Face,
  turn: i8,
  tilt: i8,
) {
  folds = folds_for(faces.filter(other => not unfinished.has(other)))
  scene = Scene(folds, camera_showing(face, folds, camera_from(turn, tilt)), size)
  expect scene.count_hidden(face) == 0 and scene.panel_of(face).facing > 0.6
  expect scene.face_at(scene.panel_of(face).center) == face
  expect scene.panel_of(face).beads.all(bead => is_letter_in_sight(scene, bead))
}
