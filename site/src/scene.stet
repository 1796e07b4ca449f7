// Works out where the faces and their letters are on a canvas. Both views use this, and differ only
// in their folds and their camera.
import vectors { Vec2, vec2, vec3 }
import ./camera { Camera }
import ./net { Folds, Placement, Point }
import ./shape { Edge, Face, Side, across, edges_of, faces, side_count, sides }

pub type Pixel = Vec2<F64>

// A letter is drawn on a bead. An edge has one on each of its faces, which merge as the faces meet.
pub data Bead {
  edge: Edge,
  center: Pixel,
  radius: F64,
  // A bead is flat, so when it's tilted it looks narrower, by `squash`, in the direction of `lean`.
  lean: F64,
  squash: F64,
}

// A panel is a face as it appears on the canvas.
pub data Panel {
  face: Face,
  center: Pixel,
  corners: List<Pixel>,
  shadow: List<Pixel>,
  beads: List<Bead>,
  // These are the face's own two axes, each one edge long.
  x_axis: Pixel,
  y_axis: Pixel,
  distance: F64,
  // These are from 0 for a face that's edge on to the eye or the lamp, to 1 for one that faces it.
  facing: F64,
  light: F64,
}

// The panels are in the order that they're painted, with the farthest first.
pub data Scene { panels: List<Panel> }

const eye_distance = 16.0
const bead_radius = 0.225
const loose_bead_inset = 0.13
const margin = 0.3
const toward_lamp = vec3(-0.36, 0.48, 0.8)

// A tilted bead is drawn this much wider than it would really look, so that it's easier to read.
const bead_legibility = 1.2

// The closed ball fits in this at every turn, so its size doesn't change as it's turned.
const least_extent = 3.5

type Lens { camera: Camera, target: Point, scale: F64 = 1.0, origin: Pixel = vec2(0.0, 0.0) }

fn Lens.see(self, point: Point) -> Point { @camera.see(point - @target) }

fn Lens.scale_at(self, point: Point) -> F64 {
  @scale * eye_distance / (eye_distance - @see(point).z)
}

fn Lens.project(self, point: Point) -> Pixel {
  seen = @see(point)
  @origin + vec2(seen.x, -seen.y) * @scale_at(point)
}

fn Lens.toward_eye(self, point: Point) -> Point { vec3(0.0, 0.0, eye_distance) - @see(point) }

fn Lens.facing(self, point: Point, normal: Point) -> F64 {
  @camera.see(normal).dot(@toward_eye(point).normalize_or_zero()).abs()
}

// Returns the lens through which the model fills a canvas of this size.
fn Lens.fitting(placements: [Placement], camera: Camera, size: Pixel) -> Lens {
  var target = vec3(0.0, 0.0, 0.0)
  for placement in placements { target += placement.at / F64(placements.size) }

  plain = Lens { camera, target }
  reach = least_extent / 2.0 - margin
  var low = vec2(-reach, -reach), high = vec2(reach, reach)
  for placement in placements {
    for side in sides {
      pixel = plain.project(net.corner(placement, side))
      (low, high) = (low.min(pixel), high.max(pixel))
    }
  }

  extent = high - low + vec2(margin, margin) * 2.0
  scale = min(size.x / extent.x, size.y / extent.y)
  Lens { ..plain, scale, origin: (size - (low + high) * scale) / 2.0 }
}

pub fn Scene.new(folds: Folds, camera: Camera, size: Pixel) -> Scene {
  // However it's folded and turned, a scene has every face, with a bead for each of its edges.
  claim result.panels.size == faces.size
  claim every face in faces {
    any panel in result.panels { panel.face == face }
  }

  claim every panel in result.panels { has_own_beads(panel) }

  placements = net.place_faces(folds)
  lens = Lens.fitting(placements, camera, size)
  panels = faces.map(face => panel_for(face, placements, lens))
  Scene { panels: panels.sorted_by(panel => -panel.distance) }
}

spec fn has_own_beads(panel: Panel) -> Bool {
  panel.beads.size == 5
    and every side: Side { panel.beads[side].edge == edges_of(panel.face)[side] }
}

fn panel_for(face: Face, placements: [Placement], lens: Lens) -> Panel {
  claim result.face == face and has_own_beads(result)

  placement = placements[face]
  center = lens.project(placement.at)
  corners = sides.map(side => net.corner(placement, side))
  normal = net.inward(placement)
  Panel {
    face,
    center,
    corners: corners.map(corner => lens.project(corner)),
    shadow: corners.map(corner => lens.project(vec3(corner.x, corner.y, -0.12))),
    beads: sides.map(side => bead_for(face, side, placements, lens)),
    x_axis: lens.project(placement.transform_point(vec3(1.0, 0.0, 0.0))) - center,
    y_axis: lens.project(placement.transform_point(vec3(0.0, 1.0, 0.0))) - center,
    distance: lens.toward_eye(placement.at).length(),
    facing: lens.facing(placement.at, normal),
    light: lens.camera.see(normal).dot(toward_lamp).abs(),
  }
}

// A loose bead lies on its own face. A merged one sits on the ridge, tilted halfway to the other
// face.
fn bead_for(face: Face, side: Side, placements: [Placement], lens: Lens) -> Bead {
  claim result.edge == edges_of(face)[side]

  inset = min(net.gap(placements, face, side) / 2.0, loose_bead_inset)
  point = net.side_middle(placements[face], side, inset: inset)
  own_normal = net.inward(placements[face])
  other_normal = net.inward(placements[across(face, side).0])
  normal = own_normal.mix(other_normal, 0.5 - 0.5 * inset / loose_bead_inset).normalize_or_zero()
  seen_normal = lens.camera.see(normal)
  Bead {
    edge: edges_of(face)[side],
    center: lens.project(point),
    radius: bead_radius * lens.scale_at(point),
    lean: (-seen_normal.y).atan2(seen_normal.x),
    squash: (lens.facing(point, normal) * bead_legibility).clamp(0.05, 1.0),
  }
}

// A point is inside if it's on the same hand of all five sides.
fn Panel.covers(self, pixel: Pixel) -> Bool {
  on_left = sides.count(side => {
    (from, to) = (@corners[side], @corners[(side + 1) % side_count])
    (to - from).cross(pixel - from) > 0.0
  })

  on_left == 0 or on_left == side_count
}

fn Bead.covers(self, pixel: Pixel) -> Bool { (pixel - @center).length() <= @radius * @squash }

pub fn Scene.face_at(self, pixel: Pixel) -> Face? {
  @panels.last_where(
    panel => panel.covers(pixel) or panel.beads.any(bead => bead.covers(pixel))
  )?.face
}

pub fn Scene.panel_of(self, face: Face) -> Panel {
  @panels.first_where(panel => panel.face == face) else panic("a scene has every face")
}

fn distance_to_segment(pixel: Pixel, from: Pixel, to: Pixel) -> F64 {
  if from == to { return (pixel - from).length() }
  share = (pixel - from).dot(to - from) / (to - from).length_squared()
  (pixel - from.mix(to, share.clamp(0.0, 1.0))).length()
}

// This takes a tilted bead to be a pill of the same length and width, which is slightly larger.
pub fn Bead.comes_within(self, reach: F64, pixel: Pixel) -> Bool {
  spine = vec2(-@lean.sin(), @lean.cos()) * (@radius * (1.0 - @squash))
  distance_to_segment(pixel, @center - spine, @center + spine) < reach + @radius * @squash
}

fn Panel.comes_within(self, reach: F64, pixel: Pixel) -> Bool {
  @covers(pixel)
    or sides.any(
      side => distance_to_segment(pixel, @corners[side], @corners[(side + 1) % side_count]) < reach
    )
}

pub fn Bead.is_merged_with(self, other: Bead) -> Bool {
  other.edge == @edge and (other.center - @center).length() < @radius * 0.01
}

// How far a letter reaches from its bead's center, in radii.
pub const letter_reach = 0.75

// Whether anything is painted over any part of the bead's letter.
fn Scene.hides(self, bead: Bead) -> Bool { @paints_over(bead, bead.radius * letter_reach) }

// Whether the middle of the bead is in sight.
pub fn Scene.shows(self, bead: Bead) -> Bool { not @paints_over(bead, 0.0) }

// A merged bead is painted with each of its faces, and it's the later time that counts.
fn Scene.paints_over(self, bead: Bead, reach: F64) -> Bool {
  for panel in reverse @panels {
    for other in reverse panel.beads {
      if other.is_merged_with(bead) { return false }
      if other.comes_within(reach, bead.center) { return true }
    }

    if panel.comes_within(reach, bead.center) { return true }
  }

  panic("the bead is in the scene")
}

fn Scene.count_hidden(self, face: Face) -> Int { @panel_of(face).beads.count(bead => @hides(bead)) }

const comfortable_facing = 0.8

// Returns a camera near this one from which the face is easy to read.
pub fn camera_showing(face: Face, folds: Folds, from: Camera) -> Camera {
  cameras = [from] + from.alternatives()
  cameras.min_by(camera => awkwardness(face, folds, camera) + from.distance_to(camera)) else from
}

// This is in radians, as the length of the camera's move that it would be worth to avoid it.
fn awkwardness(face: Face, folds: Folds, camera: Camera) -> F64 {
  scene = Scene(folds, camera, vec2(1.0, 1.0))
  slant = max(comfortable_facing - scene.panel_of(face).facing, 0.0)
  lowness = max(0.6 - camera.tilt, 0.0)
  edge_on = scene.panels.count(panel => panel.facing < 0.2)
  20.0 * F64(scene.count_hidden(face)) + 0.5 * F64(edge_on) + 30.0 * slant + 3.0 * lowness
}
