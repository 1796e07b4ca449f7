// A thread joins one of a face's beads to its twin on the face that will meet it. It lies over the
// faces between them, and winds around their letters and numbers.
import vectors { vec2 }
import ./scene { Bead, Pixel, Scene, letter_reach }
import ./shape { Edge, Face, across, edges_of, sides }

pub data Thread { edge: Edge, dots: List<Pixel> }

// These are in pixels.
const dot_spacing = 5.0
pub const dot_radius = 2.8

// There's one for each of the face's edges that hasn't met yet, if both its beads are in sight.
pub fn threads_of(face: Face, scene: Scene, size: Pixel) -> List<Thread> {
  in_sight = scene.panels.flat_map(panel => panel.beads).filter(bead => scene.shows(bead))
  panel = scene.panel_of(face)
  sides.filter_map(side => {
    (other_face, other_side) = across(face, side)
    other = scene.panel_of(other_face)
    (from, to) = (panel.beads[side], other.beads[other_side])
    if from.is_merged_with(to) or not in_sight.has(from) or not in_sight.has(to) { return none }

    terrain = Terrain {
      face,
      ends: [from, to],
      beads: in_sight.filter(bead => bead.edge != from.edge),
      numbers: scene.panels.map(it => it.center),
      unit: from.radius,
    }

    path = smoothed(steered(arc(from, panel.center, to, other.center), terrain))
    dots = dots_along(path.map(pixel => kept_within(size, pixel)))
    Thread { edge: from.edge, dots: dots.filter(dot => in_sight.all(bead => spares(dot, bead))) }
  })
}

fn kept_within(size: Pixel, pixel: Pixel) -> Pixel {
  margin = vec2(dot_radius, dot_radius)
  pixel.max(margin).min(size - margin)
}

// A dot may lap over a bead's rim, but not its letter. Where there's no way around a bead, the
// thread seems to pass under it.
fn spares(dot: Pixel, bead: Bead) -> Bool {
  rim = (1.0 - letter_reach) * bead.radius * bead.squash
  not touches(dot, bead, max(dot_radius - rim, 0.0))
}

// The first test is only there because it's quicker.
fn touches(pixel: Pixel, bead: Bead, reach: F64) -> Bool {
  (pixel - bead.center).length() < bead.radius + reach and bead.comes_within(reach, pixel)
}

// Points about half a bead's radius apart, on a curve that heads away from each end's face.
fn arc(from: Bead, from_face: Pixel, to: Bead, to_face: Pixel) -> List<Pixel> {
  length = (to.center - from.center).length()
  leaving = from.center + (from.center - from_face).normalize_or_zero() * (length * 0.3)
  arriving = to.center + (to.center - to_face).normalize_or_zero() * (length * 0.3)
  steps = (2.5 * length / from.radius).to_int_clamped(2, 200)
  List.filled_by(steps + 1, step => {
    share = F64(step) / F64(steps)
    between = leaving.mix(arriving, share)
    early = from.center.mix(leaving, share).mix(between, share)
    early.mix(between.mix(arriving.mix(to.center, share), share), share)
  })
}

// What one of the face's threads has to get past. `unit` is about the radius of a bead.
data Terrain { face: Face, ends: [Bead; 2], beads: List<Bead>, numbers: List<Pixel>, unit: F64 }

// A thread gives other beads a berth of so many radii, so that it doesn't seem to end at one. It's
// wider where the face's other threads end.
const berth = 1.9
const wide_berth = 2.8

// Swerving by one lane costs 1.
const straying_cost = 0.01
const crowding_cost = 100.0
const touching_cost = 300.0

fn Terrain.near(self, pixel: Pixel, reach: F64) -> Terrain {
  Terrain {
    face: @face,
    ends: @ends,
    beads: @beads.filter(it => (it.center - pixel).length() < reach + it.radius * wide_berth),
    numbers: @numbers.filter(it => (it - pixel).length() < reach + @unit),
    unit: @unit,
  }
}

fn Terrain.cost_at(self, pixel: Pixel) -> F64 {
  if @ends.any(end => touches(pixel, end, 0.0)) { return 0.0 }
  var cost = @numbers.sum(number => crowding(pixel, number, @unit))
  for bead in @beads {
    radii = if edges_of(@face).has(bead.edge) { wide_berth } else { berth }
    cost += crowding(pixel, bead.center, bead.radius * radii)
    if touches(pixel, bead, dot_radius + 0.1 * @unit) { cost += touching_cost }
  }

  cost
}

fn crowding(pixel: Pixel, center: Pixel, radius: F64) -> F64 {
  depth = max(1.0 - (pixel - center).length() / radius, 0.0)
  crowding_cost * depth * depth
}

// Beside each point of its course a thread has a row of lanes, whose width is in units.
const lanes_aside = 18
const lane_width = 0.2
const sharpest_swerve = 4

// The cheapest way to one lane of a row. `previous` is where it comes from in the row before.
data Step { lane: Int, pixel: Pixel, cost: F64, previous: Int }

// Moves the course's points sideways, to where the whole path costs least.
fn steered(course: [Pixel], terrain: Terrain) -> List<Pixel> {
  var rows: List<List<Step>> = [[Step { lane: 0, pixel: course[0], cost: 0.0, previous: 0 }]]
  last = course.size - 1
  for at in 1..=last {
    heading = (course[min(at + 1, last)] - course[at - 1]).normalize_or_zero()
    sideways = heading.perpendicular() * (lane_width * terrain.unit)

    // The rows narrow to one lane at each end.
    aside = min(min(at, last - at) * sharpest_swerve, lanes_aside)
    near = terrain.near(course[at], F64(aside) * lane_width * terrain.unit)
    rows.push(List.filled_by(2 * aside + 1, index => {
      lane = index - aside
      step_to(lane, course[at] + sideways * F64(lane), rows[at - 1], near)
    }))
  }

  var path = List<Pixel>(), chosen = 0
  for row in reverse rows {
    path.push(row[chosen].pixel)
    chosen = row[chosen].previous
  }

  path.reversed()
}

fn step_to(lane: Int, pixel: Pixel, before: [Step], terrain: Terrain) -> Step {
  here = straying_cost * F64(lane * lane) + terrain.cost_at(pixel)
  var best: Step? = none
  for previous, step in before {
    swerve = (lane - step.lane).abs()
    if swerve > sharpest_swerve { continue }
    cost = step.cost + F64(swerve * swerve) + here
    if best is not some(known) or cost < known.cost { best = Step { lane, pixel, cost, previous } }
  }

  best else panic("the rows widen no faster than a thread can swerve")
}

fn smoothed(path: [Pixel]) -> List<Pixel> {
  var smooth: List<Pixel> = path
  for at in 1..path.size - 1 { smooth[at] = (path[at - 1] + path[at] + path[at + 1]) / 3.0 }
  smooth
}

fn dots_along(path: [Pixel]) -> List<Pixel> {
  var dots = List<Pixel>(), ahead = 0.0
  for at in 1..path.size {
    length = (path[at] - path[at - 1]).length()
    while ahead < length {
      dots.push(path[at - 1].mix(path[at], ahead / length))
      ahead += dot_spacing
    }

    ahead -= length
  }

  dots
}
