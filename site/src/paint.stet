// Paints a board on a canvas.
import browser
import math { tau }
import vectors { vec2 }
import ./board { Board, Origin }
import ./net
import ./ring { Status, Way }
import ./scene { Bead, Panel, Pixel, Scene }
import ./shape { Face, edges_of, number_of }
import ./thread { Thread, dot_radius }
import ./words { spell }

const ink = "#182236"
const highlight = "#ffb627"
const typeface = "ui-rounded, 'Avenir Next', 'Segoe UI', Helvetica, Arial, sans-serif"

// None of these is near the red of an impossible face, or the amber of the selected one.
pub const finished_hues = [172, 212, 138, 262, 192, 96, 286, 180, 226, 118, 246, 156]

pub fn paint_scene(pen: CanvasRenderingContext2D, scene: Scene, board: Board, selected: Face?) {
  pen.line_join = :round
  pen.line_cap = :round
  pen.text_align = :center
  for panel in scene.panels {
    paint_panel(pen, panel, board.statuses[panel.face], panel.face == selected)
    if board.statuses[panel.face] is :finished(reading) { paint_arrow(pen, panel, reading.way) }
    paint_number(pen, panel, board.statuses[panel.face], panel.face == selected)
    for bead in panel.beads {
      paint_bead(pen, bead, board, selected is some(face) and edges_of(face).has(bead.edge))
    }
  }
}

// The shadows are one shape, so that they're no darker where they overlap.
pub fn paint_shadow(pen: CanvasRenderingContext2D, scene: Scene, height: F64, opacity: F64) {
  pen.begin_path()
  for panel in scene.panels {
    corners = panel.shadow
    is_clockwise = (corners[1] - corners[0]).cross(corners[2] - corners[1]) > 0.0
    trace_polygon(pen, if is_clockwise { corners } else { corners.reversed() })
  }

  // The shadow fades out before the bottom of the canvas can cut it off.
  fading = pen.create_linear_gradient(0, height * 0.8, 0, height)
  fading.add_color_stop(0, "rgb(3 8 20 / {opacity.to_fixed(3)})")
  fading.add_color_stop(1, "rgb(3 8 20 / 0)")
  pen.fill_style = fading
  pen.fill()
}

// Each dot has a dark rim, so that it shows on a pale face as well as on the table.
pub fn paint_threads(pen: CanvasRenderingContext2D, threads: [Thread]) {
  for thread in threads {
    paint_dots(pen, thread.dots, dot_radius, ink)
    paint_dots(pen, thread.dots, dot_radius * 0.55, highlight)
  }
}

fn paint_dots(pen: CanvasRenderingContext2D, dots: [Pixel], radius: F64, color: Str) {
  pen.begin_path()
  for dot in dots {
    pen.move_to(dot.x + radius, dot.y)
    pen.arc(dot.x, dot.y, radius, 0, tau)
  }

  pen.fill_style = color
  pen.fill()
}

fn paint_panel(pen: CanvasRenderingContext2D, panel: Panel, status: Status, is_selected: Bool) {
  unit = panel.beads[0].radius
  pen.begin_path()
  trace_polygon(pen, panel.corners)
  pen.fill_style = panel_color(panel.face, status, is_selected, panel.light)
  pen.fill()
  stroke(pen, ink, unit * 0.09)
  if is_selected {
    pen.begin_path()
    trace_polygon(pen, panel.corners.map(corner => corner.mix(panel.center, 0.05)))
    stroke(pen, highlight, unit * 0.24)
  }
}

// The number stays upright, so it only fades once its face is too nearly edge on to hold it. Its
// halo has the face's brightest color, which sets it off from the shade and from the arrow.
fn paint_number(pen: CanvasRenderingContext2D, panel: Panel, status: Status, is_selected: Bool) {
  (unit, number) = (panel.beads[0].radius, number_of(panel.face))
  halo = panel_color(panel.face, status, is_selected, 1.0)
  pen.global_alpha = ((panel.facing - 0.15) * 20.0).clamp(0.0, 1.0)
  if status is :impossible {
    paint_text(pen, "{number}!", panel.center, unit * 1.2, "white", halo: halo)
  } else {
    paint_text(pen, "{number}", panel.center, max(unit * 0.8, 10.0), ink, halo: halo)
  }

  pen.global_alpha = 1
}

fn panel_color(face: Face, status: Status, is_selected: Bool, light: F64) -> Text {
  (hue, saturation, lightness) = match status {
    :open => if is_selected { (43, 100, 80.0) } else { (42, 26, 89.0) }
    :finished(_) => (finished_hues[face], 46, 72.0)
    :impossible => (4, 72, 56.0)
  }

  "hsl({hue} {saturation}% {lightness * (0.74 + 0.26 * light)}%)"
}

// The arrow lies in the face, and runs from a dot at the word's first letter to its last.
fn paint_arrow(pen: CanvasRenderingContext2D, panel: Panel, way: Way) {
  radius = 0.235
  pen.save()
  pen.transform(
    panel.x_axis.x, panel.x_axis.y, panel.y_axis.x, panel.y_axis.y, panel.center.x, panel.center.y,
  )
  pen.rotate(net.angle_of(way.start))
  if way.is_reversed { pen.scale(1, -1) }
  pen.global_alpha = 0.6
  pen.fill_style = ink
  pen.begin_path()
  pen.arc(radius, 0, 0.05, 0, tau)
  pen.fill()
  pen.begin_path()
  pen.arc(0, 0, radius, 0.26, net.angle_of(4))
  pen.rotate(net.angle_of(4))
  pen.move_to(radius - 0.06, -0.05)
  pen.line_to(radius, 0.01)
  pen.line_to(radius + 0.04, -0.07)
  stroke(pen, ink, 0.026)
  pen.restore()
}

// Gives the colors of the bead, its rim and its letter.
table bead_colors(origin: Origin) -> (Str, Str, Str) {
  :blank    => ("#f3efe6", "#9a937f", ink)
  :starting => ("#2c4a86", "#f3efe6", "white")
  :revealed => ("#7b3fb5", "#f3efe6", "white")
  :drafted  => (highlight, ink, ink)
  :written  => ("white", ink, ink)
}

fn paint_bead(pen: CanvasRenderingContext2D, bead: Bead, board: Board, is_selected: Bool) {
  (bead_color, rim_color, letter_color) = bead_colors(board.origins[bead.edge])
  pen.save()
  pen.translate(bead.center.x, bead.center.y)
  pen.rotate(bead.lean)
  pen.scale(bead.squash, 1)
  pen.rotate(-bead.lean)
  pen.begin_path()
  pen.arc(0, 0, bead.radius, 0, tau)
  if is_selected { stroke(pen, highlight, bead.radius * 0.3) }
  pen.fill_style = bead_color
  pen.fill()
  stroke(pen, rim_color, max(bead.radius * 0.06, 1.0))
  if board.letters[bead.edge] is some(letter) {
    paint_text(pen, spell([letter]), vec2(0.0, 0.0), bead.radius * 1.4, letter_color)
  }

  pen.restore()
}

// Capitals and digits are about 0.72 of a font's size tall, which centers them better than the
// canvas's own middle baseline does.
fn paint_text(
  pen: CanvasRenderingContext2D,
  text: Str,
  center: Pixel,
  size: F64,
  color: Str,
  halo: Str? = none,
) {
  baseline = center.y + size * 0.36
  pen.font = "700 {size.to_fixed(1)}px {typeface}"
  if halo is some(around) {
    pen.stroke_style = around
    pen.line_width = size * 0.22
    pen.stroke_text(text, center.x, baseline)
  }

  pen.fill_style = color
  pen.fill_text(text, center.x, baseline)
}

fn trace_polygon(pen: CanvasRenderingContext2D, corners: [Pixel]) {
  pen.move_to(corners[0].x, corners[0].y)
  for corner in corners[1..] { pen.line_to(corner.x, corner.y) }
  pen.close_path()
}

fn stroke(pen: CanvasRenderingContext2D, color: Str, width: F64) {
  pen.stroke_style = color
  pen.line_width = width
  pen.stroke()
}
