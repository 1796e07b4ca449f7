// Reads letters from a canvas's pixels. It learns what they look like from the page, so it doesn't
// depend on the machine's fonts.
import test_tabs { BrowserTab, wait }
import vectors { vec2 }
import ./page_helpers { Drawing, flat_view }
import ./scene { Bead, Pixel }
import ./shape { Face }

const grid_size = 13

// How much ink, from 0 to 1, is at each point of a grid over a bead, row by row.
pub data Glyph { ink: List<F64> }

pub fn Glyph.ink_where(self, is_counted: fn(Pixel) -> Bool) -> F64 {
  var total = 0.0
  for cell, amount in @ink {
    if is_counted(grid[cell]) { total += amount }
  }

  total
}

// This is measured from the bead's center, in radii.
fn grid_point(cell: Int) -> Pixel {
  vec2(F64(cell % grid_size), F64(cell / grid_size)) * (1.1 / F64(grid_size - 1)) - vec2(0.55, 0.45)
}

const grid: List<Pixel> = List.filled_by(grid_size * grid_size, grid_point)
const clear_of_letter = vec2(0.0, -0.72)

// A tilted bead is narrower in the direction that it leans.
fn on_canvas(bead: Bead, point: Pixel) -> Pixel {
  lean = vec2(bead.lean.cos(), bead.lean.sin())
  bead.center + (point - lean * (point.dot(lean) * (1.0 - bead.squash))) * bead.radius
}

fn glyph_on(drawing: Drawing, bead: Bead) -> Glyph {
  paper = drawing.color_at(on_canvas(bead, clear_of_letter))
  contrasts = grid.map(point => (drawing.color_at(on_canvas(bead, point)).r - paper.r).abs())
  full_contrast = max(contrasts.max() else 0, 100)
  Glyph { ink: contrasts.map(contrast => F64(contrast) / F64(full_contrast)) }
}

// The browser moves a letter by up to a pixel, so ink only counts as extra if the other glyph has
// none beside it.
fn extra_ink(glyph: Glyph, other: Glyph) -> F64 {
  var total = 0.0
  for cell, amount in glyph.ink {
    nearby = [0, -1, 1, -grid_size, grid_size].filter_map(step => other.ink.get(cell + step))
    total += max(amount - (nearby.max() else 0.0), 0.0)
  }

  total
}

fn difference(a: Glyph, b: Glyph) -> F64 { extra_ink(a, b) + extra_ink(b, a) }

// A blank bead is under ".".
pub data Alphabet { glyphs: Map<Text, Glyph> }

// Types each letter on a face that starts blank, and looks at it in the flat view.
pub fn learn_alphabet(tab: BrowserTab) -> Alphabet {
  blank_face = 3
  tab.visit("/?level=tricky&ball=1")
  drawing = flat_view(tab)
  drawing.click(blank_face)
  beads = drawing.scene.panel_of(blank_face).beads
  var glyphs = Map<Text, Glyph>()
  glyphs["."] = Glyph { ink: List.filled(grid_size * grid_size, 0.0) }
  for typed in ["ABCDE", "FGHIJ", "KLMNO", "PQRST", "UVWXY", "Z"] {
    tab.type("Word", typed)
    wait(100ms)
    for side in 0..typed.size {
      glyphs[typed[side..side + 1]] = glyph_on(drawing, beads[side])
    }
  }

  Alphabet { glyphs }
}

// Gives the face's letters by side, with "?" for one that's unclear.
pub fn Alphabet.read(self, drawing: Drawing, face: Face) -> Text {
  var text = ""
  for bead in drawing.scene.panel_of(face).beads {
    seen = glyph_on(drawing, bead)
    ranked = @glyphs.map((name, glyph) => (difference(glyph, seen), name)).sorted_by(pair => pair.0)
    text.add(if ranked[0].0 < 3.0 { ranked[0].1 } else { "?" })
  }

  text
}
