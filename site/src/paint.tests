// These read the canvases' pixels back.
import test_tabs { BrowserTab, TestColor, open_tab, wait }
import ./camera { seated }
import ./net { folds_for }
import ./page_helpers { Drawing, drawing_of, flat_view, write }

with test_tabs

// A large window makes a letter's strokes several pixels wide.
fn open_large() -> BrowserTab {
  tab = open_tab("/")
  tab.resize(1800, 1200, pixel_ratio: 2.0)
  tab.set_reduced_motion(true)
  tab
}

fn both_views(tab: BrowserTab, finished: [Face]) -> List<Drawing> {
  wait(100ms)
  [flat_view(tab), drawing_of(tab, "folding", folds_for(finished), seated)]
}

// Gives a character for each of the face's beads.
fn read_beads(drawing: Drawing, face: Face, describe: fn(Bead) -> Text) -> Text {
  drawing.scene.panel_of(face).beads.map(describe).join("")
}

fn color_of(drawing: Drawing, bead: Bead) -> TestColor {
  drawing.color_at(bead.center + vec2(0.0, bead.radius * 0.7))
}

// The kinds are starting, revealed, written and drafted, with a dot for a blank.
fn kinds(drawing: Drawing, face: Face) -> Text {
  read_beads(drawing, face, bead => match color_of(drawing, bead).b {
    0x86 => "s"
    0xb5 => "r"
    0xff => "w"
    0x27 => "d"
    0xe6 => "."
    else => "?"
  })
}

// In any typeface, S, T and I have ink in the middle, and C and O have none.
fn middles(drawing: Drawing, face: Face) -> Text {
  read_beads(drawing, face, bead => if drawing.color_at(bead.center) == color_of(drawing, bead) {
    "o"
  } else {
    "#"
  })
}

test "both views show where each letter came from, on both of its faces" {
  tab = open_large()
  write(tab, "spice")
  tab.click("Hint")
  for drawing in both_views(tab, [0]) {
    expect [0, 1, 7].map(face => kinds(drawing, face)) == ["wwssw", "wssr.", ".rss."]
  }

  tab.type("Word", "scarf")
  for drawing in both_views(tab, [0]) {
    expect [0, 1, 2].map(face => kinds(drawing, face)) == ["dwssw", "ddddd", "wd.ss"]
  }

  tab.press("enter")
  for drawing in both_views(tab, [0, 1]) {
    expect [0, 1, 2].map(face => kinds(drawing, face)) == ["wwssw", "wssrw", "ww.ss"]
  }
}

// By side, STOIC is T, O, I, C, S, and each of those is on side 0 of a neighbor.
test "both views draw each letter on its own edge" {
  tab = open_large()
  write(tab, "stoic")
  for drawing in both_views(tab, [0]) {
    expect middles(drawing, 0) == "#o#o#"
    expect [1, 2, 3, 4, 5].map(face => middles(drawing, face)[0]) == "#o#o#".bytes
  }
}

fn is_inked(drawing: Drawing, face: Face, fifths: F64, radius: F64) -> Bool {
  panel = drawing.scene.panel_of(face)
  angle = fifths * tau / 5.0
  drawing.color_at(
    panel.center + (panel.x_axis * angle.cos() + panel.y_axis * angle.sin()) * radius
  ).g < 140
}

test "the arrow has a dot at the word's first letter, and a gap after its last" {
  (word, start, gap) = each(("STOIC", 4, 3), ("CIDER", 3, 3), ("PRICE", 0, 4))
  tab = open_large()
  write(tab, word)
  drawing = flat_view(tab)
  expect is_inked(drawing, 0, F64(start), 0.27) and is_inked(drawing, 0, F64(start), 0.2)
  expect sides.filter(side => not is_inked(drawing, 0, F64(side) + 0.5, 0.235)) == [gap]
}
