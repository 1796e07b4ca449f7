// These read the canvases' pixels back.
import test_tabs { BrowserTab, TestColor, open_tab, wait }
import ./camera { seated }
import ./net { folds_for }
import ./onlooker { Onlooker }
import ./page_helpers {
  Drawing, answers, drawing_of, flat_view, hint_on, open_large, share, write, write_on,
}
import ./shape { faces, sides }

with test_tabs

fn both_views(tab: BrowserTab, finished: [Face]) -> List<Drawing> {
  wait(100ms)
  [flat_view(tab), drawing_of(tab, "folding", folds_for(finished), seated)]
}

// Gives a character for each of the face's beads.
fn read_beads(drawing: Drawing, face: Face, describe: fn(Bead) -> Text) -> Text {
  drawing.scene.panel_of(face).beads.map(describe).join("")
}

fn color_of(drawing: Drawing, bead: Bead) -> TestColor {
  drawing.color_at(bead.center + vec2(0.0, bead.radius * 0.7))
}

// The kinds are starting, revealed, written and drafted, with a dot for a blank.
fn kinds(drawing: Drawing, face: Face) -> Text {
  read_beads(drawing, face, bead => match color_of(drawing, bead).b {
    0x86 => "s"
    0xb5 => "r"
    0xff => "w"
    0x27 => "d"
    0xe6 => "."
    else => "?"
  })
}

// In any typeface, S, T and I have ink in the middle, and C and O have none.
fn middles(drawing: Drawing, face: Face) -> Text {
  read_beads(drawing, face, bead => if drawing.color_at(bead.center) == color_of(drawing, bead) {
    "o"
  } else {
    "#"
  })
}

test "both views show where each letter came from, on both of its faces" {
  tab = open_large()
  write(tab, "spice")
  tab.click("Hint")
  for drawing in both_views(tab, [0]) {
    expect [0, 1, 7].map(face => kinds(drawing, face)) == ["wwssw", "wssr.", ".rss."]
  }

  tab.type("Word", "scarf")
  for drawing in both_views(tab, [0]) {
    expect [0, 1, 2].map(face => kinds(drawing, face)) == ["dwssw", "ddddd", "wd.ss"]
  }

  tab.press("enter")
  for drawing in both_views(tab, [0, 1]) {
    expect [0, 1, 2].map(face => kinds(drawing, face)) == ["wwssw", "wssrw", "ww.ss"]
  }
}

test "a hint that came in a link is purple" {
  set_time_limit(120s)
  tab = open_tab("/?level=tricky&ball=2", browser: "first")
  second = open_large()
  write_on(tab, 0, "canal")
  write_on(tab, 1, "coast")
  hint_on(tab, 2)
  second.visit(share(tab))
  wait(100ms)
  expect kinds(flat_view(second), 2) == "wwrs."

  tab.visit("/?level=clueless&ball=1")
  write_on(tab, 1, "guile")
  hint_on(tab, 6)
  second.visit(share(tab))
  wait(100ms)
  expect kinds(flat_view(second), 6) == "wsssr"
}

// By side, STOIC is T, O, I, C, S, and each of those is on side 0 of a neighbor.
test "both views draw each letter on its own edge" {
  tab = open_large()
  write(tab, "stoic")
  for drawing in both_views(tab, [0]) {
    expect middles(drawing, 0) == "#o#o#"
    expect [1, 2, 3, 4, 5].map(face => middles(drawing, face)[0]) == "#o#o#".bytes
  }
}

test "both views flag the same face, and drop the flag while its cause is being replaced" {
  tab = open_large()
  write(tab, "juice")
  for drawing in both_views(tab, [0]) { expect drawing.faces_tinted(:red) == [1] }
  tab.type("Word", "sp")
  for drawing in both_views(tab, [0]) { expect drawing.faces_tinted(:red) == [] }
}

fn is_inked(drawing: Drawing, face: Face, fifths: F64, radius: F64) -> Bool {
  panel = drawing.scene.panel_of(face)
  angle = fifths * tau / 5.0
  drawing.color_at(
    panel.center + (panel.x_axis * angle.cos() + panel.y_axis * angle.sin()) * radius
  ).g < 140
}

test "the arrow has a dot at the word's first letter, and a gap after its last" {
  (word, start, gap) = each(("STOIC", 4, 3), ("CIDER", 3, 3), ("PRICE", 0, 4))
  tab = open_large()
  write(tab, word)
  drawing = flat_view(tab)
  expect is_inked(drawing, 0, F64(start), 0.27) and is_inked(drawing, 0, F64(start), 0.2)
  expect sides.filter(side => not is_inked(drawing, 0, F64(side) + 0.5, 0.235)) == [gap]
}

// Writes Gentle 1's first seven answers and picks the face.
fn bowl_showing(face: Face) -> Drawing {
  var onlooker = Onlooker(open_large())
  for at in 1..=7 {
    write(onlooker.tab, answers[at - 1])
    onlooker.follow(faces[..at], at)
  }

  onlooker.pick(face)
  onlooker.look()
}

test "the numbers of steeply tilted faces are in full ink" {
  set_time_limit(120s)
  drawing = bowl_showing(2)
  for face in [5, 10, 11] {
    panel = drawing.scene.panel_of(face)
    across_number = List.filled_by(21, step => panel.center + vec2(F64(step - 10), 0.0))
    expect panel.facing < 0.35 and across_number.count(pixel => drawing.color_at(pixel).g < 45) >= 2
  }
}

fn is_amber(color: TestColor) -> Bool { color.a > 100 and color.r > 200 and color.b < 110 }

test "a selected face's letters are ringed on its neighbors too, however far away they lie" {
  drawing = flat_view(open_large())
  drawing.click(9)
  ringed = drawing.scene.panels.filter(
    panel => panel.beads.any(
      bead => is_amber(drawing.color_at(bead.center + vec2(bead.radius * 1.09, 0.0)))
    )
  )
  expect ringed.map(panel => panel.face).sorted() == [3, 4, 8, 9, 10, 11]
}

// Edge 28 is side 3 of face 10 and side 1 of the lid, and its thread crosses open table.
test "a thread joins a letter to its distant twin" {
  drawing = flat_view(open_large())
  (near, far) = (drawing.scene.panel_of(9), drawing.scene.panel_of(11))
  (from, to) = (near.beads[3].center, far.beads[1].center)
  outward = (from - near.center).normalize_or_zero() + (to - far.center).normalize_or_zero()
  middle = from.mix(to, 0.5) + outward * ((to - from).length() * 0.3 * 3.0 / 8.0)
  stretch = List.filled_by(7, step => middle + (to - from).normalize_or_zero() * F64(step - 3))
  expect not stretch.any(pixel => is_amber(drawing.color_at(pixel)))
  drawing.click(9)
  expect stretch.any(pixel => is_amber(drawing.color_at(pixel)))
}

// Whether the dots of each of the face's threads are painted, over faces as well as the table.
fn shows_threads(drawing: Drawing, face: Face) -> Bool {
  threads = thread.threads_of(face, drawing.scene, drawing.size)
  dots = threads.flat_map(it => it.dots).chunks(6).map(some_dots => some_dots[0])
  dots.any(dot => drawing.scene.face_at(dot) is not none)
    and dots.all(dot => is_amber(drawing.color_at(dot)))
}

test "the lid's threads lie over the faces that they cross, on the flat net and on a bowl" {
  set_time_limit(120s)
  bowl = bowl_showing(net.lid)
  expect shows_threads(flat_view(bowl.tab), net.lid) and shows_threads(bowl, net.lid)
}
