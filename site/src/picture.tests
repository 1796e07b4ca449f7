// These read the letters from both canvases while the net is folded.
import test_tabs { BrowserTab, css, open_tab, wait }
import ./board { Board }
import ./camera { admiring_tilt, seated }
import ./helpers { shown, solved_on }
import ./letter_reader { Alphabet, learn_alphabet }
import ./motion
import ./net { folds_for }
import ./page_helpers { answers, drawing_of, flat_view, open_large, row_of, write, write_on }
import ./scene { camera_showing }
import ./shape { faces }

with test_tabs

// Follows the page's camera, to know where on the folding view each bead is.
data Onlooker { tab: BrowserTab, alphabet: Alphabet, folds: Folds, camera: Camera }

// Solves the first faces of Gentle ball 1. The reload puts the camera in a known place.
fn Onlooker.after_solving(count: Int) -> Onlooker {
  tab = open_large()
  alphabet = learn_alphabet(tab)
  tab.visit("/?level=gentle&ball=1")

  // The tenth word also finishes the last two faces.
  for answer in answers[..min(count, 10)] { write(tab, answer) }
  tab.reload()
  wait(100ms)
  folds = folds_for(faces[..count])
  camera = match Face.of(count) {
    some(selected) => camera_showing(selected, folds, seated)
    none => Camera { ..seated, tilt: admiring_tilt }
  }

  Onlooker { tab, alphabet, folds, camera }
}

fn Onlooker.pick(edit self, face: Face) {
  @tab.click(row_of(face))
  @camera = camera_showing(face, @folds, @camera)
}

// Gives the face's letters in the flat view, and then in the folding one.
fn Onlooker.read(self, face: Face) -> (Text, Text) {
  wait(100ms)
  folding_view = drawing_of(@tab, "folding", @folds, @camera)
  (@alphabet.read(flat_view(@tab), face), @alphabet.read(folding_view, face))
}

test "both views have every face's letters, on a bowl and on the closed ball" {
  set_time_limit(8m)
  count = each(7, 12)
  game = solved_on(faces[..count])
  var onlooker = Onlooker.after_solving(count)
  for face in faces {
    onlooker.pick(face)
    expect onlooker.read(face) == (shown(game, face), shown(game, face))
  }
}

test "both views of a bowl follow a word as it's typed and cleared, and a hint" {
  set_time_limit(240s)
  var onlooker = Onlooker.after_solving(6)
  onlooker.pick(8)
  expect onlooker.read(8) == ("CO..L", "CO..L")
  onlooker.tab.type("Word", "cor")
  expect onlooker.read(8) == ("COR.L", "COR.L")
  onlooker.tab.type("Word", "coqzl")
  expect onlooker.read(8) == ("COQZL", "COQZL")
  onlooker.tab.press("escape")
  expect onlooker.read(8) == ("CO..L", "CO..L")

  // This R is the last letter of ORDER, so another hinge folds.
  onlooker.tab.click("Hint")
  onlooker.folds = folds_for([0, 1, 2, 3, 4, 5, 7])
  onlooker.camera = camera_showing(8, onlooker.folds, onlooker.camera)
  expect onlooker.read(8) == ("COR.L", "COR.L")
}

// Drags the model until it shows the face, since picking that would clear the field.
fn Onlooker.drag_to(edit self, face: Face) {
  goal = camera_showing(face, @folds, @camera)
  across = ((goal.turn - @camera.turn) / 0.008).round()
  down = ((goal.tilt - @camera.tilt) / 0.008).round()
  @tab.point_at(css("#folding"), 500.0, 400.0)
  @tab.pointer_down()
  @tab.point_at(css("#folding"), 500.0 + across, 400.0 + down)
  wait(1s)
  @tab.pointer_up()
  @camera = @camera.moved(across * 0.008, down * 0.008)
}

test "a ball that another tab closes shows its own letters, and not a word that was only typed" {
  set_time_limit(8m)
  var onlooker = Onlooker.after_solving(0)
  onlooker.tab.type("Word", "slice")
  other = open_tab("/")
  written = [0, 1, 3, 4, 5, 6, 7, 8, 9].map(number => faces[number])
  for count, face in written {
    // The camera keeps face 1 in sight as the hinges fold.
    onlooker.folds = folds_for(Board(solved_on(written[..count])).finished_faces())
    onlooker.camera = camera_showing(0, onlooker.folds, onlooker.camera)
    write_on(other, face, answers[face])
  }

  expect onlooker.tab.is_visible("Twelve words. You made a ball!")
  wait(100ms)
  expect flat_view(onlooker.tab).faces_tinted(:colored) == faces[..]

  onlooker.folds = folds_for(faces)
  onlooker.camera.tilt = admiring_tilt
  for (face, letters) in [(0, "SPICE"), (2, "PFOOR")] {
    onlooker.drag_to(face)
    expect onlooker.read(face) == (letters, letters)
    expect drawing_of(onlooker.tab, "folding", onlooker.folds, onlooker.camera).tint(face)
      == :colored
  }
}

// Writes the word on face 1 of a Tricky ball. The reload leaves face 2 selected.
fn Onlooker.after_writing(number: Int, word: Str) -> Onlooker {
  tab = open_large()
  alphabet = learn_alphabet(tab)
  tab.visit("/?level=tricky&ball={number}")
  write(tab, word)
  tab.reload()
  Onlooker { tab, alphabet, folds: net.flat, camera: camera_showing(1, net.flat, seated) }
}

fn Onlooker.sees(self, first: Str, second: Str) -> Bool {
  @read(0) == (first, first) and @read(1) == (second, second)
}

test "both views preview the words that would turn, until the field is cleared" {
  set_time_limit(240s)
  onlooker = Onlooker.after_writing(2, "canal")
  onlooker.tab.type("Word", "coas")
  expect onlooker.read(0) == ("CANAL", "CANAL")
  onlooker.tab.type("Word", "coast")
  expect onlooker.sees("ANACL", "ASTCO")
  onlooker.tab.press("escape")
  expect onlooker.read(0) == ("CANAL", "CANAL")
}

test "both views follow Turn through a word's layouts, and back to the first" {
  set_time_limit(240s)
  onlooker = Onlooker.after_writing(69, "drive")
  onlooker.tab.type("Word", "pupil")
  expect onlooker.sees("IVEDR", "IPUPL")
  onlooker.tab.click("Turn")
  expect onlooker.sees("IRDEV", "ILPUP")
  onlooker.tab.click("Turn")
  expect onlooker.sees("IVEDR", "IPUPL")
}

test "both views have a face's letters in the middle of its fold" {
  set_time_limit(240s)
  tab = open_large()
  alphabet = learn_alphabet(tab)
  tab.visit("/?level=gentle&ball=1")
  tab.set_reduced_motion(false)
  tab.set_frame_rate(10)
  for answer in answers[..2] { write(tab, answer) }

  // Seven frames come in this time, of the eleven that the fold takes.
  wait(650ms)
  partway = motion.eased(motion.advance_folds(net.flat, folds_for([0, 1]), 0.7))
  for drawing in [flat_view(tab), drawing_of(tab, "folding", partway, seated)] {
    expect alphabet.read(drawing, 1) == "SCARF"
  }
}

// The reader learns from the page, so by itself it wouldn't notice if every letter were flipped.
test "letters are upright, and aren't mirrored" {
  set_time_limit(120s)
  letter = learn_alphabet(open_large()).glyphs.get("L") else panic("it was typed")
  expect letter.ink_where(point => point.x < 0.0 and point.y > 0.0) > 4.0
  expect letter.ink_where(point => point.x > 0.0 and point.y < 0.0) < 0.5
}
