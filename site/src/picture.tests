// These read the letters from both canvases while the net is folded.
import test_tabs { BrowserTab, open_tab, wait }
import ./board { Board }
import ./camera { seated }
import ./helpers { shown, solved_on }
import ./letter_reader { Alphabet, learn_alphabet }
import ./motion
import ./net { folds_for }
import ./onlooker { Onlooker }
import ./page_helpers { answers, drawing_of, flat_view, open_large, write, write_on }
import ./shape { face_count, faces }

with test_tabs

// Solves the first faces of Gentle ball 1. The reload puts the camera in a known place.
fn after_solving(tab: BrowserTab, count: Int) -> Onlooker {
  tab.visit("/?level=gentle&ball=1")

  // The tenth word also finishes the last two faces.
  for answer in answers[..min(count, 10)] { write(tab, answer) }
  tab.reload()
  wait(100ms)
  Onlooker(tab, finished: faces[..count], selected: count % face_count)
}

// Gives the face's letters in the flat view, and then in the folding one.
fn read_both(onlooker: Onlooker, alphabet: Alphabet, face: Face) -> (Text, Text) {
  model = onlooker.look()
  (alphabet.read(flat_view(onlooker.tab), face), alphabet.read(model, face))
}

test "both views have every face's letters, on a bowl and on the closed ball" {
  set_time_limit(8m)
  count = each(7, 12)
  game = solved_on(faces[..count])
  tab = open_large()
  alphabet = learn_alphabet(tab)
  var onlooker = after_solving(tab, count)
  for face in faces {
    onlooker.pick(face)
    expect read_both(onlooker, alphabet, face) == (shown(game, face), shown(game, face))
  }
}

test "both views of a bowl follow a word as it's typed and cleared, and a hint" {
  set_time_limit(240s)
  tab = open_large()
  alphabet = learn_alphabet(tab)
  var onlooker = after_solving(tab, 6)
  onlooker.pick(8)
  expect read_both(onlooker, alphabet, 8) == ("CO..L", "CO..L")
  tab.type("Word", "cor")
  expect read_both(onlooker, alphabet, 8) == ("COR.L", "COR.L")
  tab.type("Word", "coqzl")
  expect read_both(onlooker, alphabet, 8) == ("COQZL", "COQZL")
  tab.press("escape")
  expect read_both(onlooker, alphabet, 8) == ("CO..L", "CO..L")

  // This R is the last letter of ORDER, so another hinge folds.
  tab.click("Hint")
  onlooker.follow([0, 1, 2, 3, 4, 5, 7], 8)
  expect read_both(onlooker, alphabet, 8) == ("COR.L", "COR.L")
}

test "a ball that another tab closes shows its own letters, and not a word that was only typed" {
  set_time_limit(8m)
  tab = open_large()
  alphabet = learn_alphabet(tab)
  var onlooker = after_solving(tab, 0)
  tab.type("Word", "slice")
  other = open_tab("/")
  written = [0, 1, 3, 4, 5, 6, 7, 8, 9].map(number => faces[number])
  for count, face in written {
    // The camera keeps face 1 in sight as the hinges fold.
    onlooker.follow(Board(solved_on(written[..count])).finished_faces(), 0)
    write_on(other, face, answers[face])
  }

  expect tab.is_visible("Twelve words. You made a ball!")
  wait(100ms)
  expect flat_view(tab).faces_tinted(:colored) == faces[..]

  onlooker.follow(faces, 0)
  for (face, letters) in [(0, "SPICE"), (2, "PFOOR")] {
    onlooker.drag_to(face)
    expect read_both(onlooker, alphabet, face) == (letters, letters)
    expect onlooker.look().tint(face) == :colored
  }
}

// Writes the word on face 1 of a Tricky ball. The reload leaves face 2 selected.
fn after_writing(tab: BrowserTab, number: Int, word: Str) -> Onlooker {
  tab.visit("/?level=tricky&ball={number}")
  write(tab, word)
  tab.reload()
  Onlooker(tab, finished: [0], selected: 1)
}

fn sees(onlooker: Onlooker, alphabet: Alphabet, first: Str, second: Str) -> Bool {
  read_both(onlooker, alphabet, 0) == (first, first)
    and read_both(onlooker, alphabet, 1) == (second, second)
}

test "both views preview the words that would turn, until the field is cleared" {
  set_time_limit(240s)
  tab = open_large()
  alphabet = learn_alphabet(tab)
  onlooker = after_writing(tab, 2, "canal")
  tab.type("Word", "coas")
  expect read_both(onlooker, alphabet, 0) == ("CANAL", "CANAL")
  tab.type("Word", "coast")
  expect sees(onlooker, alphabet, "ANACL", "ASTCO")
  tab.press("escape")
  expect read_both(onlooker, alphabet, 0) == ("CANAL", "CANAL")
}

test "both views follow Turn through a word's layouts, and back to the first" {
  set_time_limit(240s)
  tab = open_large()
  alphabet = learn_alphabet(tab)
  onlooker = after_writing(tab, 69, "drive")
  tab.type("Word", "pupil")
  expect sees(onlooker, alphabet, "IVEDR", "IPUPL")
  tab.click("Turn")
  expect sees(onlooker, alphabet, "IRDEV", "ILPUP")
  tab.click("Turn")
  expect sees(onlooker, alphabet, "IVEDR", "IPUPL")
}

test "both views have a face's letters in the middle of its fold" {
  set_time_limit(240s)
  tab = open_large()
  alphabet = learn_alphabet(tab)
  tab.visit("/?level=gentle&ball=1")
  tab.set_reduced_motion(false)
  tab.set_frame_rate(10)
  for answer in answers[..2] { write(tab, answer) }

  // Seven frames come in this time, of the eleven that the fold takes.
  wait(650ms)
  partway = motion.eased(motion.advance_folds(net.flat, folds_for([0, 1]), 0.7))
  for drawing in [flat_view(tab), drawing_of(tab, "folding", partway, seated)] {
    expect alphabet.read(drawing, 1) == "SCARF"
  }
}

// The reader learns from the page, so by itself it wouldn't notice if every letter were flipped.
test "letters are upright, and aren't mirrored" {
  set_time_limit(120s)
  letter = learn_alphabet(open_large()).glyphs.get("L") else panic("it was typed")
  expect letter.ink_where(point => point.x < 0.0 and point.y > 0.0) > 4.0
  expect letter.ink_where(point => point.x > 0.0 and point.y < 0.0) < 0.5
}
