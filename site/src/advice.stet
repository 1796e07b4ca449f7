// The sentence under the field, which says how things stand on the selected face, and the messages
// about the words that a move or a hint changed.
import ./blame { blocked_by, remedies }
import ./board { Board }
import ./draft { Draft }
import ./game { Game, Written, is_turned }
import ./layout { turned_faces }
import ./ring { count_fitting }
import ./shape { Face, faces, number_of, side_count }
import ./verdict { Verdict }
import ./words { listed_words, spell }

pub data Advice { text: Text, is_warning: Bool = false }

fn warning(text: Str) -> Advice { Advice { text, is_warning: true } }

pub fn about_face(game: Game, board: Board, face: Face) -> Advice {
  match board.statuses[face] {
    :open => Advice { text: "{words_that_fit(game, face)}. Type a word, and it finds its place." }
    :impossible => warning(
      "No listed word fits, at any turn or in either direction. Rethink {name_remedy(game, face)}."
    )
    :finished(reading) => {
      word = spell(reading.word)
      blocked = blocked_by(game, face)
      if game.written[face] is none {
        return Advice { text: "The letters here already spell {word}." }
      }

      if blocked.is_empty() {
        return Advice { text: "{word} is written here. Type to replace it." }
      }

      warning("{word} fits here, but no word is left for {name_faces(blocked, "or")}.")
    }
  }
}

pub fn about_draft(game: Game, draft: Draft, face: Face, verdict: Verdict) -> Advice {
  typed = spell(draft.letters)
  match verdict {
    :too_short => Advice {
      text: "{(side_count - draft.letters.size).with_noun("letter", "letters")} to go.",
    }
    :ready(layouts) => {
      fit = match layouts.size {
        1 => "{typed} fits. Press Enter to write it."
        count => "{typed} fits in {count} ways. Turn it, or press Enter for this one."
      }

      layout = verdict.layout_after(draft.turns) else panic("the word is ready")
      turned = name_turned(game, face, layout)
      Advice {
        text: if turned.is_empty() { fit } else { "{fit} {in_a_row(turned, "and")} would turn." },
      }
    }
    :unlisted => warning("{typed} isn't in the word list.")
    :clashes(:given_letters) =>
      warning("{typed} doesn't fit the given letters, whichever way it's turned.")
    :clashes(:any_of(others)) => warning("{typed} clashes with {name_faces(others, "or")}.")
    :clashes(:all_of(others)) => warning("{typed} clashes with {name_faces(others, "and")}.")
  }
}

// Returns none if writing on the face turned no other word.
pub fn about_making_room(game: Game, face: Face, layout: Game) -> Text? {
  turned = name_turned(game, face, layout)
  if turned.is_empty() { return none }
  "{in_a_row(turned, "and")} {was_or_were(turned.size)} turned to make room."
}

// One message has the words that a hint turned, and a warning has those that it erased.
pub fn about_hint(before: Written, after: Written) -> List<Advice> {
  turned = words_on(faces.filter(face => is_turned(face, before, after)), before)
  erased = words_on(faces.filter(face => after[face] is none), before)
  var messages = List<Advice>()
  if not turned.is_empty() {
    messages.push(Advice {
      text: "{in_a_row(turned, "and")} {was_or_were(turned.size)} turned to fit the hint.",
    })
  }

  if not erased.is_empty() {
    names = in_a_row(erased, "and")
    messages.push(warning("{names} clashed with the hint, and {was_or_were(erased.size)} erased."))
  }

  messages
}

fn words_on(chosen: [Face], written: Written) -> List<Text> {
  chosen.filter_map(face => written[face].map(own => spell(own.word)))
}

fn was_or_were(count: Int) -> Str {
  if count == 1 { "was" } else { "were" }
}

// A word that's on several faces is told apart by its face.
fn name_turned(game: Game, face: Face, layout: Game) -> List<Text> {
  turned_faces(game, face, layout).map(other => {
    own = layout.written[other] else panic("a turned word is written")
    is_repeated = layout.written.count(reading => reading?.word == own.word) > 1
    if is_repeated { "{spell(own.word)} on face {number_of(other)}" } else { spell(own.word) }
  })
}

pub fn words_that_fit(game: Game, face: Face) -> Text {
  count = count_fitting(game.ring(face), listed_words)
  if count == 1 { "1 listed word fits" } else { "{count.with_commas()} listed words fit" }
}

// If erasing one word would do, this names each one that would. Otherwise it names one set.
fn name_remedy(game: Game, face: Face) -> Text {
  choices = remedies(game, face)
  if choices[0].size > 1 { return name_faces(choices[0], "and") }
  name_faces(choices.map(erased => erased[0]), "or")
}

// Gives "face 2", "faces 2 and 5", "face 2, 5 or 6" and the like.
fn name_faces(named: [Face], conjunction: Str) -> Text {
  numbers = named.sorted().map(face => "{number_of(face)}")
  noun = if numbers.size > 1 and conjunction == "and" { "faces" } else { "face" }
  "{noun} {in_a_row(numbers, conjunction)}"
}

fn in_a_row(take names: List<Text>, conjunction: Str) -> Text {
  last = names.pop() else panic("there's something to name")
  if names.is_empty() { last } else { "{names.join(", ")} {conjunction} {last}" }
}

expect name_faces([4, 1], "and") == "faces 2 and 5"
expect name_faces([4, 1, 5], "or") == "face 2, 5 or 6"
