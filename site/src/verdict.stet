// Whether typed letters can be written, and why not if they can't.
import ./ball { Letters, is_impossible, ring_at }
import ./draft { Typed }
import ./game { Game }
import ./laying { is_on, lies }
import ./layout { cost, layouts_for }
import ./ring { Reading, first_way }
import ./room { Obstacle, has_layout, has_room, is_layout, is_to_blame, obstacle_to }
import ./shape { Face, faces, side_count }
import ./words { Word, as_word, listed_words }

pub type Verdict =
  | too_short
  // The games that writing the word could give, in the order that Turn comes to them.
  | ready(List<Game>)
  | unlisted
  // The letters have no layout, however the written words are turned.
  | clashes(Obstacle)

pub fn verdict_on(typed: Typed, game: Game, face: Face) -> Verdict {
  // A listed word is refused only if no turning of any word makes room for it.
  claim (result is :ready(_))
    == (as_word(typed) is some(whole) and listed_words.has(whole) and has_layout(game, face, typed))
  claim if result is :ready(layouts) and as_word(typed) is some(whole) {
    not layouts.is_empty() and layouts == layouts_for(game, face, whole)
  }

  claim (result is :unlisted) == (as_word(typed) is some(whole) and not listed_words.has(whole))
  claim (result is :too_short) == (typed.size < side_count and has_layout(game, face, typed))
  claim if result is :clashes(obstacle) { is_to_blame(obstacle, game, face, typed) }

  word = as_word(typed)
  if word is some(whole) and not listed_words.has(whole) { return :unlisted }
  if not has_room(game, face, typed) { return :clashes(obstacle_to(game, face, typed)) }
  if word is some(whole) { :ready(layouts_for(game, face, whole)) } else { :too_short }
}

// The game that Enter would give, after so many presses of Turn.
pub fn Verdict.layout_after(self, turns: Size) -> Game? {
  claim if self is :ready(layouts) {
    result == layouts[turns % layouts.size]
  } else {
    result is none
  }

  :ready(layouts) = self else return none
  layouts[turns % layouts.size]
}

// No layout leaves fewer impossible faces than Enter's, or as few with fewer words turned.
pub proof fn enter_takes_the_best(word: Word, game: Game, face: Face, other: Letters) {
  require listed_words.has(word) and is_layout(other, game, face, word)
  claim if verdict_on(word, game, face) returns verdict {
    verdict.layout_after(0) is some(next)
      and cost(next.letters, game, face) <= cost(other, game, face)
  }
}

// A word that fits the letters as they lie is never refused.
pub proof fn a_word_that_fits_is_accepted(reading: Reading, game: Game, face: Face) {
  require game.with_word(face, reading) is not none
  claim if verdict_on(reading.word, game, face) returns verdict { verdict is :ready(_) }

  if game.with_word(face, reading) is some(next) {
    prove every other: Face {
      if next.written[other] is some(own) { is_on(next.letters, other, own.word) }
    }

    prove is_layout(next.letters, game, face, reading.word)
  }
}

// While only the clues' answers are written, another is never refused, and leaves no face red.
pub proof fn a_clues_answer_is_accepted(game: Game, face: Face) {
  require game.puzzle.id.level.has_clues
  require every other: Face {
    game.written[other] is none or game.written[other]?.word == game.puzzle.hidden.answers[other]
  }

  claim if verdict_on(game.puzzle.hidden.answers[face], game, face) returns verdict {
    verdict.layout_after(0) is some(next)
      and every other: Face { next.status(other) is not :impossible }
  }

  hidden = game.puzzle.hidden
  prove every other: Face { is_on(hidden.letters, other, hidden.answers[other]) } by {
    if first_way(ring_at(hidden.letters, other), hidden.answers[other]) is some(way) {
      prove lies(hidden.letters, other, hidden.answers[other], way)
    }
  }

  prove every other: Face { not is_impossible(ring_at(hidden.letters, other)) }
  prove cost(hidden.letters, game, face).0 == 0
  prove is_layout(hidden.letters, game, face, hidden.answers[face])
  enter_takes_the_best(hidden.answers[face], game, face, hidden.letters)
  if verdict_on(hidden.answers[face], game, face) returns verdict
      and verdict.layout_after(0) is some(next) {
    prove cost(next.letters, game, face).0 == 0
    prove every other: Face { not is_impossible(next.ring(other)) } by { prove faces.has(other) }
  }
}
