// Whether typed letters can be written, and why not if they can't.
import ./draft { Typed }
import ./game { Game }
import ./layout { layouts_for }
import ./room { Obstacle, has_layout, has_room, is_to_blame, obstacle_to }
import ./shape { Face, side_count }
import ./words { as_word, listed_words }

pub type Verdict =
  | too_short
  // The games that writing the word could give, in the order that Turn comes to them.
  | ready(List<Game>)
  | unlisted
  | clashes(Obstacle)

pub fn verdict_on(typed: Typed, game: Game, face: Face) -> Verdict {
  // A listed word is refused only if no turning of any word makes room for it.
  claim (result is :ready(_))
    == (as_word(typed) is some(whole) and listed_words.has(whole) and has_layout(game, face, typed))
  claim if result is :ready(layouts) and as_word(typed) is some(whole) {
    not layouts.is_empty() and layouts == layouts_for(game, face, whole)
  }

  claim (result is :unlisted) == (as_word(typed) is some(whole) and not listed_words.has(whole))
  claim (result is :too_short) == (typed.size < side_count and has_layout(game, face, typed))
  claim if result is :clashes(obstacle) { is_to_blame(obstacle, game, face, typed) }

  word = as_word(typed)
  if word is some(whole) and not listed_words.has(whole) { return :unlisted }
  if not has_room(game, face, typed) { return :clashes(obstacle_to(game, face, typed)) }
  if word is some(whole) { :ready(layouts_for(game, face, whole)) } else { :too_short }
}

// The game that Enter would give, after so many presses of Turn.
pub fn Verdict.layout_after(self, turns: Size) -> Game? {
  :ready(layouts) = self else return none
  layouts[turns % layouts.size]
}
