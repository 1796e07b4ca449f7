// A draft is the word that's being typed. The player gives the letters, and this finds where they
// go among those on the ball, without turning any other word.
import ./game { Game }
import ./ring { Reading, Ring, Way, fits, ways }
import ./shape { Face, Side, side_count }
import ./words { Letter, letters_in }

pub type Typed = List<Letter> where it.size <= side_count

// `turns` counts the times that the player has asked for another way to fit the letters.
pub data Draft { letters: Typed = [], turns: Size = 0 }

pub fn Draft.new(text: Str) -> Draft {
  letters = letters_in(text)
  Draft { letters: letters[..min(letters.size, side_count)] }
}

// Returns a ring that has only these letters.
pub fn placed(letters: Typed, way: Way) -> Ring {
  claim every position: Side { result[way.side_of(position)] == letters.get(position) }

  var around: Ring = [none; side_count]
  for position, letter in letters { around[way.side_of(position)] = letter }
  around
}

// Ways that put the same letters on the same sides, as they do for LEVEL, count as one.
pub fn distinct_ways(around: Ring, letters: Typed) -> List<Way> {
  claim lists_each_fit_once(result, around, letters)

  var found = List<Way>()
  for at, way in ways {
    invariant every tried in ways[..at] {
      if fits(around, letters, tried) { has_one_like(found, letters, tried) }
    }

    is_new = not found.any(other => placed(letters, other) == placed(letters, way))
    if is_new and fits(around, letters, way) { found.push(way) }
  }

  found
}

spec fn lists_each_fit_once(found: [Way], around: Ring, letters: Typed) -> Bool {
  all_fit = every way in found { fits(around, letters, way) }
  none_is_missing = every way: Way {
    if fits(around, letters, way) { has_one_like(found, letters, way) }
  }

  none_is_repeated = every later in 0..found.size {
    every earlier in 0..later {
      placed(letters, found[earlier]) != placed(letters, found[later])
    }
  }

  all_fit and none_is_missing and none_is_repeated
}

spec fn has_one_like(found: [Way], letters: Typed, way: Way) -> Bool {
  any other in found { placed(letters, other) == placed(letters, way) }
}

// A draft would replace the face's own word, so it needn't agree with that one.
pub fn Draft.ways_on(self, game: Game, face: Face) -> List<Way> {
  distinct_ways(game.without_word(face).ring(face), @letters)
}

pub fn Draft.way_on(self, game: Game, face: Face) -> Way? {
  spec around = game.without_word(face).ring(face)
  claim (result is none) == every way: Way { not fits(around, @letters, way) }
  claim if result is some(way) { fits(around, @letters, way) }

  choices = @ways_on(game, face)
  if choices.is_empty() { none } else { choices[@turns % choices.size] }
}

// Wherever the letters fit, Turn puts them there before it comes back around.
pub proof fn turning_a_draft_reaches(wanted: Way, letters: Typed, game: Game, face: Face) {
  require fits(game.without_word(face).ring(face), letters, wanted)
  claim any turns in 0..Draft { letters }.ways_on(game, face).size {
    Draft { letters, turns }.way_on(game, face) is some(way)
      and placed(letters, way) == placed(letters, wanted)
  }

  choices = Draft { letters }.ways_on(game, face)
  if choices.find_where(way => placed(letters, way) == placed(letters, wanted)) is some(turns) {
    prove Draft { letters, turns }.way_on(game, face) == choices[turns]
  }
}

// Returns the face's written word in the next way that it fits, or none if it has only one.
pub fn turned_word(game: Game, face: Face) -> Reading? {
  spec around = game.without_word(face).ring(face)
  claim (result is not none)
    == (game.written[face] is some(own) and any way: Way {
      fits(around, own.word, way) and placed(own.word, way) != placed(own.word, own.way)
    })

  claim if result is some(turned) {
    game.written[face]?.word == turned.word and game.with_word(face, turned) is not none
  }

  // It steps through the list of ways, which writing it doesn't change, and so comes to them all.
  claim if result is some(turned) and game.written[face] is some(own) {
    choices = distinct_ways(around, own.word)
    every at, way in choices {
      if placed(own.word, way) == placed(own.word, own.way) {
        turned.way == choices[(at + 1) % choices.size]
      }
    }
  }

  reading = try game.written[face]
  draft = Draft { letters: reading.word }
  choices = draft.ways_on(game, face)
  if choices.size < 2 { return none }
  current =
    try choices.find_where(way => placed(draft.letters, way) == placed(draft.letters, reading.way))
  Reading { ..reading, way: choices[(current + 1) % choices.size] }
}
