// A draft is the word that's being typed. The player gives the letters, and this finds where they
// go.
import ./game { Game, is_in_a_word }
import ./ring { Reading, Ring, Way, could_read_as, first_way, fits, ways }
import ./shape { Face, Side, across, edges_of, side_count }
import ./words { Letter, as_word, letters_in, listed_words }

pub type Typed = List<Letter> where it.size <= side_count

// `turns` counts the times that the player has asked for another way to fit the letters.
pub data Draft { letters: Typed = [], turns: Size = 0 }

pub fn Draft.new(text: Str) -> Draft {
  letters = letters_in(text)
  Draft { letters: letters[..min(letters.size, side_count)] }
}

// Returns a ring that has only these letters.
pub fn placed(letters: Typed, way: Way) -> Ring {
  claim every position: Side { result[way.side_of(position)] == letters.get(position) }

  var around: Ring = [none; side_count]
  for position, letter in letters { around[way.side_of(position)] = letter }
  around
}

// Ways that put the same letters on the same sides, as they do for LEVEL, count as one.
pub fn distinct_ways(around: Ring, letters: Typed) -> List<Way> {
  claim lists_each_fit_once(result, around, letters)

  var found = List<Way>()
  for at, way in ways {
    invariant every tried in ways[..at] {
      if fits(around, letters, tried) { has_one_like(found, letters, tried) }
    }

    is_new = not found.any(other => placed(letters, other) == placed(letters, way))
    if is_new and fits(around, letters, way) { found.push(way) }
  }

  found
}

spec fn lists_each_fit_once(found: [Way], around: Ring, letters: Typed) -> Bool {
  all_fit = every way in found { fits(around, letters, way) }
  none_is_missing = every way: Way {
    if fits(around, letters, way) { has_one_like(found, letters, way) }
  }

  none_is_repeated = every later in 0..found.size {
    every earlier in 0..later {
      placed(letters, found[earlier]) != placed(letters, found[later])
    }
  }

  all_fit and none_is_missing and none_is_repeated
}

spec fn has_one_like(found: [Way], letters: Typed, way: Way) -> Bool {
  any other in found { placed(letters, other) == placed(letters, way) }
}

// A draft would replace the face's own word, so it needn't agree with that one.
pub fn Draft.ways_on(self, game: Game, face: Face) -> List<Way> {
  distinct_ways(game.without_word(face).ring(face), @letters)
}

pub fn Draft.way_on(self, game: Game, face: Face) -> Way? {
  spec around = game.without_word(face).ring(face)
  claim (result is none) == every way: Way { not fits(around, @letters, way) }
  claim if result is some(way) { fits(around, @letters, way) }

  choices = @ways_on(game, face)
  if choices.is_empty() { none } else { choices[@turns % choices.size] }
}

// Wherever the letters fit, Turn puts them there before it comes back around.
pub proof fn turning_a_draft_reaches(wanted: Way, letters: Typed, game: Game, face: Face) {
  require fits(game.without_word(face).ring(face), letters, wanted)
  claim any turns in 0..Draft { letters }.ways_on(game, face).size {
    Draft { letters, turns }.way_on(game, face) is some(way)
      and placed(letters, way) == placed(letters, wanted)
  }

  choices = Draft { letters }.ways_on(game, face)
  if choices.find_where(way => placed(letters, way) == placed(letters, wanted)) is some(turns) {
    prove Draft { letters, turns }.way_on(game, face) == choices[turns]
  }
}

pub type Verdict =
  | too_short
  | ready(Reading)
  | unlisted
  | clashes_with_given_letters
  // The draft would fit if the words on these faces were gone.
  | clashes_with_words(List<Face>)

pub fn Draft.verdict(self, game: Game, face: Face) -> Verdict {
  spec around = game.without_word(face).ring(face)

  // A listed word is refused only if it fits at no turn and in neither direction.
  claim (result is :ready(_))
    == (as_word(@letters) is some(whole)
      and listed_words.has(whole)
      and could_read_as(around, whole))

  // What's ready is the word that was typed, where it was shown, and the game will take it.
  claim if result is :ready(reading) {
    as_word(@letters) == reading.word
      and @way_on(game, face) == reading.way
      and game.with_word(face, reading) is not none
  }

  claim (result is :unlisted) == (as_word(@letters) is some(whole) and not listed_words.has(whole))
  claim (result is :too_short)
    == (@letters.size < side_count and any way: Way { fits(around, @letters, way) })

  word = as_word(@letters)
  if word is some(whole) and not listed_words.has(whole) { return :unlisted }
  prove if word is some(whole) {
    could_read_as(around, whole) == (first_way(around, whole) is not none)
  }

  way = @way_on(game, face) else return @explain_clash(game, face)
  if word is some(whole) { :ready(Reading { word: whole, way }) } else { :too_short }
}

// Blames as few neighbors as it can.
fn Draft.explain_clash(self, game: Game, face: Face) -> Verdict {
  proved require @way_on(game, face) is none
  spec given = Game(game.puzzle, game.hints).ring(face)
  claim match result {
    :clashes_with_given_letters => every way: Way { not fits(given, @letters, way) }
    :clashes_with_words(blamed) => not blamed.is_empty()
      and any way: Way { fits(given, @letters, way) }
    else => false
  }

  // The player is only sent to a neighbor that has a word to erase.
  claim if result is :clashes_with_words(blamed) {
    every other in blamed { other != face and game.written[other] is not none }
  }

  // Those are just the neighbors in the way, at one of the places that the given letters allow.
  claim if result is :clashes_with_words(blamed) {
    any way: Way {
      fits(given, @letters, way) and every other: Face {
        blamed.has(other) == is_in_the_way(other, game.without_word(face), face, @letters, way)
      }
    }
  }

  unplayed = Game(game.puzzle, game.hints)
  rest = game.without_word(face)
  clashes = @ways_on(unplayed, face).map(way => (way, @neighbors_against(rest, face, way)))
  (closest, fewest) =
    clashes.min_by(((_, neighbors)) => neighbors.size) else return :clashes_with_given_letters
  in_the_way = fewest.sorted()
  prove fits(given, @letters, closest)
  prove every other: Face {
    in_the_way.has(other) == is_in_the_way(other, rest, face, @letters, closest)
  }

  :clashes_with_words(in_the_way)
}

// The other face shares an edge that has a different letter from the one that would be typed there.
spec fn is_in_the_way(other: Face, game: Game, face: Face, letters: Typed, way: Way) -> Bool {
  any position, letter in letters {
    edge = edges_of(face)[way.side_of(position)]
    other != face
      and edges_of(other).has(edge)
      and game.letters[edge] is not none
      and game.letters[edge] != letter
  }
}

fn Draft.neighbors_against(self, game: Game, face: Face, way: Way) -> List<Face> {
  proved require game.written[face] is none
  proved require fits(Game(game.puzzle, game.hints).ring(face), @letters, way)
  claim result.is_empty() == fits(game.ring(face), @letters, way)
  claim every other in result { other != face and game.written[other] is not none }
  claim every other: Face {
    result.has(other) == is_in_the_way(other, game, face, @letters, way)
  }

  var neighbors = List<Face>()
  for position, letter in @letters {
    side = way.side_of(position)
    if game.ring(face)[side] is some(written) and written != letter {
      prove is_in_a_word(game.written, edges_of(face)[side])
      neighbors.push(across(face, side).0)
    }
  }

  neighbors
}

// Returns the face's written word in the next way that it fits, or none if it has only one.
pub fn turned_word(game: Game, face: Face) -> Reading? {
  spec around = game.without_word(face).ring(face)
  claim (result is not none)
    == (game.written[face] is some(own) and any way: Way {
      fits(around, own.word, way) and placed(own.word, way) != placed(own.word, own.way)
    })

  claim if result is some(turned) {
    game.written[face]?.word == turned.word and game.with_word(face, turned) is not none
  }

  // It steps through the list of ways, which writing it doesn't change, and so comes to them all.
  claim if result is some(turned) and game.written[face] is some(own) {
    choices = distinct_ways(around, own.word)
    every at, way in choices {
      if placed(own.word, way) == placed(own.word, own.way) {
        turned.way == choices[(at + 1) % choices.size]
      }
    }
  }

  reading = try game.written[face]
  draft = Draft { letters: reading.word }
  choices = draft.ways_on(game, face)
  if choices.size < 2 { return none }
  current =
    try choices.find_where(way => placed(draft.letters, way) == placed(draft.letters, reading.way))
  Reading { ..reading, way: choices[(current + 1) % choices.size] }
}
