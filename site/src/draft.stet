// A draft is the word that's being typed. The player gives the letters, and this finds where they
// go.
import ./game { Game }
import ./ring { Reading, Ring, Way, fits, ways }
import ./shape { Face, across, side_count }
import ./words { Letter, as_word, letters_in, listed_words }

pub type Typed = List<Letter> where it.size <= side_count

// `turns` counts the times that the player has asked for another way to fit the letters.
pub data Draft { letters: Typed = [], turns: Size = 0 }

pub fn Draft.new(text: Str) -> Draft {
  letters = letters_in(text)
  Draft { letters: letters[..min(letters.size, side_count)] }
}

// Returns a ring that has only these letters.
pub fn placed(letters: Typed, way: Way) -> Ring {
  var around: Ring = [none; side_count]
  for position, letter in letters { around[way.side_of(position)] = letter }
  around
}

// Ways that put the same letters on the same sides, as they do for LEVEL, count as one.
pub fn distinct_ways(around: Ring, letters: Typed) -> List<Way> {
  var found = List<Way>()
  for way in ways {
    is_new = not found.any(other => placed(letters, other) == placed(letters, way))
    if is_new and fits(around, letters, way) { found.push(way) }
  }

  found
}

// A draft would replace the face's own word, so it needn't agree with that one.
pub fn Draft.ways_on(self, game: Game, face: Face) -> List<Way> {
  distinct_ways(game.without_word(face).ring(face), @letters)
}

pub fn Draft.way_on(self, game: Game, face: Face) -> Way? {
  choices = @ways_on(game, face)
  if choices.is_empty() { none } else { choices[@turns % choices.size] }
}

pub type Verdict =
  | too_short
  | ready(Reading)
  | unlisted
  | clashes_with_given_letters
  // The draft would fit if the words on these faces were gone.
  | clashes_with_words(List<Face>)

pub fn Draft.verdict(self, game: Game, face: Face) -> Verdict {
  word = as_word(@letters)
  if word is some(whole) and not listed_words.has(whole) { return :unlisted }
  way = @way_on(game, face) else return @explain_clash(game, face)
  if word is some(whole) { :ready(Reading { word: whole, way }) } else { :too_short }
}

// Blames as few neighbors as it can.
fn Draft.explain_clash(self, game: Game, face: Face) -> Verdict {
  unplayed = Game(game.puzzle, game.revealed_edges)
  blamed =
    @ways_on(unplayed, face).map(way => @neighbors_against(game.without_word(face), face, way))
  fewest = blamed.min_by(neighbors => neighbors.size) else return :clashes_with_given_letters
  :clashes_with_words(fewest.sorted())
}

fn Draft.neighbors_against(self, game: Game, face: Face, way: Way) -> List<Face> {
  var neighbors = List<Face>()
  for position, letter in @letters {
    side = way.side_of(position)
    if game.ring(face)[side] is some(written) and written != letter {
      neighbors.push(across(face, side).0)
    }
  }

  neighbors
}

// Returns the face's written word in the next way that it fits, or none if it has only one.
pub fn turned_word(game: Game, face: Face) -> Reading? {
  reading = try game.written[face]
  draft = Draft { letters: reading.word }
  choices = draft.ways_on(game, face)
  if choices.size < 2 { return none }
  current = try choices.find_where(way => Reading { ..reading, way }.by_side() == reading.by_side())
  Reading { ..reading, way: choices[(current + 1) % choices.size] }
}
