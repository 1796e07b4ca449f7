import codec
import sha256
import /slow/every_ball { fingerprint }
import ./words { clued_words, spell }

test "a puzzle has its level's number of starting letters, and no face starts full" {
  level = each(Level.gentle, Level.tricky, Level.clueless)
  for number in 1..=15 {
    puzzle = Puzzle(PuzzleId { level, number })
    expect Set.of(puzzle.starting_edges).size == level.starting_letters
    expect faces.all(face => edges_of(face).any(edge => not puzzle.starting_edges.has(edge)))
    expect faces.all(face => (puzzle.clue(face) is none) == (level == :clueless))
  }
}

// Saved games and shared links hold only a puzzle's id. So a change to the clued words, or to the
// search, would change the puzzles that people are in the middle of.
test "the first puzzle stays the same" {
  puzzle = Puzzle(PuzzleId {})
  expect puzzle.hidden.answers.map(answer => spell(answer)).join(" ")
    == "SPICE SCARF PROOF CRIME MAGIC NIECE TREAD ORDER CORAL AISLE REIGN TEASE"
}

// slow/every_ball.stet does the same for all of them.
test "the first hundred balls and fifty later ones keep their words, letters and starting edges" {
  set_time_limit(120s)
  (level, published) = each(
    (Level.gentle, "aec69693838b36bf"),
    (Level.tricky, "246131cf7e570849"),
    (Level.clueless, "9720fc0eab89c239"),
  )
  var sample = List<Puzzle>()
  for number in 1..=last_ball_number {
    if number <= 100 or number % 200 == 199 { sample.push(Puzzle(PuzzleId { level, number })) }
  }

  expect fingerprint(sample) == published
}

// Replacing a word that's seldom used could change only balls that aren't in the sample.
test "the clued words stay the same, and in the same order" {
  expect codec.hex(sha256.sha256(clued_words.map(clued => spell(clued)).join(" "))[..8])
    == "b88c91614e127f26"
}

test PuzzleId.parse {
  "tricky", "7"     => PuzzleId { level: :tricky, number: 7 }
  "gentle", "0"     => none
  "gentle", "10000" => none
  "gentle", ""      => none
  "fiendish", "7"   => none
}
