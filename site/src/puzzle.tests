import ./words { spell }

test "a puzzle has its level's number of starting letters, and no face starts full" {
  level = each(Level.gentle, Level.tricky, Level.clueless)
  for number in 1..=15 {
    puzzle = Puzzle(PuzzleId { level, number })
    expect Set.of(puzzle.starting_edges).size == level.starting_letters
    expect faces.all(face => edges_of(face).any(edge => not puzzle.starting_edges.has(edge)))
    expect faces.all(face => (puzzle.clue(face) is none) == (level == :clueless))
  }
}

// Saved games and shared links hold only a puzzle's id. So a change to the clued words, or to the
// search, would change the puzzles that people are in the middle of.
test "the first puzzle stays the same" {
  puzzle = Puzzle(PuzzleId {})
  expect puzzle.hidden.answers.map(answer => spell(answer)).join(" ")
    == "SPICE SCARF PROOF CRIME MAGIC NIECE TREAD ORDER CORAL AISLE REIGN TEASE"
}
