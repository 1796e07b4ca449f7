// Makes every ball of every level, to show that each is found and that none has changed. It takes
// about five minutes of one core, so the usual tests only make a sample.
//
//     stet build slow/every_ball.stet && tmp/every_ball
import codec
import parallel
import sha256
import /site/src/puzzle { Level, Puzzle, PuzzleId, last_ball_number }
import /site/src/shape { edges_of, face_count, faces }
import /site/src/words { spell }

// People's links and saved games rely on these, so don't just update one that differs.
table published_fingerprint(level: Level) -> Str {
  :gentle   => "ceba14daebb6af0f"
  :tricky   => "c594f04e0fac4ff3"
  :clueless => "959a80bae01c0ba6"
}

pub fn fingerprint(puzzles: [Puzzle]) -> Text {
  lines = puzzles.map(puzzle => {
    letters = spell(puzzle.hidden.letters.filter_map(letter => letter))
    answers = puzzle.hidden.answers.map(answer => spell(answer)).join(" ")
    starting = puzzle.starting_edges.sorted().map(edge => "{edge}").join(" ")
    "{letters} {answers} {starting}"
  })

  codec.hex(sha256.sha256(lines.join("\n"))[..8])
}

fn is_fair(puzzle: Puzzle) -> Bool {
  Set.of(puzzle.hidden.answers).size == face_count
    and faces.all(face => edges_of(face).any(edge => not puzzle.starting_edges.has(edge)))
}

fn main() -> u8 {
  var problems = List<Text>()
  for level in Level.all {
    puzzles = parallel.filled_by(last_ball_number, at => Puzzle(PuzzleId { level, number: at + 1 }))
    Console.print("Made {puzzles.size.with_commas()} {level.label} balls.")
    for puzzle in puzzles.filter(puzzle => not is_fair(puzzle)) {
      problems.push(
        "{level.label} ball {puzzle.id.number} repeats a word, or starts with a full face."
      )
    }

    found = fingerprint(puzzles)
    if found != published_fingerprint(level) {
      problems.push("Some {level.label} ball has changed, since their fingerprint is now {found}.")
    }
  }

  for problem in problems { Console.print(problem) }
  if problems.is_empty() { 0 } else { 1 }
}
