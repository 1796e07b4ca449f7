import ./puzzle { BallNumber, Puzzle, PuzzleId }

test "a ball with an impossible face can't be closed" { expect closed_balls([some('Q'); 30]) == [] }

test "a closed ball can only be closed as it is" {
  letters = Puzzle(PuzzleId {}).hidden.letters
  expect closed_balls(letters) == [letters]
}

fn ways_to_close(number: BallNumber) -> Int {
  Puzzle(PuzzleId { level: :clueless, number }).guides.value.size
}

// A separate program counted these. Ball 8897 has the most of any, and 5957 takes the most steps.
test ways_to_close {
  1    => 6
  8    => 1
  9    => 58
  5957 => 1647
  8897 => 7784
}
