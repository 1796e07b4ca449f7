import ./words { spell, word }

// A small change to this gives a few links a different ball, too few for a sample to notice.
expect tries_before_restart == 1500

fn ball_from(seed: Int) -> Ball {
  var rng = random.new(seed)
  Ball.find(edit rng)
}

test "a ball has twelve different words, each of which can be read around its face" {
  ball = ball_from(each(1..=6))
  expect Set.of(ball.answers).size == 12
  for face in faces {
    around = edges_of(face).filter_map(edge => ball.letters[edge])
    twice = around + around
    answer = spell(ball.answers[face])
    expect spell(twice).contains(answer) or spell(twice.reversed()).contains(answer)
  }
}

test "a ball with one letter wrong or missing is turned down" {
  ball = ball_from(1)
  for edge in 0..30 {
    var letters = copy ball.letters
    letters[edge] = if letters[edge] == 'Q' { 'X' } else { 'Q' }
    expect Ball.checked(letters, ball.answers) is none
    letters[edge] = none
    expect Ball.checked(letters, ball.answers) is none
  }
}

test "a ball of words that aren't listed is turned down" {
  expect Ball.checked([some('A'); 30], [word("aaaaa"); 12]) is none
}
