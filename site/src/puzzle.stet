// A puzzle is a completed ball with most of its letters hidden.
import json { Json }
import random { Rng }
import ./ball { Ball, Letters, is_closed, is_part_of }
import ./closing { closed_balls }
import ./shape { Edge, Face, edge_count, edges_of, faces }
import ./words

pub table Level | label: Str | starting_letters: Int | has_clues: Bool {
  gentle        | "Gentle"   | 12                    | true
  tricky        | "Tricky"   | 4                     | true
  clueless      | "Clueless" | 19                    | false
}

Level is Json

pub const last_ball_number = 9999

pub type BallNumber = Int where 1 <= it <= last_ball_number

// A level and a number give the same puzzle to everyone.
pub data PuzzleId { level: Level = :gentle, number: BallNumber = 1 }
PuzzleId is Json

pub fn PuzzleId.parse(level: Str, number: Str) -> PuzzleId? {
  PuzzleId { level: try Level.from_name(level), number: try BallNumber.of(try number.to_int()) }
}

// A link has the level's name and the ball's number, and those are read back as the same ball.
pub proof fn a_link_reads_back(id: PuzzleId) {
  claim PuzzleId.parse(id.level.name, "{id.number}") == id
}

pub fn PuzzleId.title(self) -> Text { "{@level.label} ball {@number}" }

// Returns none before the first ball and after the last.
pub fn PuzzleId.stepped(self, step: i8) -> PuzzleId? {
  PuzzleId { ..self, number: try BallNumber.of(@number + step) }
}

// A starting letter is only an edge's number, so it can't differ from the hidden ball's letter.
pub type Puzzle {
  pub readonly id: PuzzleId,
  pub readonly hidden: Ball,
  pub readonly starting_edges: List<Edge>,
  // The closed balls that a hint may come from. There can be thousands.
  pub readonly guides: Frozen<List<Letters>>,
}
  claim @guides.value.has(@hidden.letters)
  claim every guide in @guides.value { is_solution(guide, @hidden, @starting_edges) }
  claim if @id.level.has_clues {
    every guide in @guides.value { guide == @hidden.letters }
  } else {
    every letters: Letters {
      if is_solution(letters, @hidden, @starting_edges) { @guides.value.has(letters) }
    }
  }
  claim @starting_edges.size == @id.level.starting_letters
  claim @starting_edges.all_distinct(edge => edge)

pub spec fn is_solution(letters: Letters, hidden: Ball, starting_edges: [Edge]) -> Bool {
  is_closed(letters) and every edge in starting_edges { letters[edge] == hidden.letters[edge] }
}

pub fn Puzzle.new(id: PuzzleId) -> Puzzle {
  claim result.id == id

  var rng = random.stream(id.number, Int(id.level))
  hidden = Ball.find(edit rng)
  starting_edges = spread_edges(id.level.starting_letters, edit rng)
  guides: List<Letters> = if id.level.has_clues {
    [hidden.letters]
  } else {
    closed_balls(hidden.letters_on(starting_edges))
  }

  prove is_closed(hidden.letters)
  Puzzle { id, hidden, starting_edges, guides: Frozen.of(guides) }
}

pub spec fn Puzzle.has_guide_for(self, hints: Letters) -> Bool {
  any guide in @guides.value { is_part_of(hints, guide) }
}

pub fn Puzzle.guides_with(self, hints: Letters) -> List<Letters> {
  claim every guide: Letters {
    result.has(guide) == (@guides.value.has(guide) and is_part_of(hints, guide))
  }

  claim result.is_empty() != @has_guide_for(hints)

  @guides.value.filter(guide => has_hints(guide, hints))
}

fn has_hints(guide: Letters, hints: Letters) -> Bool {
  claim result == is_part_of(hints, guide)

  for edge, hint in hints {
    if hint is not none and guide[edge] != hint { return false }
  }

  true
}

pub fn Puzzle.clue(self, face: Face) -> Text? {
  if @id.level.has_clues { words.clue_for(@hidden.answers[face]) } else { none }
}

// Each edge goes where its two faces have the fewest so far, so that no face is given away.
fn spread_edges(count: Int, edit rng: Rng) -> List<Edge> {
  proved require 0 <= count <= edge_count
  claim result.size == count and result.all_distinct(edge => edge)

  var unused = List<Edge>()
  for edge in 0..edge_count { unused.push(edge) }
  rng.shuffle(edit unused)
  var chosen = List<Edge>()
  for done in 0..count {
    invariant chosen.size == done and unused.size == edge_count - done
    invariant chosen.all_distinct(edge => edge) and unused.all_distinct(edge => edge)
    invariant every edge in unused { not chosen.has(edge) }

    next = copy unused.min_by(edge => crowding(edge, chosen)) else break
    unused.remove(unused.find(next) else panic("it came from this list"))
    chosen.push(next)
  }

  chosen
}

fn crowding(edge: Edge, chosen: [Edge]) -> Int {
  faces
    .filter(face => edges_of(face).has(edge))
    .sum(face => edges_of(face).count(other => chosen.has(other)).pow(2))
}
