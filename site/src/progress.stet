// A game's words and hints, as the text that goes at the end of a link.
//
// Each face has its word and a digit for the way that it lies. Then each edge has its hint, and a
// checksum comes last. Zeros stand for what's missing, since mail and chat apps meddle with
// punctuation. Letters are spelled out, so that a link outlasts additions to the word list.
import crc
import ./ball { no_letters }
import ./game { Game, nothing_written, replaying_gives_the_same_game }
import ./puzzle { Puzzle }
import ./ring { Reading, ways }
import ./shape { Edge, Face, edge_count, face_count }
import ./words { Letter }

const blank: Ascii = '0'
const face_width = 6
const hints_start = face_count * face_width
const checksum_start = hints_start + edge_count
const checksum_width = 8

pub fn progress_of(game: Game) -> Text {
  claim result.size == checksum_start + checksum_width
  claim spells_out(result, game)

  var text = ""
  for written in game.written {
    for symbol in face_symbols(written) { text.push(symbol) }
  }

  for hint in game.hints { text.push(hint else blank) }

  // The ball is in the checksum, so that one ball's progress isn't taken for another's.
  id = game.puzzle.id
  text + Int(crc.crc32(0, "{id.level.name} {id.number} {text}")).hex(checksum_width)
}

spec fn spells_out(text: Str, game: Game) -> Bool {
  text.size >= checksum_start
    and (every face: Face {
      every at in 0..face_width {
        text[face * face_width + at] == face_symbols(game.written[face])[at]
      }
    })
    and every edge: Edge { text[hints_start + edge] == (game.hints[edge] else blank) }
}

fn face_symbols(written: Reading?) -> [Ascii; 6] {
  reading = written else return [blank; face_width]
  [a, b, c, d, e] = reading.word
  way = ways.find(reading.way) else panic("every way is listed")
  [a, b, c, d, e, '0' + u8(way)]
}

// Returns none unless the text is the whole progress of a game on this puzzle.
pub fn game_from(text: Str, puzzle: Puzzle) -> Game? {
  // What was shared comes back: the same words, lying the same ways, and the same hints.
  claim every shared: Game {
    if progress_of(shared) returns progress {
      if shared.puzzle == puzzle and progress == text { result == shared }
    }
  }

  // No part of a link is dropped or guessed at.
  claim if result is some(game) { game.puzzle == puzzle and progress_of(game) == text }

  // Progress that's cut short is never taken for a game with fewer words or hints.
  claim every shared: Game {
    if text.size < progress_of(shared).size { result is none }
  }

  if text.size != checksum_start + checksum_width { return none }
  var written = nothing_written, hints = no_letters
  for face in 0..face_count {
    written[face] = reading_from(text.bytes[face * face_width..(face + 1) * face_width])
  }

  for edge in 0..edge_count { hints[edge] = Letter.of(text[hints_start + edge]) }

  // If the text came from a game, these are that game's words and hints.
  prove every shared: Game {
    if spells_out(text, shared) { written == shared.written and hints == shared.hints }
  } by {
    prove every face: Face { written[face] == shared.written[face] } by {
      a_face_reads_back(
        text.bytes[face * face_width..(face + 1) * face_width],
        shared.written[face],
      )
    }
  }

  if puzzle.guides_with(hints).is_empty() { return none }

  // A stray symbol, a word that can't be played or a wrong checksum doesn't come back the same.
  game = Game(puzzle, hints, written)
  prove every shared: Game {
    if shared.puzzle == puzzle and spells_out(text, shared) { game == shared }
  } by {
    replaying_gives_the_same_game(shared)
  }

  if progress_of(game) == text { game } else { none }
}

fn reading_from(symbols: [u8]) -> Reading? {
  [a, b, c, d, e, digit] = symbols else return none
  word = [try Letter.of(a), try Letter.of(b), try Letter.of(c), try Letter.of(d), try Letter.of(e)]
  Reading { word, way: try ways.get(try digit.to_digit(10)) }
}

proof fn a_face_reads_back(symbols: [u8], written: Reading?) {
  require symbols.size == face_width
  require every at in 0..face_width { symbols[at] == face_symbols(written)[at] }
  claim reading_from(symbols) == written
}
