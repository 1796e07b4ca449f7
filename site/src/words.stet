// The built-in words. Any of them may be played, and balls are made from those that have a clue.

pub type Letter = u8 where 'A' <= it <= 'Z'
pub type Word = [Letter; 5]

const clue_file: Str = embed "data/clues.txt"
const other_word_file: Str = embed "data/other-words.txt"

// Each line has a word, a space and the word's clue.
const clue_lines: List<Text> = clue_file.lines().map(line => "{line}")

pub const clued_words: List<Word> = clue_lines.map(line => word(line[..5]))
pub const listed_words: List<Word> = clued_words + other_word_file.words().list().map(word)

// Returns the letters from A to Z that are in the text, as capitals.
pub fn letters_in(text: Str) -> List<Letter> {
  text.upper_ascii().bytes.filter_map(byte => Letter.of(byte))
}

pub fn as_word(letters: [Letter]) -> Word? {
  claim if result is some(whole) { whole[..] == letters } else { letters.size != 5 }

  [a, b, c, d, e] = letters else return none
  [a, b, c, d, e]
}

// This is for words that the program itself spells out, and not for what a player types.
pub fn word(text: Str) -> Word {
  as_word(letters_in(text)) else panic("a word has five letters")
}

pub fn spell(letters: [Letter]) -> Text { letters.map(letter => "{Char(letter)}").join("") }

pub fn clue_for(answer: Word) -> Text? { clue_lines[try clued_words.find(answer)][6..] }
