// Tells whether any listed word fits a ring, for a search that has to ask thousands of times.
import ./ball { is_impossible }
import ./ring { Ring, could_read_as, first_way }
import ./words { Letter, Word, listed_words }

pub type Lexicon {
  // The words that have each letter. A letter is only filed once it's been asked about.
  words_by_letter: Map<Letter, List<Word>> = Map(),
  answers: Map<Ring, Bool> = Map(),
}
  claim every letter, words in @words_by_letter { are_all_with(letter, words) }
  claim every around, answer in @answers { answer == is_impossible(around) }

pub fn Lexicon.new() -> Lexicon { Lexicon {} }

spec fn are_all_with(letter: Letter, words: [Word]) -> Bool {
  every word: Word {
    words.has(word) == (listed_words.has(word) and word.has(letter))
  }
}

pub fn Lexicon.rules_out(edit self, around: Ring) -> Bool {
  claim result == is_impossible(around)

  if @answers.get(around) is some(answer) { return answer }
  letters = around.filter_map(letter => letter)
  for letter in letters {
    if not @words_by_letter.has(letter) {
      @words_by_letter[letter] = listed_words.filter(word => word.has(letter))
    }
  }

  answer = match letters.min_by(letter => @words_by_letter[letter].size) {
    some(rarest) => none_fits(around, @words_by_letter[rarest])
    none => none_fits(around, listed_words)
  }

  prove every letter in letters {
    every word: Word {
      if could_read_as(around, word) { word.has(letter) }
    }
  } by {
    a_word_that_fits_has_each_letter(around, letter)
  }

  prove answer == is_impossible(around)
  @answers[around] = answer
  answer
}

fn none_fits(around: Ring, words: [Word]) -> Bool {
  claim result == every word in words { not could_read_as(around, word) }

  words.all(word => first_way(around, word) is none)
}

proof fn a_word_that_fits_has_each_letter(around: Ring, letter: Letter) {
  require around.has(letter)
  claim every word: Word {
    if could_read_as(around, word) { word.has(letter) }
  }
}
