expect spell(letters_in(" Sh-o2ré e")) == "SHORE"
expect as_word(letters_in("four")) is none
expect as_word(letters_in("eleven")) is none
expect clue_for(word("acorn")) == "Oak in waiting"
expect clue_for(word("aback")) is none

test "no word is listed twice" { expect Set.of(listed_words).size == listed_words.size }

test "every clue says something, and none gives its word away" {
  for answer in clued_words {
    clue = clue_for(answer) else ""
    expect not clue.is_blank()
    expect not clue.upper_ascii().contains(spell(answer))
  }
}
