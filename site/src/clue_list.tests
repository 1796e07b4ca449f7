import test_tabs { css, open_tab }
import ./page_helpers { text_of, write }

with test_tabs

test "the list has each face's clue, and picks a face" {
  tab = open_tab("/")
  expect tab.texts(css("li .clue")) == [
    "Variety, to life", "Snowman's neckwear", "It's in the pudding", "Detective's concern",
    "Rabbit-from-a-hat business", "Brother's daughter", "Tire's pattern", "What a waiter takes",
    "Reef builder", "Bride's path", "Time on the throne", "Poke fun at",
  ]
  row = css("li button", showing: "Reef builder")
  expect tab.attribute(row, "aria-description") == "Around it: blank, O, blank, blank, L"
  tab.click(row)
  expect text_of(tab, "#clue") == "9 Reef builder" and tab.is_focused("Word")
  expect text_of(tab, "[aria-current=true] .pentagon") == "9"
}

test "the list shows finished words and impossible faces" {
  tab = open_tab("/")
  write(tab, "juice")
  expect tab.texts(css("li:has(b)"))
    == ["1 Variety, to life JUICE", "2 Snowman's neckwear Impossible"]
}

// These counts were worked out by a separate script.
test "without clues, the list says how many words fit each face" {
  tab = open_tab("/?level=clueless&ball=1")
  counts = tab.texts(css("li .clue")).map(clue => "{clue.cut(' ').0}")
  expect counts.join(" ") == "4 3 18 17 1 2 8 18 14 14 17 12"
  write(tab, "music")
  rows = tab.texts(css("li"))
  expect rows[0] == "1 MUSIC" and rows[2] == "3 1 listed word fits"
}
