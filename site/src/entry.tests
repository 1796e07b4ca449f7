import test_tabs { BrowserTab, css, open_tab }
import ./page_helpers { flat_view, letters_on, row_of, selected_number, text_of, write }

with test_tabs

test "a word is typed and written, and the next face is selected" {
  tab = open_tab("/")
  expect text_of(tab, "#clue") == "1 Variety, to life"
  expect text_of(tab, "#advice") == "95 listed words fit. Type a word, and it finds its place."
  tab.type("Word", "sp1i")
  expect tab.value("Word") == "SPI" and text_of(tab, "#advice") == "2 letters to go."
  expect tab.is_disabled("Write")
  tab.type("Word", "spices")
  expect text_of(tab, "#advice") == "SPICE fits. Press Enter to write it."
  tab.click("Write")
  expect text_of(tab, "#clue") == "2 Snowman's neckwear"
  expect text_of(tab, "#advice").starts_with("34 listed words fit.")
  expect tab.value("Word") == "" and tab.is_focused("Word")
  expect flat_view(tab).faces_tinted(:colored) == [0]
}

test "each of the ten words that the owner added can be written" {
  set_time_limit(120s)
  tab = open_tab("/?level=tricky&ball=1")
  for word in "ADMIN ALINE ATRIA NAANS OATER RAITA RECON REDOS TESLA UNBOX".words() {
    tab.click(row_of(3))
    write(tab, word)
    expect tab.texts(row_of(3, part: ".word")) == [word]
  }
}

test "a word that can't be written says why, and stays in the field" {
  tab = open_tab("/")
  write(tab, "spice")
  for (word, reason) in [
    ("SCAZZ", "SCAZZ isn't in the word list."),
    ("SHORE", "SHORE doesn't fit the given letters, whichever way it's turned."),
    ("CAMEL", "CAMEL clashes with face 1."),
    ("SCAR", "1 letter to go."),
  ] {
    write(tab, word)
    expect text_of(tab, "#advice") == reason and tab.value("Word") == word
  }

  tab.press("escape")
  expect tab.value("Word") == "" and flat_view(tab).faces_tinted(:colored) == [0]
}

test "a word that leaves its neighbor impossible is flagged, until it's erased" {
  tab = open_tab("/")
  write(tab, "juice")
  expect text_of(tab, "#advice") == "JUICE fits here, but no word is left for face 2."
  expect flat_view(tab).faces_tinted(:red) == [1]
  tab.press("down")
  expect text_of(tab, "#advice")
    == "No listed word fits, at any turn or in either direction. Rethink face 1."
  expect tab.is_disabled("Erase")
  tab.press("up")
  tab.click("Erase")
  expect flat_view(tab).faces_tinted(:paper).size == 11
}

// NIECE shares only a starting letter with face 2.
test "a right word isn't blamed for a face that another word made impossible" {
  tab = open_tab("/")
  write(tab, "juice")
  flat_view(tab).click(5)
  write(tab, "niece")
  moved_to = selected_number(tab)
  flat_view(tab).click(5)
  expect text_of(tab, "#advice") == "NIECE is written here. Type to replace it."
  expect moved_to == "7"
  flat_view(tab).click(1)
  expect text_of(tab, "#advice")
    == "No listed word fits, at any turn or in either direction. Rethink face 1."
}

test "a half-typed word doesn't follow the player to another face" {
  tab = open_tab("/")
  tab.type("Word", "spi")
  tab.press("up")
  expect text_of(tab, "#clue") == "12 Poke fun at" and tab.value("Word") == ""
}

test "Down changes face only from the field, and goes from the last face to the first" {
  tab = open_tab("/")
  tab.click("Hint")
  expect tab.is_focused("Hint")
  tab.press("down")
  expect selected_number(tab) == "1"
  tab.click(row_of(11))
  expect selected_number(tab) == "12"
  tab.press_in("Word", "down")
  expect selected_number(tab) == "1"
}

test "typing starts a word, wherever the focus is" {
  tab = open_tab("/")
  tab.press("s")
  tab.press("p")
  expect tab.value("Word") == "SP"
}

// DELVE on face 8 gives face 3 an L in one direction, and a V in the other.
test "a word is turned before it's written, and after" {
  tab = open_tab("/")
  flat_view(tab).click(7)
  tab.type("Word", "delve")
  expect text_of(tab, "#advice") == "DELVE fits in 2 ways. Turn it, or press Enter for this one."
  tab.click("Turn")
  tab.press("enter")
  flat_view(tab).click(2)
  expect text_of(tab, "#advice").starts_with("14 listed words fit.")
  flat_view(tab).click(7)
  tab.press("space")
  flat_view(tab).click(2)
  expect text_of(tab, "#advice").starts_with("10 listed words fit.")
}

// Face 4 of this ball starts blank.
test "Space reaches all ten ways on a blank face, before the word is written and after" {
  tab = open_tab("/?level=tricky&ball=1")
  row = row_of(3)
  var drafted = Set<Text>(), turned = Set<Text>()
  tab.click(row)
  for presses in 0..10 {
    tab.type("Word", "shore")
    for _ in 0..presses { tab.press("space") }
    tab.press("enter")
    tab.click(row)
    drafted.add(letters_on(tab, 3))
  }

  for _ in 0..10 {
    tab.press("space")
    turned.add(letters_on(tab, 3))
  }

  expect drafted.size == 10 and turned == drafted
}

// Presses the keys on face 8, each after `move_focus`, and says how things stand after each.
fn effects_of(tab: BrowserTab, keys: [Str], move_focus: fn()) -> List<Text> {
  var effects = List<Text>()
  for key in keys {
    tab.click(row_of(7))
    move_focus()
    tab.press(key)
    effects.push("{key}: {tab.value("Word")}, {letters_on(tab, 7)}")
  }

  effects
}

test "a word's keys do the same after a click on the model or the background as in the field" {
  set_time_limit(180s)
  place = css(each(".folding-view", ".flat-view"))
  keys = ["d", "escape", "d", "e", "l", "x", "backspace", "v", "e", "space", "enter", "space"]
  tab = open_tab("/")
  elsewhere = effects_of(tab, keys, () => {
    tab.point_at(place, 20.0, 20.0)
    tab.pointer_down()
    tab.pointer_up()
  })

  expect elsewhere == effects_of(open_tab("/", browser: "other"), keys, () => {})
}

test "a button keeps Enter and Space, while a word is being typed" {
  tab = open_tab("/")
  flat_view(tab).click(7)
  for key in ["enter", "space"] {
    tab.type("Word", "delve")
    tab.press_in("Erase", key)
    expect tab.value("Word") == "" and text_of(tab, "li .word") == ""
  }
}
