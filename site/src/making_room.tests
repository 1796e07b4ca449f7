// Making room, as a player sees it. Faces count from 0 here, and from 1 on the page.
import test_tabs { BrowserTab, css, open_tab }
import ./page_helpers {
  hint_on, letters_on, lying, messages, pick, selected_number, text_of, write, write_on,
}
import ./shape { Face }

with test_tabs

fn open_tricky(number: Int) -> BrowserTab { open_tab("/?level=tricky&ball={number}") }

fn advice_for(tab: BrowserTab, face: Face, typed: Str) -> Text {
  pick(tab, face)
  tab.type("Word", typed)
  text_of(tab, "#advice")
}

fn red_faces(tab: BrowserTab) -> Text { text_of(tab, "li .impossible") }

test "a written word turns to make room, in one move that Undo takes back and a reload keeps" {
  set_time_limit(120s)
  tab = open_tricky(2)
  write_on(tab, 0, "canal")
  expect advice_for(tab, 1, "coas") == "1 letter to go."
  expect advice_for(tab, 1, "coast").ends_with(" CANAL would turn.")
  tab.press("escape")
  expect letters_on(tab, 0) == "CANAL" and messages(tab) == []
  write(tab, "coast")
  expect lying(tab, [0, 1]) == ["ANACL", "ASTCO"]
  expect messages(tab) == ["CANAL was turned to make room."]
  expect tab.name_of(css("#folding")) == "The ball, with 1 of its 11 hinges folded"
  tab.click("Undo")
  expect letters_on(tab, 0) == "CANAL" and text_of(tab, "li .word") == "CANAL"
  expect selected_number(tab) == "2"
  write(tab, "coast")
  tab.reload()
  expect lying(tab, [0, 1]) == ["ANACL", "ASTCO"]
}

test "a word that isn't a neighbor turns too, and picking another face turns none" {
  set_time_limit(120s)
  tab = open_tricky(2)
  write_on(tab, 0, "canal")
  write_on(tab, 4, "peace")
  expect advice_for(tab, 1, "coast").ends_with(" CANAL and PEACE would turn.")
  pick(tab, 2)
  expect lying(tab, [0, 4]) == ["CANAL", "AEPEC"]
  write_on(tab, 1, "coast")
  expect lying(tab, [0, 4]) == ["ANACL", "CEPEA"]
  expect messages(tab) == ["CANAL and PEACE were turned to make room."]
  tab.click("Undo")
  expect lying(tab, [0, 4]) == ["CANAL", "AEPEC"] and text_of(tab, "li .word") == "CANAL | PEACE"
}

test "Enter turns a word to leave no face red" {
  tab = open_tricky(39)
  write_on(tab, 0, "prune")
  expect letters_on(tab, 0) == "RUNEP"
  expect advice_for(tab, 1, "rural")
    == "RURAL fits in 6 ways. Turn it, or press Enter for this one. PRUNE would turn."
  tab.press("enter")
  expect lying(tab, [0, 1]) == ["URPEN", "URALR"] and red_faces(tab) == ""
}

test "Turn can choose a layout with a red face, which then accepts a word by turning others" {
  set_time_limit(120s)
  tab = open_tricky(39)
  write_on(tab, 0, "prune")
  tab.type("Word", "rural")
  tab.click("Turn")
  tab.click("Turn")
  expect text_of(tab, "#advice") == "RURAL fits in 6 ways. Turn it, or press Enter for this one."
  tab.press("enter")
  expect lying(tab, [0, 1]) == ["RUNEP", "RURAL"] and red_faces(tab) == "3" and messages(tab) == []
  write_on(tab, 2, "berry")
  expect letters_on(tab, 2) == "RREBY" and red_faces(tab) == ""
  expect messages(tab) == ["PRUNE and RURAL were turned to make room."]
}

test "a refusal names each word whose erasure would make room" {
  set_time_limit(120s)
  tab = open_tricky(2)
  write_on(tab, 8, "heart")
  write_on(tab, 3, "agree")
  before = lying(tab, shape.faces)
  write_on(tab, 7, "cream")
  expect text_of(tab, "#advice") == "CREAM clashes with face 4 or 9."
  expect before[8] == "AEHTR" and lying(tab, shape.faces) == before
  pick(tab, 3)
  tab.click("Erase")
  write_on(tab, 7, "cream")
  expect lying(tab, [7, 8]) == ["MCREA", "HEART"]
}

test "a word that the player turned is turned back to make room" {
  tab = open_tricky(2)
  write_on(tab, 0, "canal")
  pick(tab, 0)
  tab.click("Turn")
  expect letters_on(tab, 0) == "ANACL"
  write_on(tab, 1, "scout")
  expect lying(tab, [0, 1]) == ["CANAL", "CSTUO"]
}

test "a hint's letter doesn't move to make room" {
  tab = open_tricky(2)
  write_on(tab, 0, "canal")
  hint_on(tab, 0)
  expect advice_for(tab, 1, "scout")
    == "SCOUT doesn't fit the given letters, whichever way it's turned."
  expect letters_on(tab, 0) == "ANACL" and tab.is_disabled("Write")
}

test "one word goes on six faces, and a message tells them apart" {
  set_time_limit(120s)
  tab = open_tricky(6)
  for face in [0, 2, 5, 6, 8, 10] { write_on(tab, face, "geese") }
  expect tab.texts(css("li .word")) == List.filled(6, "GEESE")
  expect tab.count(css("li .impossible")) == 1
  expect messages(tab).any(text => text.starts_with("GEESE on face "))
}
