// Moves and Undo. Making room and taking hints have files of their own.
import test_tabs { open_tab }
import ./page_helpers { answers, selected_number, text_of, write }

with test_tabs

test "Undo takes back each word and each erasure, and goes to its face" {
  tab = open_tab("/")
  expect tab.is_disabled("Undo")
  write(tab, "spice")
  write(tab, "scarf")
  tab.press("up")
  tab.click("Erase")
  expect text_of(tab, "li .word") == "SPICE"
  tab.click("Undo")
  expect text_of(tab, "li .word") == "SPICE | SCARF"
  tab.click("Undo")
  tab.click("Undo")
  expect text_of(tab, "li .word") == "" and selected_number(tab) == "1"
  expect tab.is_disabled("Undo")
}

test "Undo doesn't reach from one ball into another" {
  tab = open_tab("/")
  write(tab, "spice")
  tab.click("Gentle")
  expect tab.is_enabled("Undo")
  tab.click("Tricky")
  expect tab.is_disabled("Undo")
}

test "Undo doesn't go back past a reload, or take back the move that closes the ball" {
  tab = open_tab("/")
  write(tab, answers[0])
  tab.reload()
  expect tab.is_disabled("Undo")
  for answer in answers[1..9] { write(tab, answer) }
  expect tab.is_visible("Undo")
  write(tab, answers[9])
  expect not tab.is_visible("Undo")
}
