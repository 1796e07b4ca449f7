// Moves and Undo. Making room and taking hints have files of their own.
import test_tabs { open_tab }
import ./page_helpers { selected_number, text_of, write }

with test_tabs

test "Undo takes back each word and each erasure, and goes to its face" {
  tab = open_tab("/")
  expect tab.is_disabled("Undo")
  write(tab, "spice")
  write(tab, "scarf")
  tab.press("up")
  tab.click("Erase")
  expect text_of(tab, "li .word") == "SPICE"
  tab.click("Undo")
  expect text_of(tab, "li .word") == "SPICE | SCARF"
  tab.click("Undo")
  tab.click("Undo")
  expect text_of(tab, "li .word") == "" and selected_number(tab) == "1"
  expect tab.is_disabled("Undo")
}

test "Undo doesn't reach from one ball into another" {
  tab = open_tab("/")
  write(tab, "spice")
  tab.click("Gentle")
  expect tab.is_enabled("Undo")
  tab.click("Tricky")
  expect tab.is_disabled("Undo")
}
