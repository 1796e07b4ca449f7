import test_tabs { open_tab }
import ./page_helpers { text_of, write }

with test_tabs

test "starting over asks first, and erases the words and the hints" {
  tab = open_tab("/")
  tab.click("Hint")
  write(tab, "spice")
  tab.click("Start over")
  tab.click("Cancel")
  expect text_of(tab, "li .word") == "SPICE"
  tab.click("Start over")
  tab.click("Erase them")
  expect tab.is_disabled("Undo")
  tab.reload()
  expect text_of(tab, "li .word") == "" and tab.is_disabled("Start over")
}
