// Hints, as a player sees them. Faces count from 0 here, and from 1 on the page.
import test_tabs { open_tab }
import ./page_helpers { hint_on, letters_on, write_on }

with test_tabs

test "a hint turns a clue's answer that lies the wrong way round" {
  tab = open_tab("/?level=tricky&ball=2")
  write_on(tab, 0, "canal")
  write_on(tab, 5, "steel")
  expect (letters_on(tab, 0), letters_on(tab, 5)) == ("CANAL", "LSTEE")
  hint_on(tab, 0)
  expect (letters_on(tab, 0), letters_on(tab, 5)) == ("ANACL", "LSTEE")
}
