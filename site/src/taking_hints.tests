// Hints, as a player sees them. Faces count from 0 here, and from 1 on the page.
import test_tabs { css, open_tab }
import ./page_helpers { hint_on, letters_on, messages, pick, text_of, write, write_on }

with test_tabs

test "hints replace a wrong word, one letter at a time, until the face is right" {
  tab = open_tab("/")
  write(tab, "juice")
  tab.click("Hint")
  expect tab.is_visible("JUICE clashed with the hint, and was erased.") and tab.is_disabled("Undo")
  expect tab.attribute(css("[aria-current=true]"), "aria-description")
    == "Around it: S, blank, I, C, blank"
  tab.click("Hint")
  tab.click("Hint")
  expect text_of(tab, "#advice") == "The letters here already spell SPICE."
  expect tab.is_disabled("Hint") and tab.is_disabled("Erase")
}

test "a hint clears the field, so that typed letters don't cover it" {
  tab = open_tab("/")
  tab.type("Word", "twi")
  tab.click("Hint")
  expect tab.value("Word") == "" and letters_on(tab, 0) == "S.IC." and messages(tab) == []
}

test "a hint turns a clue's answer that lies the wrong way round" {
  tab = open_tab("/?level=tricky&ball=2")
  write_on(tab, 0, "canal")
  write_on(tab, 5, "steel")
  expect (letters_on(tab, 0), letters_on(tab, 5)) == ("CANAL", "LSTEE")
  hint_on(tab, 0)
  expect (letters_on(tab, 0), letters_on(tab, 5)) == ("ANACL", "LSTEE")
  expect messages(tab) == ["CANAL was turned to fit the hint."] and tab.is_disabled("Undo")
}

test "a wrong word that clashes with a turned one is erased" {
  tab = open_tab("/?level=tricky&ball=2")
  write_on(tab, 0, "canal")
  write_on(tab, 4, "peace")
  hint_on(tab, 0)
  expect letters_on(tab, 0) == "ANACL" and text_of(tab, "li .word") == "CANAL"
  expect messages(tab)
    == ["CANAL was turned to fit the hint.", "PEACE clashed with the hint, and was erased."]
}

test "a turned word turns the next, and they share a message" {
  tab = open_tab("/?level=tricky&ball=1")
  write_on(tab, 1, "camel")
  write_on(tab, 6, "hotel")
  expect (letters_on(tab, 1), letters_on(tab, 6)) == ("AMELC", "ELHOT")
  hint_on(tab, 1)
  expect (letters_on(tab, 1), letters_on(tab, 6)) == ("ACLEM", "LETOH")
  expect messages(tab) == ["CAMEL and HOTEL were turned to fit the hint."]
}

test "a hint's erased words share a message, and no message covers the field on a phone" {
  set_time_limit(120s)
  (width, height) = each((320, 640), (390, 760))
  tab = open_tab("/?level=tricky&ball=1")
  tab.resize(width, height)
  for (face, word) in [(1, "camel"), (2, "ceded"), (5, "therm"), (6, "beret"), (7, "bezel")] {
    write_on(tab, face, word)
  }

  hint_on(tab, 1)
  expect messages(tab) == [
    "CAMEL was turned to fit the hint.",
    "CEDED, THERM, BERET and BEZEL clashed with the hint, and were erased.",
  ]

  tab.scroll_by(css("html"), 0, -2000)
  for kind in ["info", "warning"] {
    expect not tab.bounding_box(css("[data-kind={kind}]")).overlaps(tab.bounding_box("Word"))
  }
}

test "a hint keeps a word that the ball can be closed with, though the hidden ball lacks it" {
  tab = open_tab("/?level=clueless&ball=1")
  write_on(tab, 8, "float")
  hint_on(tab, 11)
  expect messages(tab) == []
  expect letters_on(tab, 11) == "COTNA" and text_of(tab, "li .word") == "FLOAT | CANTO"
}

test "a hint that isn't the hidden ball's outlasts an erasure and a reload, and reaches other tabs" {
  set_time_limit(120s)
  tab = open_tab("/?level=clueless&ball=1")
  other = open_tab("/?level=clueless&ball=1")
  write_on(tab, 7, "heron")
  hint_on(tab, 1)
  expect text_of(tab, "li .word") == "GUILE | HALAL | HERON" and letters_on(other, 1) == "UILEG"
  pick(other, 7)
  other.click("Erase")
  tab.reload()
  expect text_of(tab, "li .word") == "GUILE" and letters_on(tab, 6) == "LALA."
  hint_on(tab, 6)
  expect text_of(tab, "li .word") == "GUILE | HALAL" and tab.is_disabled("Hint")
}

test "a word that no closed ball has stays until a hint clashes with it" {
  tab = open_tab("/?level=clueless&ball=1")
  write_on(tab, 8, "float")
  write_on(tab, 0, "tunic")
  hint_on(tab, 11)
  expect text_of(tab, "li .word") == "TUNIC | FLOAT | CANTO" and messages(tab) == []
  expect tab.is_disabled("Hint")
  hint_on(tab, 0)
  expect letters_on(tab, 0) == "UMCI." and text_of(tab, "li .word") == "FLOAT | CANTO"
  expect messages(tab) == ["TUNIC clashed with the hint, and was erased."]
}

test "with no word written, hints come from the hidden ball" {
  tab = open_tab("/?level=clueless&ball=1")
  hint_on(tab, 11)
  expect letters_on(tab, 11) == "CO.NA"
  hint_on(tab, 11)
  expect letters_on(tab, 11) == "CORNA" and text_of(tab, "li .word") == "ACORN"
}
