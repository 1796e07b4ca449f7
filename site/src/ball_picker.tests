import test_tabs { BrowserTab, open_tab }
import ./page_helpers { letters_on, messages, text_of, write }
import ./shape { faces }

with test_tabs

test "a link opens its ball, and a broken link opens the first" {
  tab = open_tab("/?level=impossible&ball=0")
  expect text_of(tab, "[aria-pressed=true], #ball-number") == "Gentle | Ball 1"
  tab.visit("/?level=clueless&ball=9999")
  expect text_of(tab, "[aria-pressed=true], #ball-number") == "Clueless | Ball 9999"
  expect text_of(tab, "#clue") == "1 Any word that fits" and tab.is_disabled("Next ball")
}

fn ball_shown(tab: BrowserTab) -> Text { text_of(tab, "[aria-pressed=true], #ball-number") }

test "a garbled link says so, and the address becomes that of the ball that's shown" {
  set_time_limit(120s)
  tab = open_tab(
    each(
      "/?level=tricky&ball=7.",
      "/?level=Tricky&ball=7",
      "/?level=tricky&ball=10000",
      "/?level=tricky",
      "/?ball=7",
    )
  )
  expect messages(tab) == ["The link's ball couldn't be read, so this is Gentle ball 1."]
  expect ball_shown(tab) == "Gentle | Ball 1" and tab.address() == "/?level=gentle&ball=1"
  tab.reload()
  expect messages(tab) == []
}

test "other things in the address don't make a link garbled" {
  tab = open_tab("/?from=mail")
  expect ball_shown(tab) == "Gentle | Ball 1" and messages(tab) == []
  tab.visit("/?level=tricky&ball=7&from=mail")
  expect ball_shown(tab) == "Tricky | Ball 7" and messages(tab) == []
}

test "whatever its level and ball, a link opens the ball that it names or says that it couldn't" {
  set_time_limit(240s)
  level = each("", "level=tricky", "level", "level=TRICKY", "level=tricky)", "level=%ff")
  tab = open_tab("/?level=gentle&ball=2")
  tab.click("Clueless")
  tab.click("Hint")
  saved = tab.stored(:local, "shelf")
  for ball in [
    "", "ball=7", "ball=", "ball=0", "ball=-7", "ball=7%20", "ball=99999999999999999999",
  ] {
    link = "/?{level}&{ball}"
    tab.visit(link)
    expected: (Text, Text, List<Text>) = match (level, ball) {
      ("level=tricky", "ball=7") => ("Tricky | Ball 7", link, [])
      ("", "") => ("Clueless | Ball 2", link, [])
      else => (
        "Clueless | Ball 2",
        "/?level=clueless&ball=2",
        ["The link's ball couldn't be read, so this is Clueless ball 2."],
      )
    }

    expect (ball_shown(tab), tab.address(), messages(tab)) == expected
    expect tab.stored(:local, "shelf") == saved
  }
}

fn listed_letters(tab: BrowserTab) -> Text { faces.map(face => letters_on(tab, face)).join(" ") }

// The page's search runs as JavaScript, and the one in puzzle.tests doesn't.
test "a link gives the same ball in the browser, whichever was played there last" {
  (link, letters) = each(
    (
      "/?level=gentle&ball=4321",
      ".J.G. .N.R. J...N .N..R GRE.. ..R.N ...SI .RI.. ...T. E...L R.L.. ..T.S",
    ),
    (
      "/?level=tricky&ball=7",
      "N.... N.... ..... ..... ..... ...D. .D... ...E. ....A ..A.. ..... ...E.",
    ),
    (
      "/?level=clueless&ball=9999",
      ".U.ET ..LAM UM.T. ..ART ETA.S TS.G. LGR.. .A.LE ATE.. AR.ES ..SNR NE.L.",
    ),
  )
  tab = open_tab("/")
  write(tab, "spice")
  tab.visit(link)
  expect listed_letters(tab) == letters
}

test "starting over asks first" {
  tab = open_tab("/")
  write(tab, "spice")
  tab.click("Start over")
  tab.click("Cancel")
  expect text_of(tab, "li .word") == "SPICE"
  tab.click("Start over")
  tab.click("Erase them")
  expect tab.is_disabled("Undo")
  tab.reload()
  expect text_of(tab, "li .word") == "" and tab.is_disabled("Start over")
}
