// Which ball an address opens, and what becomes of one whose ball or progress is garbled.
import test_tabs { css, open_tab }
import ./page_helpers {
  ball_shown, browser_behind_its_link, browser_with_work, lying, messages, sample_link, text_of,
  write,
}
import ./shape { faces }

with test_tabs

test "a link opens its ball" {
  tab = open_tab("/?level=clueless&ball=9999")
  expect ball_shown(tab) == "Clueless | Ball 9999"
  expect text_of(tab, "#clue") == "1 Any word that fits" and tab.is_disabled("Next ball")
}

// The page's search runs as JavaScript, and the one in puzzle.tests doesn't.
test "a link gives the same ball in the browser, whichever was played there last" {
  (link, letters) = each(
    (
      "/?level=gentle&ball=4321",
      ".J.G. .N.R. J...N .N..R GRE.. ..R.N ...SI .RI.. ...T. E...L R.L.. ..T.S",
    ),
    (
      "/?level=tricky&ball=7",
      "N.... N.... ..... ..... ..... ...D. .D... ...E. ....A ..A.. ..... ...E.",
    ),
    (
      "/?level=clueless&ball=9999",
      ".U.ET ..LAM UM.T. ..ART ETA.S TS.G. LGR.. .A.LE ATE.. AR.ES ..SNR NE.L.",
    ),
  )
  tab = open_tab("/")
  write(tab, "spice")
  tab.visit(link)
  expect lying(tab, faces).join(" ") == letters
}

test "other things in the address don't make a link garbled" {
  tab = open_tab("/?from=mail")
  expect ball_shown(tab) == "Gentle | Ball 1" and messages(tab) == []
  tab.visit("/?level=tricky&ball=7&from=mail")
  expect ball_shown(tab) == "Tricky | Ball 7" and messages(tab) == []
}

test "a ball's number may have zeros in front, and the first of two levels or balls counts" {
  tab = open_tab(
    each(
      "/?level=tricky&ball=007",
      "/?level=tricky&ball=7&ball=8",
      "/?level=tricky&level=gentle&ball=7",
    )
  )
  expect ball_shown(tab) == "Tricky | Ball 7" and messages(tab) == []
}

test "in a new browser, a garbled link opens Gentle 1, says so, and corrects the address" {
  set_time_limit(120s)
  tab = open_tab(
    each(
      "/?level=tricky&ball=7.",
      "/?level=Tricky&ball=7",
      "/?level=tricky&ball=10000",
      "/?level=tricky",
      "/?ball=7",
      "/?level=impossible&ball=0",
    )
  )
  expect messages(tab) == ["The link's ball couldn't be read, so this is Gentle ball 1."]
  expect ball_shown(tab) == "Gentle | Ball 1" and tab.address() == "/?level=gentle&ball=1"
  tab.reload()
  expect messages(tab) == []
}

test "whatever its level and ball, a link opens the ball that it names or says that it couldn't" {
  set_time_limit(240s)
  level = each("", "level=tricky", "level", "level=TRICKY", "level=tricky)", "level=%ff")
  tab = open_tab("/?level=gentle&ball=2")
  tab.click("Clueless")
  tab.click("Hint")
  saved = tab.stored(:local, "shelf")
  for ball in [
    "", "ball=7", "ball=", "ball=0", "ball=-7", "ball=7%20", "ball=99999999999999999999",
  ] {
    link = "/?{level}&{ball}"
    tab.visit(link)
    expected: (Text, Text, List<Text>) = match (level, ball) {
      ("level=tricky", "ball=7") => ("Tricky | Ball 7", link, [])
      ("", "") => ("Clueless | Ball 2", link, [])
      else => (
        "Clueless | Ball 2",
        "/?level=clueless&ball=2",
        ["The link's ball couldn't be read, so this is Clueless ball 2."],
      )
    }

    expect (ball_shown(tab), tab.address(), messages(tab)) == expected
    expect tab.stored(:local, "shelf") == saved
  }
}

test "a link whose ball is garbled has its progress ignored, even on the ball that it came from" {
  set_time_limit(120s)
  (tab, link) = browser_behind_its_link()
  saved = tab.stored(:local, "shelf")
  tab.visit(link.replace("ball=2", "ball=2x"))
  expect messages(tab) == ["The link's ball couldn't be read, so this is Tricky ball 2."]
  expect text_of(tab, "li .word") == "CANAL" and tab.count(css("dialog")) == 0
  expect tab.address() == "/?level=tricky&ball=2" and tab.stored(:local, "shelf") == saved
}

const unreadable = "The progress in this link couldn't be read."

test "a link whose progress is cut short or garbled opens the plain ball, and says so" {
  set_time_limit(120s)
  link = each(
    "{sample_link[..sample_link.size - 3]}",
    sample_link.replace("COAST", "ROAST"),
    "/?level=tricky&ball=2&p=%ff%",
    "/?level=tricky&ball=2&p=",
    "/?level=tricky&ball=2&p",
  )
  tab = open_tab(link)
  expect messages(tab) == [unreadable] and tab.is_disabled("Start over")
  expect lying(tab, faces).join(" ")
    == "....L ..T.. ...E. ...G. ..... L.... T.... ..... .E... .G... ..... ....."
}

test "a link whose progress is cut short leaves the browser's own game" {
  set_time_limit(120s)
  tab = browser_with_work()
  before = (lying(tab, faces), tab.stored(:local, "shelf"))
  tab.visit(sample_link[..sample_link.size - 3])
  expect messages(tab) == [unreadable] and tab.count(css("dialog")) == 0
  expect (lying(tab, faces), tab.stored(:local, "shelf")) == before
}

test "progress with a full stop at its end isn't read, and leaves the address" {
  set_time_limit(120s)
  (tab, link) = browser_behind_its_link()
  tab.visit("{link}.")
  expect text_of(tab, "li .word") == "CANAL" and tab.count(css("dialog")) == 0
  expect messages(tab) == [unreadable] and tab.address() == "/?level=tricky&ball=2"
}
