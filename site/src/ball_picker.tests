import json
import test_tabs { BrowserTab, css, open_blank_tab, open_tab }
import ./helpers { hidden_reading }
import ./page_helpers { letters_on, messages, text_of, write }
import ./puzzle { Puzzle }
import ./shape { faces }
import ./shelf { SavedGame, Shelf }

with test_tabs

test "each ball keeps its own words and hints, even after a reload" {
  tab = open_tab("/")
  write(tab, "spice")
  tab.click("Hint")
  tab.click("Hint")
  expect tab.is_disabled("Previous ball")
  tab.type("Word", "pro")
  tab.click("Next ball")
  expect text_of(tab, "li .word") == "" and tab.value("Word") == ""
  expect tab.address() == "/?level=gentle&ball=2"
  tab.visit("/")
  expect text_of(tab, "#ball-number") == "Ball 2"
  tab.click("Previous ball")
  expect text_of(tab, "li .word") == "SPICE | SCARF" and text_of(tab, "#clue .pentagon") == "3"
}

test "Undo doesn't reach from one ball into another" {
  tab = open_tab("/")
  write(tab, "spice")
  tab.click("Gentle")
  expect tab.is_enabled("Undo")
  tab.click("Tricky")
  expect tab.is_disabled("Undo")
}

test "a link opens its ball, and a broken link opens the first" {
  tab = open_tab("/?level=impossible&ball=0")
  expect text_of(tab, "[aria-pressed=true], #ball-number") == "Gentle | Ball 1"
  tab.visit("/?level=clueless&ball=9999")
  expect text_of(tab, "[aria-pressed=true], #ball-number") == "Clueless | Ball 9999"
  expect text_of(tab, "#clue") == "1 Any word that fits" and tab.is_disabled("Next ball")
}

fn ball_shown(tab: BrowserTab) -> Text { text_of(tab, "[aria-pressed=true], #ball-number") }

test "a garbled link says so, and the address becomes that of the ball that's shown" {
  set_time_limit(120s)
  tab = open_tab(
    each(
      "/?level=tricky&ball=7.",
      "/?level=Tricky&ball=7",
      "/?level=tricky&ball=10000",
      "/?level=tricky",
      "/?ball=7",
    )
  )
  expect messages(tab) == ["The link's ball couldn't be read, so this is Gentle ball 1."]
  expect ball_shown(tab) == "Gentle | Ball 1" and tab.address() == "/?level=gentle&ball=1"
  tab.reload()
  expect messages(tab) == []
}

test "other things in the address don't make a link garbled" {
  tab = open_tab("/?from=mail")
  expect ball_shown(tab) == "Gentle | Ball 1" and messages(tab) == []
  tab.visit("/?level=tricky&ball=7&from=mail")
  expect ball_shown(tab) == "Tricky | Ball 7" and messages(tab) == []
}

test "whatever its level and ball, a link opens the ball that it names or says that it couldn't" {
  set_time_limit(240s)
  level = each("", "level=tricky", "level", "level=TRICKY", "level=tricky)", "level=%ff")
  tab = open_tab("/?level=gentle&ball=2")
  tab.click("Clueless")
  tab.click("Hint")
  saved = tab.stored(:local, "shelf")
  for ball in [
    "", "ball=7", "ball=", "ball=0", "ball=-7", "ball=7%20", "ball=99999999999999999999",
  ] {
    link = "/?{level}&{ball}"
    tab.visit(link)
    expected: (Text, Text, List<Text>) = match (level, ball) {
      ("level=tricky", "ball=7") => ("Tricky | Ball 7", link, [])
      ("", "") => ("Clueless | Ball 2", link, [])
      else => (
        "Clueless | Ball 2",
        "/?level=clueless&ball=2",
        ["The link's ball couldn't be read, so this is Clueless ball 2."],
      )
    }

    expect (ball_shown(tab), tab.address(), messages(tab)) == expected
    expect tab.stored(:local, "shelf") == saved
  }
}

fn listed_letters(tab: BrowserTab) -> Text { faces.map(face => letters_on(tab, face)).join(" ") }

// The page's search runs as JavaScript, and the one in puzzle.tests doesn't.
test "a link gives the same ball in the browser, whichever was played there last" {
  (link, letters) = each(
    (
      "/?level=gentle&ball=4321",
      ".J.G. .N.R. J...N .N..R GRE.. ..R.N ...SI .RI.. ...T. E...L R.L.. ..T.S",
    ),
    (
      "/?level=tricky&ball=7",
      "N.... N.... ..... ..... ..... ...D. .D... ...E. ....A ..A.. ..... ...E.",
    ),
    (
      "/?level=clueless&ball=9999",
      ".U.ET ..LAM UM.T. ..ART ETA.S TS.G. LGR.. .A.LE ATE.. AR.ES ..SNR NE.L.",
    ),
  )
  tab = open_tab("/")
  write(tab, "spice")
  tab.visit(link)
  expect listed_letters(tab) == letters
}

test "starting over asks first" {
  tab = open_tab("/")
  write(tab, "spice")
  tab.click("Start over")
  tab.click("Cancel")
  expect text_of(tab, "li .word") == "SPICE"
  tab.click("Start over")
  tab.click("Erase them")
  expect tab.is_disabled("Undo")
  tab.reload()
  expect text_of(tab, "li .word") == "" and tab.is_disabled("Start over")
}

test "two tabs can play one ball, and neither undoes the other's words" {
  first = open_tab("/")
  second = open_tab("/")
  write(first, "spice")
  second.press_in("Word", "down")
  write(second, "scarf")
  expect text_of(first, "li .word") == "SPICE | SCARF" and first.is_disabled("Undo")
}

// A tab that's frozen, or in the back/forward cache, doesn't hear what other tabs save.
test "a tab that has been asleep doesn't erase the words that another wrote meanwhile" {
  other = open_tab("/", browser: "other")
  write(other, "spice")
  write(other, "scarf")
  tab = open_tab("/")
  tab.store(:local, "shelf", other.stored(:local, "shelf"), is_heard: false)
  tab.press_in("Word", "up")
  write(tab, "tease")
  expect text_of(tab, "li .word") == "SPICE | SCARF"
  expect tab.is_visible("Another tab had changed this ball. It's up to date now, so try again.")
  tab.press("enter")
  tab.reload()
  expect text_of(tab, "li .word") == "SPICE | SCARF | TEASE"
}

test "a change that was missed on another ball doesn't hold up this one" {
  tab = open_tab("/")
  write(tab, "spice")
  var shelf = saved_shelf(tab)
  shelf.games.push(SavedGame { ..shelf.games[0], id: PuzzleId { number: 2 } })
  tab.store(:local, "shelf", json.encode(shelf), is_heard: false)
  write(tab, "scarf")
  expect text_of(tab, "li .word") == "SPICE | SCARF"
  tab.click("Undo")
  tab.click("Undo")
  expect saved_shelf(tab).games == shelf.games[1..]
}

fn saved_shelf(tab: BrowserTab) -> Shelf {
  json.decode<Shelf>(tab.stored(:local, "shelf") else panic("a game was saved"))
}

test "no control loses a word or a hint that its tab hasn't seen, on this ball or another" {
  set_time_limit(120s)
  controls: List<Text> = each(
    ["Write"],
    ["Erase", "Erase"],
    ["Erase", "Turn"],
    ["Undo"],
    ["Hint"],
    ["Next ball"],
    ["Start over", "Erase them"],
  )
  tab = open_tab("/")
  row = css("li:nth-child(8) button")
  tab.click(row)
  write(tab, "delve")
  tab.click(row)
  tab.type("Word", "order")

  var shelf = saved_shelf(tab)
  puzzles = [Puzzle(PuzzleId { number: 1 }), Puzzle(PuzzleId { number: 2 })]
  shelf.games = puzzles.map(puzzle => {
    var written = copy shelf.resume(puzzle).written
    written[4] = hidden_reading(puzzle, 4)
    SavedGame { id: puzzle.id, revealed_edges: [29], written }
  })

  tab.store(:local, "shelf", json.encode(shelf), is_heard: false)
  for control in controls { tab.click(control) }
  for puzzle in puzzles {
    game = saved_shelf(tab).resume(puzzle)
    expect game.written[4] == hidden_reading(puzzle, 4) and game.hints[29] is not none
  }
}

test "a saved word that isn't listed is dropped" {
  tab = open_tab("/")
  write(tab, "spice")
  write(tab, "scarf")
  saved = tab.stored(:local, "shelf") else panic("the game was saved")

  // The letters are saved as numbers, and this turns SPICE into SQICE.
  tab.store(:local, "shelf", saved.replace("83,80,73", "83,81,73"))
  expect text_of(tab, "li .word") == "SCARF"
}

test "the game can be played when nothing can be read or saved" {
  tab = open_blank_tab()
  if each(true, false) { tab.store(:local, "shelf", "nonsense") }
  tab.visit("/")
  tab.set_storage_full(true)
  write(tab, "spice")
  write(tab, "scarf")
  expect text_of(tab, "li .word") == "SPICE | SCARF"
}

test "words that couldn't be saved stay through a change of ball, and are saved once there's room" {
  tab = open_tab("/")
  write(tab, "spice")
  tab.set_storage_full(true)
  write(tab, "scarf")
  tab.click("Next ball")
  tab.click("Previous ball")
  write(tab, "proof")
  tab.set_storage_full(false)
  write(tab, "crime")
  tab.reload()
  expect text_of(tab, "li .word") == "SPICE | SCARF | PROOF | CRIME"
}
