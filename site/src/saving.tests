// What the browser keeps, and how several tabs share it. A tab that's busy opening a ball can't be
// staged here, so test/two_tabs.py and test/busy_tab.py have those cases.
import json
import test_tabs { BrowserTab, open_blank_tab, open_tab }
import ./helpers { hidden_reading }
import ./page_helpers {
  answers, letters_on, messages, row_of, selected_number, text_of, write, write_on,
}
import ./shelf { SavedGame }

with test_tabs

test "each ball keeps its own words and hints, even after a reload" {
  tab = open_tab("/")
  write(tab, "spice")
  tab.click("Hint")
  tab.click("Hint")
  expect tab.is_disabled("Previous ball")
  tab.type("Word", "pro")
  tab.click("Next ball")
  expect text_of(tab, "li .word") == "" and tab.value("Word") == ""
  expect tab.address() == "/?level=gentle&ball=2"
  tab.visit("/")
  expect text_of(tab, "#ball-number") == "Ball 2"
  tab.click("Previous ball")
  expect text_of(tab, "li .word") == "SPICE | SCARF" and selected_number(tab) == "3"
}

// The page wrote this when a hint was saved as just its edge.
const older_save = `{"last_played":{"level":"clueless","number":1},"games":[{"id":{"level":"clueless","number":1},"revealed_edges":[29,27],"written":[{"word":[84,85,78,73,67],"way":{"start":1,"is_reversed":true}},null,null,null,null,null,null,null,null,null,null,null]}]}`

test "a game that an older page saved opens with the same words and hints" {
  tab = open_blank_tab()
  tab.store(:local, "shelf", older_save)
  tab.visit("/")
  expect letters_on(tab, 11) == "CORNA" and text_of(tab, "li .word") == "TUNIC | ACORN"
}

test "a saved word that isn't listed is dropped" {
  tab = open_tab("/")
  write(tab, "spice")
  write(tab, "scarf")
  saved = tab.stored(:local, "shelf") else panic("the game was saved")

  // The letters are saved as numbers, and this turns SPICE into SQICE.
  tab.store(:local, "shelf", saved.replace("83,80,73", "83,81,73"))
  expect text_of(tab, "li .word") == "SCARF"
}

test "the game can be played when nothing can be read or saved" {
  tab = open_blank_tab()
  if each(true, false) { tab.store(:local, "shelf", "nonsense") }
  tab.visit("/")
  tab.set_storage_full(true)
  write(tab, "spice")
  write(tab, "scarf")
  expect text_of(tab, "li .word") == "SPICE | SCARF"
}

test "words that couldn't be saved stay through a change of ball, and are saved once there's room" {
  tab = open_tab("/")
  write(tab, "spice")
  tab.set_storage_full(true)
  write(tab, "scarf")
  tab.click("Next ball")
  tab.click("Previous ball")
  write(tab, "proof")
  tab.set_storage_full(false)
  write(tab, "crime")
  tab.reload()
  expect text_of(tab, "li .word") == "SPICE | SCARF | PROOF | CRIME"
}

test "two tabs can play one ball, and neither undoes the other's words" {
  first = open_tab("/")
  second = open_tab("/")
  write(first, "spice")
  second.press_in("Word", "down")
  write(second, "scarf")
  expect text_of(first, "li .word") == "SPICE | SCARF" and first.is_disabled("Undo")
}

test "typed letters come back with the field, if another tab closes the ball and starts it over" {
  set_time_limit(120s)
  first = open_tab("/")
  first.type("Word", "slice")
  second = open_tab("/")
  for face in [0, 1, 3, 4, 5, 6, 7, 8, 9] { write_on(second, face, answers[face]) }
  expect not first.is_visible("Word")
  second.click("Start over")
  second.click("Erase them")
  expect first.value("Word") == "SLICE" and second.value("Word") == ""
  expect text_of(first, "#advice") == "SLICE fits. Press Enter to write it."
}

// A tab that's frozen, or in the back/forward cache, doesn't hear what other tabs save.
test "a tab that has been asleep doesn't erase the words that another wrote meanwhile" {
  other = open_tab("/", browser: "other")
  write(other, "spice")
  write(other, "scarf")
  tab = open_tab("/")
  tab.store(:local, "shelf", other.stored(:local, "shelf"), is_heard: false)
  tab.press_in("Word", "up")
  write(tab, "tease")
  expect text_of(tab, "li .word") == "SPICE | SCARF"
  expect tab.is_visible("Another tab had changed this ball. It's up to date now, so try again.")
  tab.press("enter")
  tab.reload()
  expect text_of(tab, "li .word") == "SPICE | SCARF | TEASE"
}

test "a tab that opens a ball catches up on a save that it never heard of" {
  other = open_tab("/", browser: "other")
  write(other, "spice")
  tab = open_tab("/?level=gentle&ball=2")
  tab.store(:local, "shelf", other.stored(:local, "shelf"), is_heard: false)
  tab.click("Previous ball")
  expect text_of(tab, "li .word") == "SPICE" and messages(tab) == []
}

fn saved_shelf(tab: BrowserTab) -> Shelf {
  json.decode<Shelf>(tab.stored(:local, "shelf") else panic("a game was saved"))
}

test "a change that was missed on another ball doesn't hold up this one" {
  tab = open_tab("/")
  write(tab, "spice")
  var shelf = saved_shelf(tab)
  shelf.games.push(SavedGame { ..shelf.games[0], id: PuzzleId { number: 2 } })
  tab.store(:local, "shelf", json.encode(shelf), is_heard: false)
  write(tab, "scarf")
  expect text_of(tab, "li .word") == "SPICE | SCARF"
  tab.click("Undo")
  tab.click("Undo")
  expect saved_shelf(tab).games == shelf.games[1..]
}

test "no control loses a word or a hint that its tab hasn't seen, on this ball or another" {
  set_time_limit(120s)
  controls: List<Text> = each(
    ["Write"],
    ["Erase", "Erase"],
    ["Erase", "Turn"],
    ["Undo"],
    ["Hint"],
    ["Next ball"],
    ["Start over", "Erase them"],
  )
  tab = open_tab("/")
  row = row_of(7)
  tab.click(row)
  write(tab, "delve")
  tab.click(row)
  tab.type("Word", "order")

  var shelf = saved_shelf(tab)
  puzzles = [Puzzle(PuzzleId { number: 1 }), Puzzle(PuzzleId { number: 2 })]
  shelf.games = puzzles.map(puzzle => {
    var written = copy shelf.resume(puzzle).written
    written[4] = hidden_reading(puzzle, 4)
    SavedGame { id: puzzle.id, revealed_edges: [29], written }
  })

  tab.store(:local, "shelf", json.encode(shelf), is_heard: false)
  for control in controls { tab.click(control) }
  for puzzle in puzzles {
    game = saved_shelf(tab).resume(puzzle)
    expect game.written[4] == hidden_reading(puzzle, 4) and game.hints[29] is not none
  }
}
