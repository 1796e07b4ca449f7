import test_tabs { css, open_tab }
import ./page_helpers { answers, flat_view, text_of, write, write_on }

with test_tabs

// The starting letters are such that the tenth word also finishes the last two faces.
test "a ball is played until it closes, and is shared" {
  tab = open_tab("/")
  for answer in answers[..9] { write(tab, answer) }
  expect text_of(tab, ".finale p") == ""
  write(tab, answers[9])
  expect text_of(tab, ".finale p") == "Gentle ball 1, closed with no hints."
  expect text_of(tab, "li .word") == answers.join(" | ")
  expect tab.name_of(css("#folding")) == "The ball, with 11 of its 11 hinges folded"
  expect flat_view(tab).faces_tinted(:colored).size == 12

  tab.click("Challenge a friend")
  copied = tab.copied() else ""
  expect copied.starts_with("Twelve Words Make a Ball. Gentle ball 1, closed with no hints: http")
  expect copied.ends_with("/?level=gentle&ball=1")

  tab.click("Make another")
  expect text_of(tab, "#ball-number") == "Ball 2" and tab.is_visible("Word")
  expect tab.name_of(css("#folding")) == "The ball, with 0 of its 11 hinges folded"
}

test "the last ball offers a challenge, and no other ball" {
  set_time_limit(120s)
  tab = open_tab("/?level=gentle&ball=9999")
  words = ["RULER", "LARGE", "GRATE", "CLEAR", "SPELL", "PAUSE", "PEARL", "CHEER", "HEART", "SPACE"]
  for face, word in words { write_on(tab, face, word) }
  expect text_of(tab, ".finale p") == "Gentle ball 9999, closed with no hints."
  expect text_of(tab, ".finale button") == "Challenge a friend"
}

test "hints can close the ball, and are still counted after a reload" {
  tab = open_tab("/")
  for answer in answers[..9] { write(tab, answer) }
  tab.click("Hint")
  tab.click("Hint")
  tab.reload()
  expect text_of(tab, ".finale p") == "Gentle ball 1, closed with 2 hints."
}

test "typing doesn't disturb a closed ball" {
  tab = open_tab("/")
  for answer in answers[..10] { write(tab, answer) }
  tab.press("a")
  expect flat_view(tab).faces_tinted(:colored).size == 12
}
