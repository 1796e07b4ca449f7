// Sharing progress, as a player sees it. Faces count from 0 here, and from 1 on the page.
// Links that can't be read are in address.tests.
import test_tabs { BrowserTab, css, open_blank_tab, open_tab }
import ./page_helpers {
  answers, browser_behind_its_link, browser_with_work, hint_on, letters_on, lying, messages, pick,
  sample_link, selected_number, share, text_of, write, write_on,
}
import ./shape { faces }

with test_tabs

test "Share progress copies the ball's link with the progress at its end, and says so" {
  set_time_limit(120s)
  tab = open_tab("/?level=tricky&ball=2")
  write_on(tab, 0, "canal")
  write_on(tab, 1, "coast")
  hint_on(tab, 2)
  expect share(tab) == sample_link
  expect messages(tab).has("A link to your progress has been copied.")
}

test "a hint is enough to share, and the longest link is within 200 characters of the page's" {
  tab = open_tab("/?level=clueless&ball=9999")
  tab.click("Hint")
  expect share(tab).size <= "/".size + 200
}

test "sharing changes nothing in the game, the address or what's saved" {
  set_time_limit(120s)
  tab = open_tab("/?level=tricky&ball=2")
  write_on(tab, 8, "earth")
  pick(tab, 3)
  tab.type("Word", "lau")
  before = (text_of(tab, "main"), tab.address(), tab.stored(:local, "shelf"))
  _ = share(tab)
  expect (text_of(tab, "main"), tab.address(), tab.stored(:local, "shelf")) == before
  expect tab.value("Word") == "LAU" and tab.is_enabled("Undo")
}

test "Share progress is in sight on a phone, and is enabled once a word is written" {
  set_time_limit(120s)
  tab = open_blank_tab()
  if each(true, false) { tab.add_touch_screen() }
  tab.resize(320, 640)
  tab.visit("/")
  button = tab.bounding_box("Share progress")
  expect 0.0 <= button.x <= 320.0 - button.width and 0.0 <= button.y <= 640.0 - button.height
  expect button.y == tab.bounding_box("Start over").y
  boxes = tab.bounding_boxes(css("header button, hgroup, #ball-number, main"))
  expect boxes.filter(box => box.overlaps(button)) == [button]

  expect tab.is_disabled("Share progress")
  tab.type("Word", "spice")
  expect tab.is_disabled("Share progress")
  tab.press("enter")
  expect tab.is_enabled("Share progress")
  tab.click("Undo")
  expect tab.is_disabled("Share progress")
}

type RefusingCopier {}

RefusingCopier is Copier {
  fn write(self, _text: Str) -> Copier.write { :refused }
}

test "if the browser won't copy, a message gives the whole link, and it fits a phone"
    with Copier = RefusingCopier {} {
  set_time_limit(120s)
  tab = open_tab("/?level=tricky&ball=2")
  tab.resize(320, 640)
  write_on(tab, 0, "canal")
  write_on(tab, 1, "coast")
  hint_on(tab, 2)
  tab.click("Share progress")
  expect messages(tab)
    .has("This browser wouldn't copy the link, which is https://page.test{sample_link}")
  message = css("[data-kind=error]")
  box = tab.bounding_box(message)
  expect 0.0 <= box.x <= 320.0 - box.width and not tab.overflows_horizontally(message)
}

fn open_elsewhere(link: Str) -> BrowserTab { open_tab(link, browser: "second") }

// People keep links, so this one has to go on working if the format changes.
test "a link brings up its words and hints, and moves from there are saved" {
  set_time_limit(120s)
  tab = open_elsewhere(sample_link)
  expect lying(tab, [0, 1, 2]) == ["ANACL", "ASTCO", "NOME."] and messages(tab) == []
  expect tab.name_of(css("#folding")) == "The ball, with 1 of its 11 hinges folded"
  expect selected_number(tab) == "3" and tab.is_disabled("Undo")
  write(tab, "lemon")
  expect letters_on(tab, 2) == "NOMEL"
  new_tab = open_elsewhere("/?level=tricky&ball=2")
  expect text_of(new_tab, "li .word") == "CANAL | COAST | LEMON"
  tab.reload()
  expect text_of(tab, "li .word") == "CANAL | COAST | LEMON" and tab.count(css("dialog")) == 0
  pick(new_tab, 2)
  new_tab.click("Erase")
  expect letters_on(new_tab, 2) == "NOME."
}

test "a link's progress outlasts a reload and a change of ball, before any move" {
  tab = open_elsewhere(sample_link)
  expect tab.address() == "/?level=tricky&ball=2"
  tab.reload()
  tab.click("Next ball")
  tab.click("Previous ball")
  expect share(tab) == sample_link
}

test "words lie as they were left, even where Enter would lay them better" {
  set_time_limit(120s)
  tab = open_tab("/?level=tricky&ball=39")
  write_on(tab, 0, "prune")
  tab.type("Word", "rural")
  tab.click("Turn")
  tab.click("Turn")
  tab.press("enter")
  second = open_elsewhere(share(tab))
  expect lying(second, [0, 1]) == ["RUNEP", "RURAL"] and text_of(second, "li .impossible") == "3"
  tab.click("Undo")
  expect text_of(tab, "li .word") == "PRUNE"
}

test "a hint that isn't the hidden ball's is shared, and a face that it finished has no word" {
  set_time_limit(120s)
  tab = open_tab("/?level=clueless&ball=1")
  write_on(tab, 1, "guile")
  hint_on(tab, 6)
  second = open_elsewhere(share(tab))
  expect lying(second, [1, 6]) == ["UILEG", "LALAH"]
  pick(second, 1)
  second.click("Erase")
  expect letters_on(second, 6) == ".ALAH"
}

test "a link has the word that was written on a ring of two, and no typed letters" {
  set_time_limit(120s)
  tab = open_tab("/?level=tricky&ball=2")
  write_on(tab, 8, "earth")
  pick(tab, 3)
  tab.type("Word", "lau")
  second = open_elsewhere(share(tab))
  expect letters_on(second, 8) == "HEART" and text_of(second, "li .word") == "EARTH"
  expect second.value("Word") == "" and selected_number(second) == "1"
  expect tab.value("Word") == "LAU"
}

test "a closed ball is shared with its hint, and Challenge a friend still gives the plain link" {
  set_time_limit(120s)
  tab = open_tab("/")
  tab.click("Hint")
  for answer in answers[..10] { write(tab, answer) }
  second = open_elsewhere(share(tab))
  for closed in [tab, second] {
    expect text_of(closed, ".finale p") == "Gentle ball 1, closed with 1 hint."
    closed.set_clipboard("")
    closed.click("Challenge a friend")
    expect (closed.copied() else "").ends_with("/?level=gentle&ball=1")
  }
}

test "a link that's declined leaves the browser's own game" {
  set_time_limit(120s)
  tab = browser_with_work()
  before = (lying(tab, faces), tab.stored(:local, "shelf"))
  tab.visit(sample_link)
  tab.reload()
  tab.click("Keep mine")
  tab.visit(sample_link)
  tab.press("escape")
  expect (lying(tab, faces), tab.stored(:local, "shelf")) == before
  tab.reload()
  expect tab.count(css("dialog")) == 0
}

test "a link that's accepted replaces that ball's game in every tab, and no other ball's" {
  set_time_limit(120s)
  earlier = browser_with_work()
  tab = open_tab(sample_link)
  tab.click("Use the link's")
  expect share(tab) == sample_link and selected_number(tab) == "3" and tab.is_disabled("Undo")
  expect text_of(earlier, "li .word") == "CANAL | COAST" and earlier.is_disabled("Undo")
  tab.visit("/?level=gentle&ball=1")
  expect text_of(tab, "li .word") == "SPICE"
}

test "the page asks even if a link only adds a word, and shows the browser's game meanwhile" {
  set_time_limit(120s)
  (tab, link) = browser_behind_its_link()
  tab.visit(link)
  expect tab.has_text(css("dialog"), "Replace your progress on this ball?")
  expect letters_on(tab, 0) == "CANAL"
  tab.click("Use the link's")
  expect lying(tab, [0, 1]) == ["ANACL", "ASTCO"]
  expect selected_number(tab) == "3" and tab.is_disabled("Undo")
}

test "a yes doesn't erase work that another tab saved unseen while the page was asking" {
  set_time_limit(120s)
  other = open_elsewhere("/?level=tricky&ball=2")
  write_on(other, 3, "laugh")
  tab = browser_with_work()
  tab.visit(sample_link)
  tab.store(:local, "shelf", other.stored(:local, "shelf"), is_heard: false)
  tab.click("Use the link's")
  expect text_of(tab, "li .word") == "LAUGH"
  expect messages(tab) == ["Another tab had changed this ball. It's up to date now, so try again."]
}

test "opening your own link asks nothing, and leaves Undo in the tab that shared it" {
  tab = open_tab("/")
  write(tab, "spice")
  new_tab = open_tab(share(tab))
  expect new_tab.count(css("dialog")) == 0 and text_of(new_tab, "li .word") == "SPICE"
  expect tab.is_enabled("Undo")
}

test "a link opens in a browser that can't save" {
  tab = open_blank_tab()
  tab.set_storage_full(true)
  tab.visit(sample_link)
  expect tab.address() == "/?level=tricky&ball=2"
  write(tab, "lemon")
  expect text_of(tab, "li .word") == "CANAL | COAST | LEMON"
}
