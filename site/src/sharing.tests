// Sharing progress, as a player sees it. Faces count from 0 here, and from 1 on the page.
import test_tabs { BrowserTab, css, open_blank_tab, open_tab }
import ./page_helpers { hint_on, messages, pick, text_of, write, write_on }

with test_tabs

// Returns the link that's copied, from its path on.
fn share(tab: BrowserTab) -> Text {
  tab.click("Share progress")
  (tab.copied() else "").strip_prefix("https://page.test") else panic("just a link is copied")
}

// Tricky 2, with CANAL and COAST on the first two faces, and the hint M on the third.
const sample_link = "/?level=tricky&ball=2&p=CANAL8COAST3000000000000000000000000000000000000000000000000000000000000000000000000M0000000000000000022f145ae"

test "Share progress copies the ball's link with the progress at its end, and says so" {
  tab = open_tab("/?level=tricky&ball=2")
  write_on(tab, 0, "canal")
  write_on(tab, 1, "coast")
  hint_on(tab, 2)
  expect share(tab) == sample_link
  expect messages(tab).has("A link to your progress has been copied.")
}

test "a hint is enough to share, and the longest link is within 200 characters of the page's" {
  tab = open_tab("/?level=clueless&ball=9999")
  tab.click("Hint")
  expect share(tab).size <= "/".size + 200
}

test "sharing changes nothing in the game, the address or what's saved" {
  tab = open_tab("/?level=tricky&ball=2")
  write_on(tab, 8, "earth")
  pick(tab, 3)
  tab.type("Word", "lau")
  before = (text_of(tab, "main"), tab.address(), tab.stored(:local, "shelf"))
  _ = share(tab)
  expect (text_of(tab, "main"), tab.address(), tab.stored(:local, "shelf")) == before
  expect tab.value("Word") == "LAU" and tab.is_enabled("Undo")
}

test "Share progress is in sight on a phone, and is enabled once a word is written" {
  tab = open_blank_tab()
  if each(true, false) { tab.add_touch_screen() }
  tab.resize(320, 640)
  tab.visit("/")
  button = tab.bounding_box("Share progress")
  expect 0.0 <= button.x <= 320.0 - button.width and 0.0 <= button.y <= 640.0 - button.height
  expect button.y == tab.bounding_box("Start over").y
  boxes = tab.bounding_boxes(css("header button, hgroup, #ball-number, main"))
  expect boxes.filter(box => box.overlaps(button)) == [button]

  expect tab.is_disabled("Share progress")
  tab.type("Word", "spice")
  expect tab.is_disabled("Share progress")
  tab.press("enter")
  expect tab.is_enabled("Share progress")
  tab.click("Undo")
  expect tab.is_disabled("Share progress")
}

type RefusingCopier {}

RefusingCopier is Copier {
  fn write(self, _text: Str) -> Copier.write { :refused }
}

test "if the browser won't copy, a message gives the whole link, and it fits a phone"
    with Copier = RefusingCopier {} {
  tab = open_tab("/?level=tricky&ball=2")
  tab.resize(320, 640)
  write_on(tab, 0, "canal")
  write_on(tab, 1, "coast")
  hint_on(tab, 2)
  tab.click("Share progress")
  expect messages(tab)
    .has("This browser wouldn't copy the link, which is https://page.test{sample_link}")
  message = css("[data-kind=error]")
  box = tab.bounding_box(message)
  expect 0.0 <= box.x <= 320.0 - box.width and not tab.overflows_horizontally(message)
}
