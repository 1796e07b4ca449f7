import test_tabs { BoundingBox, css, open_blank_tab, open_tab }
import ./page_helpers { flat_view, messages, text_of, write }
import ./shape { faces }

with test_tabs

test "the example in README.md goes as it says" {
  tab = open_tab("/?level=tricky&ball=2")
  expect text_of(tab, "#clue") == "1 Venetian street"
  write(tab, "canal")
  expect text_of(tab, "#clue") == "2 Where land meets sea"
  tab.type("Word", "coast")
  expect text_of(tab, "#advice") == "COAST fits. Press Enter to write it. CANAL would turn."
  tab.press("enter")
  expect messages(tab) == ["CANAL was turned to make room."]
  expect tab.name_of(css("#folding")) == "The ball, with 1 of its 11 hinges folded"
  expect text_of(tab, "#clue") == "3 Sour yellow fruit"
}

test "a click on the flat view selects that face" {
  drawing = flat_view(open_tab("/"))
  expect faces.filter(face => drawing.tint(face) != :paper) == [0]
  drawing.click(7)
  expect faces.filter(face => drawing.tint(face) != :paper) == [7]
  expect drawing.tint(7) == :amber
}

test "the rules open and close, and typing doesn't reach the game behind them" {
  tab = open_tab("/")
  tab.click("How to play")
  expect tab.has_text(css("dialog"), "any of the 4,279 listed words")
  expect tab.has_text(css("dialog"), "from the closed ball that has the most of your words")
  expect tab.has_text(css("dialog"), "Written words turn to make room")
  expect tab.has_text(css("dialog"), "Share progress copies a link")
  tab.press("s")
  tab.click("Play")
  expect tab.count(css("dialog")) == 0 and tab.value("Word") == ""
}

test "the page fits phones, tablets and laptops, with the field on the first screen" {
  (width, height) = each((320, 640), (390, 760), (850, 700), (1366, 640))
  tab = open_blank_tab()
  tab.add_touch_screen()
  tab.resize(width, height)
  tab.visit("/")
  field = tab.bounding_box("Word")
  expect not tab.overflows_horizontally(css("html")) and field.y + field.height < F64(height)
}

test "the flat view's caption is clear of its letters, in a window of any shape" {
  set_time_limit(120s)
  tab = open_tab("/")
  for width in [320, 390, 600, 844, 1024, 1366] {
    for height in [390, 640, 700, 800, 1100] {
      tab.resize(width, height)
      canvas = tab.bounding_box(css("#flat"))
      caption = tab.bounding_box(css(".flat-view .caption"))
      covered = flat_view(tab).scene.panels.flat_map(panel => panel.beads).count(bead => {
        (x, y) = (canvas.x + bead.center.x - bead.radius, canvas.y + bead.center.y - bead.radius)
        caption.overlaps(BoundingBox { x, y, width: 2.0 * bead.radius, height: 2.0 * bead.radius })
      })

      expect (width, height, covered) == (width, height, 0)
    }
  }
}

test "nothing that a player does makes the page panic" {
  set_time_limit(480s)
  open_tab("/").run_random_steps(80)
}
