import test_tabs { css, open_blank_tab, open_tab }
import ./page_helpers { flat_view }
import ./shape { faces }

with test_tabs

test "a click on the flat view selects that face" {
  drawing = flat_view(open_tab("/"))
  expect faces.filter(face => drawing.tint(face) != :paper) == [0]
  drawing.click(7)
  expect faces.filter(face => drawing.tint(face) != :paper) == [7]
  expect drawing.tint(7) == :amber
}

test "the rules open and close, and typing doesn't reach the game behind them" {
  tab = open_tab("/")
  tab.click("How to play")
  expect tab.has_text(css("dialog"), "any of the 4,269 listed words")
  tab.press("s")
  tab.click("Play")
  expect tab.count(css("dialog")) == 0 and tab.value("Word") == ""
}

test "the page fits phones, tablets and laptops, with the field on the first screen" {
  (width, height) = each((320, 640), (390, 760), (850, 700), (1366, 640))
  tab = open_blank_tab()
  tab.add_touch_screen()
  tab.resize(width, height)
  tab.visit("/")
  field = tab.bounding_box("Word")
  expect not tab.overflows_horizontally(css("html")) and field.y + field.height < F64(height)
}

test "nothing that a player does makes the page panic" {
  set_time_limit(120s)
  open_tab("/").run_random_steps(80)
}
