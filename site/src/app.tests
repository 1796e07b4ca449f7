import test_tabs { open_tab }
import ./page_helpers { flat_view }
import ./shape { faces }

with test_tabs

test "a click on the flat view selects that face" {
  drawing = flat_view(open_tab("/"))
  expect faces.filter(face => drawing.tint(face) != :paper) == [0]
  drawing.click(7)
  expect faces.filter(face => drawing.tint(face) != :paper) == [7]
  expect drawing.tint(7) == :amber
}
