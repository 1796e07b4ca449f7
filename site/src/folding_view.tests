import test_tabs { BrowserTab, TestColor, css, open_tab, wait }
import ./page_helpers { answers, drawing_of, flat_view, selected_number, text_of, write }

with test_tabs

const stage = "Turn the ball with the arrow keys"

test "finished neighbors fold up, and an erased word lays them flat again" {
  tab = open_tab("/")
  write(tab, answers[0])
  expect tab.name_of(css("#folding")) == "The ball, with 0 of its 11 hinges folded"
  write(tab, answers[1])
  expect tab.name_of(css("#folding")) == "The ball, with 1 of its 11 hinges folded"
  wait(3s)

  // Face 7 hangs on face 2, and so has been lifted from where it lay.
  folded = drawing_of(tab, "folding", folds_for([0, 1]), seated)
  expect folded.faces_tinted(:colored) == [0, 1] and folded.faces_tinted(:nothing) == []
  expect drawing_of(tab, "folding", flat, seated).faces_tinted(:nothing) != []

  tab.press("up")
  tab.click("Erase")
  wait(3s)
  unfolded = drawing_of(tab, "folding", flat, seated)
  expect unfolded.faces_tinted(:colored) == [0] and unfolded.faces_tinted(:nothing) == []
}

test "a drag turns the model and selects nothing, and a click then finds the face where it is" {
  tab = open_tab("/")
  tab.point_at(stage, 300.0, 250.0)
  tab.pointer_down()
  tab.point_at(stage, 500.0, 280.0)
  wait(1s)
  tab.pointer_up()
  expect selected_number(tab) == "1"

  turned = drawing_of(tab, "folding", flat, seated.moved(1.6, 0.24))
  turned.click(11)
  expect turned.faces_tinted(:amber) == [11] and flat_view(tab).faces_tinted(:amber) == [11]
}

test "Enter writes a word that was typed before the model was dragged" {
  tab = open_tab("/")
  tab.type("Word", "spice")
  tab.point_at(stage, 300.0, 250.0)
  tab.pointer_down()
  tab.point_at(stage, 500.0, 280.0)
  tab.pointer_up()
  expect text_of(tab, "#advice") == "SPICE fits. Press Enter to write it."
  tab.press("enter")
  expect text_of(tab, "li .word") == "SPICE"
}

test "a touch that's interrupted selects nothing, and the next tap works" {
  tab = open_tab("/")
  center = drawing_of(tab, "folding", flat, seated).scene.panel_of(4).center
  tab.finger_down(stage, center.x, center.y)
  tab.cancel_touch()
  expect selected_number(tab) == "1"
  tab.finger_down(stage, center.x, center.y)
  tab.finger_up()
  expect selected_number(tab) == "5" and not tab.is_focused("Word")
}

test "the arrow keys turn the model, at once if the player wants less motion" {
  tab = open_tab("/")
  tab.set_reduced_motion(true)
  tab.press_in(stage, "left")
  tab.press("left")
  wait(100ms)
  expect drawing_of(tab, "folding", flat, seated.moved(-0.7, 0.0)).faces_tinted(:paper).size == 11
}

// The colors along a line across the middle of the canvas.
fn glimpse(tab: BrowserTab) -> List<TestColor> {
  box = tab.bounding_box(css("#folding"))
  List.filled_by(
    9,
    step => tab.color_at(css("#folding"), box.width / 2.0 + 30.0 * F64(step - 4), box.height / 2.0),
  )
}

fn open_closed_ball() -> BrowserTab {
  tab = open_tab("/")
  tab.set_frame_rate(10)
  for answer in answers[..10] { write(tab, answer) }
  wait(4s)
  tab
}

test "the closed ball spins until it's touched, and the next one lies as the first did" {
  set_time_limit(120s)
  tab = open_closed_ball()
  spinning = glimpse(tab)
  wait(1s)
  expect glimpse(tab) != spinning
  tab.finger_down(stage, 5.0, 50.0)
  tab.finger_up()
  still = glimpse(tab)
  wait(1s)
  expect glimpse(tab) == still

  tab.click("Make another")
  wait(4s)
  expect drawing_of(tab, "folding", flat, seated).faces_tinted(:paper).size == 11
}

// SPICE is underneath, and AISLE is already selected but has spun out of sight.
test "picking a clue turns the ball to show its face" {
  set_time_limit(120s)
  word = each("SPICE", "AISLE")
  tab = open_closed_ball()
  tab.click(css("li button", showing: word))
  wait(4s)

  // A tap in the middle would select another face, if another were there.
  box = tab.bounding_box(stage)
  tab.finger_down(stage, box.width / 2.0, box.height / 2.0)
  tab.finger_up()
  expect text_of(tab, "[aria-current=true] .word") == word
}
