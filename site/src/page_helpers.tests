import test_tabs { BrowserTab, TestColor, css, open_tab }
import vectors { vec2 }
import ./camera { Camera, overhead }
import ./net { Folds, flat }
import ./scene { Pixel, Scene }
import ./shape { Face, faces }
import ./thread { dot_radius, threads_of }

pub const answers = [
  "SPICE", "SCARF", "PROOF", "CRIME", "MAGIC", "NIECE", "TREAD", "ORDER", "CORAL", "AISLE", "REIGN",
  "TEASE",
]

// Tricky 2, with CANAL and COAST on the first two faces, and the hint M on the third.
pub const sample_link = "/?level=tricky&ball=2&p=CANAL8COAST3000000000000000000000000000000000000000000000000000000000000000000000000M0000000000000000022f145ae"

// A large window makes a letter's strokes several pixels wide.
pub fn open_large() -> BrowserTab {
  tab = open_tab("/")
  tab.resize(1800, 1200, pixel_ratio: 2.0)
  tab.set_reduced_motion(true)
  tab
}

pub fn write(tab: BrowserTab, word: Str) {
  tab.type("Word", word)
  tab.press("enter")
}

pub fn text_of(tab: BrowserTab, selector: Str) -> Text { tab.texts(css(selector)).join(" | ") }

pub fn ball_shown(tab: BrowserTab) -> Text { text_of(tab, "[aria-pressed=true], #ball-number") }

pub fn selected_number(tab: BrowserTab) -> Text { text_of(tab, "#clue .pentagon") }

// The face's row in the list, or a part of that row.
pub fn row_of(face: Face, part: Str = "button") -> Text { css("li:nth-child({face + 1}) {part}") }

pub fn pick(tab: BrowserTab, face: Face) { tab.press_in(row_of(face), "enter") }

pub fn write_on(tab: BrowserTab, face: Face, word: Str) {
  pick(tab, face)
  write(tab, word)
}

pub fn hint_on(tab: BrowserTab, face: Face) {
  pick(tab, face)
  tab.click("Hint")
}

// This has its own game on the sample's ball, and on Gentle 1.
pub fn browser_with_work() -> BrowserTab {
  tab = open_tab("/")
  write(tab, "spice")
  tab.visit("/?level=tricky&ball=2")
  hint_on(tab, 11)
  write_on(tab, 8, "earth")
  tab
}

// Returns the link that's copied, from its path on.
pub fn share(tab: BrowserTab) -> Text {
  tab.click("Share progress")
  (tab.copied() else "").strip_prefix("https://page.test") else panic("just a link is copied")
}

// This has CANAL on Tricky 2, and comes with a link that has COAST as well.
pub fn browser_behind_its_link() -> (BrowserTab, Text) {
  tab = open_tab("/?level=tricky&ball=2")
  write_on(tab, 0, "canal")
  write_on(tab, 1, "coast")
  link = share(tab)
  tab.click("Undo")
  (tab, link)
}

// Each toast's text, without its Dismiss button, in alphabetical order.
pub fn messages(tab: BrowserTab) -> List<Text> {
  tab.texts(css("[data-kind]")).map(text => text.replace(" ×", "")).sorted()
}

// The face's letters as the list gives them, with a dot for a blank.
pub fn letters_on(tab: BrowserTab, face: Face) -> Text {
  said = tab.attribute(row_of(face), "aria-description") else panic("each row has one")
  said.replace("Around it: ", "").replace("blank", ".").replace(", ", "")
}

pub fn lying(tab: BrowserTab, chosen: [Face]) -> List<Text> {
  chosen.map(face => letters_on(tab, face))
}

// One of the page's canvases, with where things should be on it.
pub data Drawing { tab: BrowserTab, target: Text, size: Pixel, scene: Scene }

pub fn drawing_of(tab: BrowserTab, id: Str, folds: Folds, camera: Camera) -> Drawing {
  target = css("#{id}")
  box = tab.bounding_box(target)
  size = vec2(box.width, box.height)
  Drawing { tab, target, size, scene: Scene(folds, camera, size) }
}

pub fn flat_view(tab: BrowserTab) -> Drawing { drawing_of(tab, "flat", flat, overhead) }

pub fn Drawing.color_at(self, pixel: Pixel) -> TestColor {
  @tab.color_at(@target, pixel.x, pixel.y)
}

pub fn Drawing.click(self, face: Face) {
  center = @scene.panel_of(face).center
  @tab.point_at(@target, center.x, center.y)
  @tab.pointer_down()
  @tab.pointer_up()
}

pub type Tint = paper | amber | red | colored | nothing

// Looks near a corner, which is clear of the beads and the number, and that no thread crosses.
pub fn Drawing.tint(self, face: Face) -> Tint {
  panel = @scene.panel_of(face)
  dots = faces.flat_map(any_face => threads_of(any_face, @scene, @size)).flat_map(it => it.dots)
  spot = panel.corners
      .map(corner => panel.center.mix(corner, 0.72))
      .first_where(pixel => dots.all(dot => (dot - pixel).length() > dot_radius + 2.0))
    else panic("threads don't cross every corner")
  TestColor { r, g, b, a } = @color_at(spot)
  if a < 255 { return :nothing }
  if not (r >= g >= b) { return :colored }
  if r - g > 80 { :red } else if r - b > 70 { :amber } else { :paper }
}

pub fn Drawing.faces_tinted(self, tint: Tint) -> List<Face> {
  faces.filter(face => @tint(face) == tint)
}
