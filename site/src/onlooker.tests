// Follows the page's camera, so that a test knows where things are on the folding view.
import test_tabs { BrowserTab, css, wait }
import ./camera { Camera, admiring_tilt, seated }
import ./folding_view { radians_per_pixel }
import ./net { Folds, flat, folds_for }
import ./page_helpers { Drawing, drawing_of, row_of }
import ./scene { camera_showing }
import ./shape { Face, face_count }

// The tab has to ask for less motion, as open_large's does, so that the camera is never on its way.
pub type Onlooker { pub readonly tab: BrowserTab, folds: Folds = flat, camera: Camera = seated }

// This is for a page that has just loaded, since only then is its camera in a known place.
pub fn Onlooker.new(take tab: BrowserTab, finished: [Face] = [], selected: Face = 0) -> Onlooker {
  var onlooker = Onlooker { tab }
  onlooker.follow(finished, selected)
  onlooker
}

// Call this after each move. The camera turns to the selected face, unless the ball has closed.
pub fn Onlooker.follow(edit self, finished: [Face], selected: Face) {
  @folds = folds_for(finished)
  if finished.size == face_count {
    @camera.tilt = admiring_tilt
  } else {
    @camera = camera_showing(selected, @folds, @camera)
  }
}

pub fn Onlooker.pick(edit self, face: Face) {
  @tab.click(row_of(face))
  @camera = camera_showing(face, @folds, @camera)
}

// Drags the model until it shows the face, since picking that would clear the field.
pub fn Onlooker.drag_to(edit self, face: Face) {
  goal = camera_showing(face, @folds, @camera)
  across = ((goal.turn - @camera.turn) / radians_per_pixel).round()
  down = ((goal.tilt - @camera.tilt) / radians_per_pixel).round()
  @tab.point_at(css("#folding"), 500.0, 400.0)
  @tab.pointer_down()
  @tab.point_at(css("#folding"), 500.0 + across, 400.0 + down)
  wait(1s)
  @tab.pointer_up()
  @camera = @camera.moved(across * radians_per_pixel, down * radians_per_pixel)
}

// Gives the folding view, once the latest change has been painted.
pub fn Onlooker.look(self) -> Drawing {
  wait(100ms)
  drawing_of(@tab, "folding", @folds, @camera)
}
