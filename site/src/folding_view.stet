// The view in which the net folds up, and which the player can turn.
import extra/gestures
import ./camera { admiring_tilt, seated }
import ./entry
import ./finale { Confetti }
import ./motion
import ./net { flat, folds_for }
import ./picture { Picture, face_under }
import ./play
import ./scene { camera_showing }

pub const radians_per_pixel = 0.008
const radians_per_key = 0.35
const spin_radians_per_second = 0.45
const coast_milliseconds = 220.0

// How far each hinge has folded, before its start and its end are eased.
var steady_folds = flat
var camera = seated
var camera_goal = seated
var is_spinning = false
var pointers = gestures.Pointers.new()
var flick = gestures.Flick.new()

live folds = motion.eased(@steady_folds)
live folds_goal = folds_for(play.board.finished_faces())

fn wants_less_motion() -> Bool { Window.matches_media("(prefers-reduced-motion: reduce)") }

task glide {
  run while @steady_folds != @folds_goal or @camera != @camera_goal or @is_spinning

  var last_frame = await Window.next_frame()
  loop {
    now = await Window.next_frame()

    // A hidden tab gets no frames, so a long gap counts as a short one.
    advance(min(now - last_frame, 100.0) / 1000.0)
    last_frame = now
  }
}

fn advance(seconds: F64) {
  if wants_less_motion() {
    (@steady_folds, @camera, @is_spinning) = (@folds_goal, @camera_goal, false)
    return
  }

  if @is_spinning {
    @camera_goal = @camera_goal.moved(spin_radians_per_second * seconds, 0.0)
  }

  @steady_folds = motion.advance_folds(@steady_folds, @folds_goal, seconds)
  @camera = motion.advance_camera(@camera, @camera_goal, seconds)
}

// A ball that's closing spins until it's touched, and one that's unfolding turns back to match the
// flat view. Otherwise the camera moves only as far as it must to show the selected face.
task aim_camera {
  restart on play.selection_count, @folds_goal

  is_changing_shape = @steady_folds != @folds_goal
  @is_spinning = play.is_closed and is_changing_shape
  if @is_spinning {
    @camera_goal.tilt = admiring_tilt
  } else if is_changing_shape and @folds_goal == flat {
    @camera_goal = seated.nearest_to(@camera)
  } else {
    @camera_goal = camera_showing(play.selected, @folds_goal, @camera_goal)
  }
}

fn grab(event: PointerEvent) {
  if event.button != 0 { return }
  @is_spinning = false
  @pointers.press(event)
  @flick = gestures.Flick.new()
  @camera_goal = @camera
}

fn drag(event: PointerEvent) {
  step = @pointers.move(event) else return
  @flick.add(step, event.time_stamp)
  @camera = @camera.moved(step.dx * radians_per_pixel, step.dy * radians_per_pixel)
  @camera_goal = @camera
}

fn release(event: PointerEvent) {
  if @pointers.lift(event) {
    if face_under(event, @folds, @camera) is some(face) { entry.pick(face, event) }
  } else if @flick.speed(event.time_stamp) is some((across, down)) {
    reach = coast_milliseconds * radians_per_pixel
    @camera_goal = @camera.moved(across * reach, down * reach)
  }
}

fn turn_by_key(event: KeyEvent) {
  (across, down) = match event.key {
    "ArrowLeft" => (-1.0, 0.0)
    "ArrowRight" => (1.0, 0.0)
    "ArrowUp" => (0.0, -1.0)
    "ArrowDown" => (0.0, 1.0)
    else => return
  }

  event.prevent_default()
  @is_spinning = false
  @camera_goal = @camera_goal.moved(across * radians_per_key, down * radians_per_key)
}

pub view FoldingView() {
  <div
    class="folding-view"
    role="application"
    tabindex="0"
    aria-label="Turn the ball with the arrow keys"
    on.pointerdown={grab(event)}
    on.pointermove={drag(event)}
    on.pointerup={release(event)}
    on.pointercancel={@pointers.cancel(event)}
    on.keydown={
      turn_by_key(event)
      entry.catch_word_key(event)
    }
  >
    if play.is_closed { <Confetti/> }
    <Picture
      id="folding"
      aria-label="The ball, with {@folds_goal.count(fold => fold > 0.0)} of its 11 hinges folded"
      folds={@folds}
      camera={@camera}
      selected={if @is_spinning { none } else { play.selected }}
    />
    <p class="caption">"Drag to turn it"</p>
  </div>
}
