// A canvas that shows the board, folded and seen as its caller says.
import browser
import vectors { vec2 }
import ./camera { Camera }
import ./net { Folds }
import ./paint
import ./play
import ./scene { Scene }
import ./shape { Face }
import ./thread { threads_of }

pub view Picture(folds: Folds, camera: Camera, selected: Face?, ...canvas) {
  var surface: HTMLCanvasElement? = none
  var size = vec2(0.0, 0.0)

  // When the browser's graphics restart, it gives the canvas back blank.
  var wipe_count = 0

  // These don't depend on the letters, so typing doesn't work them out again.
  live scene = Scene(folds, camera, @size)
  live threads = selected.map(face => threads_of(face, @scene, @size)) else []

  fn follow_canvas(canvas: HTMLCanvasElement) {
    @surface = canvas
    canvas.on_contextrestored(_ => @wipe_count += 1)
    ResizeObserver(_ => {
      bounds = canvas.get_bounding_client_rect()
      @size = vec2(bounds.width, bounds.height)
    }).observe(canvas)
  }

  task repaint {
    restart on folds, camera, play.pictured_board, selected, @size, @wipe_count

    canvas = @surface else return
    pen = blank_pen(canvas, @size.x, @size.y) else return
    paint.paint_shadow(pen, @scene, @size.y, (camera.tilt * 0.6).clamp(0.0, 0.35))
    paint.paint_scene(pen, @scene, play.pictured_board, selected)
    paint.paint_threads(pen, @threads)
  }

  <canvas role="img" on.mount={follow_canvas(element)} ...></canvas>
}

// Setting the canvas's size wipes it. The pen then draws in CSS pixels, however dense the screen
// is.
fn blank_pen(canvas: HTMLCanvasElement, width: F64, height: F64) -> CanvasRenderingContext2D? {
  density = window.device_pixel_ratio
  canvas.width = (width * density).round().to_int_clamped()
  canvas.height = (height * density).round().to_int_clamped()
  pen = try canvas.get_context("2d")
  pen.scale(density, density)
  pen
}

pub fn face_under(event: PointerEvent, folds: Folds, camera: Camera) -> Face? {
  Scene(folds, camera, vec2(event.width, event.height)).face_at(vec2(event.x, event.y))
}
