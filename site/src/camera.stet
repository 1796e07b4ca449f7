// The camera circles the model like a hand around a turntable, so up always stays up.
import math { pi, tau }
import vectors { vec3 }
import ./net { Point }

// `turn` spins the table. `tilt` is the eye's angle above the table, and is negative from below.
pub data Camera { turn: F64, tilt: F64 }

// At this turn the net is wider than it's tall, as most screens are.
pub const overhead = Camera { turn: 0.3 * tau, tilt: pi / 2.0 }
pub const seated = Camera { ..overhead, tilt: 1.05 }
pub const admiring_tilt = 0.45

// In the result, x is to the right, y is up and z is toward the eye.
pub fn Camera.see(self, point: Point) -> Point {
  across = point.x * @turn.cos() - point.y * @turn.sin()
  away = point.x * @turn.sin() + point.y * @turn.cos()
  vec3(
    across,
    away * @tilt.sin() + point.z * @tilt.cos(),
    point.z * @tilt.sin() - away * @tilt.cos(),
  )
}

pub fn Camera.moved(self, turn: F64, tilt: F64) -> Camera {
  Camera { turn: @turn + turn, tilt: (@tilt + tilt).clamp(-pi / 2.0, pi / 2.0) }
}

// The same view, give or take whole turns, so that it's reached the short way around.
pub fn Camera.nearest_to(self, other: Camera) -> Camera {
  @moved(((other.turn - @turn) / tau).round() * tau, 0.0)
}

pub fn Camera.distance_to(self, other: Camera) -> F64 {
  (other.turn - @turn).hypot(other.tilt - @tilt)
}

const search_step = tau / 18.0

// Cameras on every side of the model, none of which is more than half a turn away from this one.
pub fn Camera.alternatives(self) -> List<Camera> {
  var cameras = List<Camera>()
  for steps in -9..9 {
    for tilt in [-1.1, -0.6, -0.15, 0.3, 0.55, 0.8, 1.05, 1.4] {
      cameras.push(Camera { turn: @turn + F64(steps) * search_step, tilt })
    }
  }

  cameras
}
