// Where things are. The stage is the part of the world that every window shows, with y running
// down.
import math { pi }
import shading { Camera2d, Vec2, cos, sin, vec2 }
import ../rules/calendar { noon }
import ../rules/lamp { Spot }
import ../rules/moon { HourAngle }

pub const width: F32 = 1600
pub const height: F32 = 900

// The sea is seen from above between these two, and from the side below them.
pub const horizon: F32 = 212
pub const waterline: F32 = 262

// The sun and the moon go round an oval, whose lower half is squashed to fit above the waterline.
pub const sky_center = vec2(700, horizon)
const sky_radius = vec2(500, 134)
const hidden_depth: F32 = 30

pub const moon_radius: F32 = 27

pub fn place_of(spot: Spot) -> Vec2 { vec2(F32(spot.x), F32(spot.y)) }

// `aspect` is the window's width over its height. A tall window shows more sky and more rock.
pub fn camera(aspect: F32) -> Camera2d {
  size = vec2(aspect, 1) * max(height, width / aspect)
  Camera2d { top_left: (vec2(width, height) - size) * vec2(0.5, 0.62), size }
}

// How a window lies over the stage. `size` is in its own pixels, and `pixel` is the size of one of
// those on the stage.
pub data Viewport { size: Vec2, top_left: Vec2, pixel: F32 }

pub fn Viewport.new(pixels_wide: F64, pixels_high: F64) -> Viewport {
  size = vec2(F32(max(pixels_wide, 1.0)), F32(max(pixels_high, 1.0)))
  seen = camera(size.x / size.y)
  Viewport { size, top_left: seen.top_left, pixel: seen.size.x / size.x }
}

pub fn Viewport.to_stage(self, x: F64, y: F64) -> Vec2 { @top_left + vec2(F32(x), F32(y)) * @pixel }

pub fn Viewport.to_window(self, at: Vec2) -> Vec2 { (at - @top_left) / @pixel }

pub fn place_in_sky(hour_angle: F32) -> Vec2 {
  angle = hour_angle / F32(noon) * F32(pi)
  lift = cos(angle) * (if cos(angle) > 0 { sky_radius.y } else { hidden_depth })
  sky_center + vec2(sin(angle) * sky_radius.x, -lift)
}

// The place on that oval that's in the direction of a point.
pub fn hour_angle_toward(at: Vec2) -> HourAngle {
  offset = at - sky_center
  lift = if offset.y < 0 { -offset.y / sky_radius.y } else { max(-offset.y / hidden_depth, -1) }
  angle = (offset.x / sky_radius.x).atan2(lift)
  (angle / F32(pi) * F32(noon)).round().to_int_clamped(-noon, noon - 1)
}

test "pointing at a place in the sky gives its hour angle" {
  for angle in -700..=700 by 50 { expect hour_angle_toward(place_in_sky(F32(angle))) == angle }
}

test "every window shows the whole stage" {
  for aspect in [0.45, 1.0, 1.6, 2.4] {
    seen = camera(F32(aspect))
    far_corner = seen.top_left + seen.size
    expect seen.top_left.x < 0.01 and seen.top_left.y < 0.01
    expect far_corner.x > width - 0.01 and far_corner.y > height - 0.01
  }
}
