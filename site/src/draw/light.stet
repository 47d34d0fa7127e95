// The light at one moment. Everything is colored by it, which makes the parts look like one place.
import math { tau }
import shading { Camera2d, Quad, Rgb, Vec2, abs, cos, exp, noise, rgb, saturate, smoothstep, vec2 }
import ../rules/calendar { minutes_per_day, noon }
import ../rules/lamp
import ../sea/stage { waterline }
import ../sea/world { World }

pub const moon_color = rgb(0.62, 0.74, 1)
pub const lamp_color = rgb(1.9, 1.15, 0.4)

// `pixel` is the size of one pixel on the stage. `day`, `twilight`, `moonlight` and `lamp` run from
// 0 to 1. `moon_phase` is an angle, which is 0 when the moon is new.
pub data Light {
  time: F32,
  view: Camera2d,
  pixel: F32,
  day: F32,
  twilight: F32,
  sun_at: Vec2,
  moon_at: Vec2,
  moon_phase: F32,
  moonlight: F32,
  shows_moon: Bool,
  lamp: F32,
  lamp_aim: F32,
}

pub fn Light.of(world: World, width: Int, height: Int, shows_moon: Bool) -> Light {
  view = stage.camera(F32(width) / F32(height))
  sun_angle = world.time_of_day() - F32(noon)
  lag = F32(world.moon.age) / F32(calendar.days_per_month)
  sun_height = cos(to_radians(sun_angle))
  moon_height = cos(to_radians(sun_angle - lag))
  day = smoothstep(-0.13, 0.3, sun_height)
  fullness = 0.5 - 0.5 * cos(to_radians(lag))
  Light {
    time: world.wave_time(),
    view,
    pixel: view.size.y / F32(height),
    day,
    twilight: smoothstep(-0.3, 0, sun_height) * smoothstep(0.45, 0.02, sun_height),
    sun_at: stage.place_in_sky(sun_angle),
    moon_at: stage.place_in_sky(sun_angle - lag),
    moon_phase: to_radians(lag),
    moonlight: smoothstep(-0.03, 0.15, moon_height) * smoothstep(0.2, 0.9, fullness) * (1 - day),
    shows_moon,
    lamp: if world.lamp.is_lit { 1 - day * 0.7 } else { 0 },
    lamp_aim: F32(world.lamp.aim),
  }
}

fn to_radians(minutes: F32) -> F32 { minutes / F32(minutes_per_day) * F32(tau) }

pub fn Light.top(self) -> F32 { @view.top_left.y }
pub fn Light.bottom(self) -> F32 { @view.top_left.y + @view.size.y }

// A strip across the whole window.
pub fn Light.band(self, top: F32, bottom: F32) -> Quad {
  Quad.rectangle(vec2(stage.width, top + bottom) / 2, vec2(@view.size.x + 20, bottom - top), 0)
}

// How much of a pixel is covered by a shape, given how far outside the shape it is.
pub fn Light.coverage(self, outside: F32) -> F32 { saturate(0.5 - outside / (@pixel * 1.4)) }

// The sun's and the moon's light together, as it enters the water.
pub fn Light.from_above(self) -> Rgb {
  rgb(1, 1, 0.88).mix(rgb(1.5, 0.72, 0.42), @twilight) * @day + moon_color * (@moonlight * 0.3)
}

// The color of open water.
pub fn Light.water(self, at: Vec2) -> Rgb {
  depth = saturate((at.y - waterline) / 560)
  by_day = rgb(0.03, 0.46, 0.55).mix(rgb(0.004, 0.11, 0.28), depth.sqrt())
  by_night = rgb(0.006, 0.018, 0.06).mix(rgb(0.003, 0.009, 0.034), depth.sqrt())
  dusk = rgb(0.07, 0.035, 0.08) * (@twilight * exp(-depth * 3))
  (by_night * (1 + @moonlight * 1.1)).mix(by_day, @day * @day) + dusk
}

// How much of the lamp's light falls on a place. This is the cone of Lamp.reaches, with a soft
// edge.
pub fn Light.beam(self, at: Vec2) -> F32 {
  offset = at - stage.place_of(lamp.bulb)
  if offset.y < 0 { return 0 }
  drop = max(offset.y, 0.001) / F32(lamp.throw)
  off_axis = abs(offset.x - (@lamp_aim - F32(lamp.bulb.x)) * drop) / (F32(lamp.spread) * drop)
  @lamp * smoothstep(1.04, 0.9, off_axis)
}

// How a surface of this color looks on a terrace. The farther ones fade into the water.
pub fn Light.shade(self, color: Rgb, at: Vec2, terrace: F32) -> Rgb {
  @shade_under_lamp(color, at, terrace, @beam(at) * 1.6)
}

pub fn Light.shade_under_lamp(self, color: Rgb, at: Vec2, terrace: F32, lamplight: F32) -> Rgb {
  dappled = @from_above() * rgb(0.85, 1, 1) * (0.85 + @caustics(at) * 0.9)
  (color * (dappled + lamp_color * lamplight + rgb(0.13, 0.22, 0.42))).mix(
    @water(at),
    0.42 - terrace * 0.17,
  )
}

// The net of bright lines that waves focus light into, from 0 to 1.
pub fn Light.caustics(self, at: Vec2) -> F32 {
  drift = vec2(0.45, 0.2) * @time
  (1 - abs(noise(at * 0.03 + drift) - noise(at.rotate(vec2(0.03, 0.02)) - drift))).powi(10)
}

// Noise at three scales, from 0 to 1. Turning each one hides the grid that it's made on.
pub fn rough_noise(at: Vec2) -> F32 {
  noise(at) * 0.57
    + noise(at.rotate(vec2(1.7, 1.2))) * 0.29
    + noise(at.rotate(vec2(1.9, 4.1))) * 0.14
}
