// The sea: its surface out to the horizon, and the open water under it.
import shading { Rgb, Rgba, Vec2, abs, exp, noise, rgb, saturate, sin, smoothstep, vec2 }
import ../sea/stage { horizon, waterline }
import ./light { Light, moon_color, rough_noise }
import ./sky

// Where the waves cut across the picture.
pub fn surface_y(x: F32, time: F32) -> F32 {
  waterline + sin(x * 0.011 + time * 0.9) * 3.2 + sin(x * 0.027 - time * 1.3) * 1.6
}

// The top of the sea, which is clear below the waterline.
pub fn surface(at: Vec2, light: Light) -> Rgba {
  depth = at.y - surface_y(at.x, light.time)
  meniscus = sky.glow(vec2(at.x, 150), light) * 0.7 + rgb(0.03, 0.07, 0.14)
  (from_above(at, light) + meniscus * exp(-abs(depth) / 1.5)).with_alpha(light.coverage(depth))
}

fn from_above(at: Vec2, light: Light) -> Rgb {
  nearness = (at.y - horizon) / (waterline - horizon)
  on_sea = vec2((at.x - 800) * 0.035, 9) / (0.35 + nearness * 0.65)
  ripple = noise(on_sea * vec2(0.6, 2) + vec2(0, light.time * 0.7))
  reflected = sky.glow(vec2(at.x, horizon - 10 - nearness * 70 - ripple * 70), light)
  sparkle = smoothstep(0.45, 0.9, ripple)
  path_width = 22 + nearness * 45
  sun_path = exp(-((at.x - light.sun_at.x) / path_width).powi(2)) * light.day
  moon_path = exp(-((at.x - light.moon_at.x) / path_width).powi(2)) * light.moonlight
  reflected * 0.45
    + light.water(at) * 0.4
    + (light.from_above() * (sun_path * 2) + moon_color * (moon_path * 1.3)) * sparkle
}

// The water behind the reef.
pub fn depths(at: Vec2, light: Light) -> Rgb {
  depth = max(at.y - surface_y(at.x, light.time), 0)
  shimmer = light.caustics(vec2(at.x * 0.7, 2600 / (depth + 14))) * exp(-depth / 22)
  shafts =
    rays(at, light.sun_at, light) * light.day + rays(at, light.moon_at, light) * light.moonlight
  lit = light.water(at) + light.from_above() * rgb(0.45, 0.8, 0.85) * (
    shimmer * 0.45 + shafts * exp(-depth / 190) * 0.55
  )
  with_far_reefs(lit, at, light)
}

// Shafts of light that fan out from under the sun or the moon.
fn rays(at: Vec2, source: Vec2, light: Light) -> F32 {
  slant = (at.x - source.x) / (at.y + 260)
  bands = noise(vec2(slant * 9, light.time * 0.3)) * noise(vec2(slant * 27, 5 - light.time * 0.45))
  (0.1 + bands) * exp(-slant * slant * 1.1)
}

// Two ridges of the reef that are too far away to be more than shadows.
fn with_far_reefs(behind: Rgb, at: Vec2, light: Light) -> Rgb {
  var color = behind
  for k in 0..2 {
    layer = F32(k)
    crest = 470 + layer * 60 - at.x * 0.03 + noise(vec2(at.x * 0.004 + layer * 7, 3)) * 130
    inside = at.y - crest + rough_noise(at * 0.035 + layer * 9) * 46 - 23
    color =
      color.mix(light.water(at) * (0.72 - layer * 0.16), saturate(inside / (7 - layer * 3)) * 0.8)
  }

  color
}
