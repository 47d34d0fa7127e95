// The sky, with its stars, clouds, sun and moon.
import shading {
  Rgb, Vec2, abs, black, cos, exp, floor, fract, gray, random, rgb, saturate, sin, smoothstep, sqrt,
  vec2,
}
import ../sea/stage { horizon, moon_radius }
import ./light { Light, moon_color, rough_noise }

pub fn color_at(at: Vec2, light: Light) -> Rgb {
  clear = glow(at, light) + stars(at, light) + sun(at, light)
  with_clouds(with_moon(clear, at, light), at, light)
}

// The sky without its details, as the waves reflect it.
pub fn glow(at: Vec2, light: Light) -> Rgb {
  low = exp((at.y - horizon) / 95)
  by_night = rgb(0.003, 0.005, 0.024).mix(rgb(0.016, 0.026, 0.08), low) * (1 + light.moonlight)
  by_day = rgb(0.07, 0.26, 0.75).mix(rgb(0.6, 0.85, 1.05), low)
  sunward = exp(-abs(at.x - light.sun_at.x) / 520)
  band = rgb(0.3, 0.07, 0.2).mix(rgb(1.9, 0.55, 0.1), sunward * low) * low
  halo = exp(-(at - light.moon_at).length() / 70) * light.moonlight * 0.3
  by_night.mix(by_day, light.day * (1 - light.twilight * 0.75))
    + band * (light.twilight * (0.3 + sunward))
    + moon_color * halo
}

// Each cell of a grid holds one star. They crowd along the Milky Way, and moonlight dims them.
fn stars(at: Vec2, light: Light) -> Rgb {
  cell = (at / 13).map(floor)
  seed = (cell.x * 3 + cell.y * 1597).to_int_clamped(-1_000_000, 1_000_000)
  center = (cell + vec2(random(seed), random(seed + 1)) * 0.7 + 0.15) * 13
  rank = random(seed + 2)
  twinkle = 0.75 + 0.25 * sin(light.time * (1 + rank * 2) + rank * 400)
  star = smoothstep(0.5 + light.pixel, 0, (at - center).length()) * rank.powi(14) * twinkle * 1.6
  galaxy = exp(-((at.y - 260 + at.x * 0.22) / 55).powi(2)) * rough_noise(at * 0.02).powi(2)
  darkness = (1 - light.day) * (1 - light.twilight) * (1 - light.moonlight * 0.6)
  (gray(star * (1 + galaxy * 6)) + rgb(0.05, 0.045, 0.1) * galaxy) * darkness
}

fn sun(at: Vec2, light: Light) -> Rgb {
  distance = (at - light.sun_at).length()
  disk = light.coverage(distance - 22) * smoothstep(horizon + 3, horizon, light.sun_at.y)
  rgb(1.4, 1.2, 0.9).mix(rgb(1.5, 0.7, 0.3), light.twilight)
    * ((disk * 7 + exp(-distance / 40)) * light.day)
}

fn with_moon(behind: Rgb, at: Vec2, light: Light) -> Rgb {
  // A moon that has set is out of sight, however little the squashed track has lowered it.
  sunk = saturate((light.moon_at.y - horizon) / 3) * moon_radius
  offset = (at - light.moon_at - vec2(0, sunk)) / moon_radius
  covered = light.coverage((offset.length() - 1) * moon_radius)
  if covered == 0 or not light.shows_moon { return behind }

  // The moon is a ball, which the sun lights from the right while it waxes.
  bulge = sqrt(max(1 - offset.length_squared(), 0))
  facing_sun = offset.x * sin(light.moon_phase) - bulge * cos(light.moon_phase)
  seas = 0.45 + 0.55 * smoothstep(0.38, 0.6, rough_noise(offset * 2.1 + 7))
  tint = rgb(1.5, 1.5, 1.4).mix(rgb(1.7, 1.05, 0.55), smoothstep(horizon - 70, horizon, at.y))
  face = tint * (seas * (0.015 + smoothstep(-0.04, 0.16, facing_sun)) * (1 - light.day * 0.55))
  behind.mix(glow(at, light) + face, covered)
}

fn with_clouds(behind: Rgb, at: Vec2, light: Light) -> Rgb {
  on_layer = vec2(at.x * 0.0035 + light.time * 0.012, at.y * 0.026)
  thickness = rough_noise(on_layer)
  lit_side = saturate(0.5 + (thickness - rough_noise(on_layer + vec2(0.03, 0.25))) * 3)
  near_moon = exp(-(at - light.moon_at).length() / 160) * light.moonlight
  color = glow(at, light) * 0.6
    + gray(light.day * (1 - light.twilight) * 0.6)
    + (rgb(1.1, 0.32, 0.22) * light.twilight.powi(2) + moon_color * near_moon * 0.5) * lit_side

  // They thin out overhead, which only a tall window shows.
  behind.mix(color, smoothstep(0.56, 0.78, thickness) * 0.75 * smoothstep(-700, 0, at.y))
}
