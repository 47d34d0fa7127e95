// The headland, the pier and the lamp, and the lamp's beam.
import gpu
import graphics { RenderPass }
import shading { Quad, Rgba, Vec2, abs, exp, floor, modulo, noise, random, rgb, smoothstep, vec2 }
import ../rules/lamp
import ../sea/stage { horizon, waterline }
import ./light { Light, lamp_color, rough_noise }
import ./sky

const bulb = stage.place_of(lamp.bulb)
const deck_y: F32 = 226

pub fn draw(edit pass: RenderPass, light: Light) {
  (left, right) = (bulb.x - 70, light.view.top_left.x + light.view.size.x + 10)
  area = Quad.rectangle(vec2((left + right) / 2, 250), vec2(right - left, 380), 0)
  pass.draw_quads(
    gpu.Buffer.of([area]),
    :alpha,
    quad => quad,
    (pixel, _) => headland(pixel.position_2d(), light),
  )
  pass.draw_quads(
    gpu.Buffer.of([area]),
    :alpha,
    quad => quad,
    (pixel, _) => pier(pixel.position_2d(), light),
  )
}

// The distance to a box, which is negative inside it.
fn to_box(at: Vec2, center: Vec2, half: Vec2) -> F32 {
  beyond = (at - center).abs() - half
  max(beyond.x, beyond.y)
}

// A wooded hill, with a row of gabled houses along its foot.
fn headland(at: Vec2, light: Light) -> Rgba {
  height = smoothstep(1370, 1680, at.x) * (82 + rough_noise(at * 0.05) * 26)
  hill = light.coverage(horizon + 6 - height - at.y)
  plot = floor(at.x / 27)
  storeys = 6 + random(plot.to_int_clamped(0, 1000)) * 9
  on_house = vec2(at.x - plot * 27 - 13.5, horizon + 4 - at.y)
  house = light.coverage(
    max(abs(on_house.x) - 10, on_house.y - storeys - 8 + abs(on_house.x) * 0.7)
  ) * shading.step(53, plot)
  window = light.coverage(to_box(on_house, vec2(storeys - 10, storeys * 0.6), vec2(1.5, 2)))

  haze = sky.glow(vec2(at.x, horizon - 30), light)
  trees = haze * 0.16 + rgb(0.01, 0.045, 0.035) * (light.day * noise(at * 0.2))
  walls = haze * 0.3 + light.from_above() * 0.22
  trees.mix(walls.mix(lamp_color * (0.25 * (1 - light.day)), window), house)
    .with_alpha(max(hill, house) * light.coverage(at.y - horizon - 4))
}

fn pier(at: Vec2, light: Light) -> Rgba {
  offset = at - bulb
  from_pile = abs(modulo(offset.x + 15, 62) - 31)
  start = 6 - offset.x
  deck = max(abs(at.y - deck_y) - 3.5, start)
  piles = max(max(from_pile - 3.2, deck_y - 20 - at.y), start)
  rail = max(abs(at.y - deck_y + 16) - 0.8, 16 - offset.x)
  post = to_box(offset, vec2(16, 22), vec2(1.8, 54))
  arm = to_box(offset, vec2(7, -27), vec2(10, 1.2))
  hood = max(max(abs(offset.x) - 1 - max(offset.y + 17, 0) * 1.3, offset.y + 6), -27 - offset.y)
  timber = light.coverage(min(min(min(deck, piles), rail), min(min(post, arm), hood)))
  glass = light.coverage(offset.length() - 8)

  lamplit = lamp_color * (light.lamp * 0.3 * exp(offset.length() / -45))
  wood = rgb(0.012, 0.012, 0.022) + light.from_above() * rgb(0.05, 0.035, 0.03) + lamplit
  unlit = rgb(0.04, 0.05, 0.085) + light.from_above() * rgb(0.24, 0.27, 0.3)
  pane = unlit.mix(lamp_color * 9, light.lamp)
  pane.mix(wood, timber / max(max(timber, glass), 0.001))
    .with_alpha(max(timber, glass) * smoothstep(waterline + 160, waterline - 30, at.y))
}

// The light that the air and the water scatter, which shows where the beam goes.
pub fn draw_beam(edit pass: RenderPass, light: Light) {
  if light.lamp == 0 { return }
  area = Quad.rectangle(vec2(1100, 450), vec2(1640, 900), 0)
  pass.draw_quads(
    gpu.Buffer.of([area]),
    :add,
    quad => quad,
    (pixel, _) => {
      at = pixel.position_2d()
      (offset, distance) = (at - bulb, (at - bulb).length())
      shafts = 0.6 + noise(vec2(offset.x / max(offset.y, 1) * 22, light.time * 0.5)) * 0.8
      murk = if at.y < waterline { rgb(0.5, 0.5, 0.5) } else { rgb(0.72, 1, 0.85) * shafts }
      scattered = murk * (light.beam(at) * exp(distance / -210) * 0.55)
      halo = exp(distance / -22) * smoothstep(-30, 0, offset.y)
      (lamp_color * (scattered + halo)).opaque()
    },
  )
}
