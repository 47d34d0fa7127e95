// Draws a world from back to front, and then makes its bright parts glow.
import browser
import gpu
import graphics { Fragment, Frame, RenderPass, Texture }
import shading { Rgb, Vec2, black, direction, exp, gray, random, smoothstep, transparent, vec2 }
import ../sea/family { Tie }
import ../sea/seabed
import ../sea/stage { horizon, waterline }
import ../sea/world { World }
import ./clouds { Clouds }
import ./corals { Corals, Look }
import ./eggs
import ./family_lines
import ./harbor
import ./light { Light }
import ./moon_track
import ./plankton
import ./rocks { Terrace }
import ./schools
import ./sky
import ./water

// `seconds` is the world's time at the last frame.
pub type Picture {
  terraces: List<Terrace>,
  corals: Corals,
  clouds: Clouds,
  specks: gpu.Buffer<plankton.Speck>,
  seconds: F64 = 0.0,
}

pub fn Picture.new() -> Picture {
  Picture {
    terraces: List.filled_by(seabed.terrace_count, k => Terrace(k)),
    corals: Corals(),
    clouds: Clouds(),
    specks: plankton.scatter(),
  }
}

// Brings what's kept on the GPU up to date with the world.
pub fn Picture.follow(edit self, world: World) {
  elapsed = F32((world.seconds - @seconds).clamp(0.0, 0.5))
  @seconds = world.seconds
  swirls = gpu.Buffer.of(world.current.swirls)
  @corals.follow(world.reef)
  @clouds.step(world, swirls, elapsed)
  plankton.step(edit @specks, elapsed, world.current.swell_time, swirls, world.current.drift)
}

pub fn Picture.draw(
  self,
  world: World,
  ties: List<Tie>,
  shows_moon: Bool,
  canvas: HTMLCanvasElement,
) {
  var frame = Frame.new(canvas)
  lighting = Light.of(world, frame.width, frame.height, shows_moon)
  scene = frame.render_to_texture(frame.width, frame.height, transparent, (edit pass) => {
    pass.camera = lighting.view
    draw_backdrop(edit pass, lighting)
    moon_track.draw(edit pass, lighting)
    harbor.draw(edit pass, lighting)
    @draw_reef(edit pass, world, lighting)
    schools.draw(edit pass, world.fish, lighting)
    harbor.draw_beam(edit pass, lighting)
    eggs.draw_recruits(edit pass, world.reef, world.date.day, lighting)
    plankton.draw(edit pass, @specks, lighting)
    eggs.draw_scent(edit pass, world.rings(), lighting)
    @clouds.draw(edit pass, lighting)
    eggs.draw(edit pass, world.spawn.drifters, lighting)
    family_lines.draw(edit pass, ties, lighting)
  })

  // The second blur fills the gaps between the first one's samples.
  glow = blurred(edit frame, blurred(edit frame, scene, 5, lighting), 30, lighting)
  frame.render_to_screen(black, (edit pass) => pass.fill(pixel => develop(pixel, scene, glow)))
}

fn draw_backdrop(edit pass: RenderPass, lighting: Light) {
  above = gpu.Buffer.of([lighting.band(lighting.top(), horizon + 2)])
  below = gpu.Buffer.of([lighting.band(waterline - 8, 700)])
  between = gpu.Buffer.of([lighting.band(horizon, waterline + 8)])
  pass.draw_quads(
    above,
    :replace,
    band => band,
    (pixel, _) => sky.color_at(pixel.position_2d(), lighting).opaque(),
  )
  pass.draw_quads(
    below,
    :replace,
    band => band,
    (pixel, _) => water.depths(pixel.position_2d(), lighting).opaque(),
  )
  pass.draw_quads(
    between,
    :alpha,
    band => band,
    (pixel, _) => water.surface(pixel.position_2d(), lighting),
  )
}

fn Picture.draw_reef(self, edit pass: RenderPass, world: World, lighting: Light) {
  looks = gpu.Buffer.of(world.reef.colonies.map(coral => Look.of(coral, world)))
  for number, terrace in @terraces {
    terrace.draw(edit pass, lighting)
    @corals.draw(edit pass, number, looks, lighting)
  }
}

const blur_samples = 20

// Turning by this much each time spreads samples evenly around a point.
const golden_angle: F32 = 2.4

fn blurred(edit frame: Frame, source: Texture, radius: F32, lighting: Light) -> Texture {
  reach = vec2(radius, radius) / lighting.view.size
  (width, height) = (frame.width.ceil_div(4), frame.height.ceil_div(4))
  frame.render_to_texture(width, height, transparent, (edit pass) => pass.fill(pixel => {
    var sum = black
    for k in 0..blur_samples {
      offset = direction(F32(k) * golden_angle) * (F32(k) / F32(blur_samples))
      sum += source.sample(pixel.uv + offset * reach).rgb()
    }

    sum / F32(blur_samples)
  }))
}

// Bright colors fade gently to white, as on film. A little grain hides the bands in dark water.
fn develop(pixel: Fragment, scene: Texture, glow: Texture) -> Rgb {
  haze = glow.sample(pixel.uv).rgb()
  color = scene.sample(pixel.uv).rgb() + haze * (0.08 + smoothstep(0.3, 2.5, haze.r + haze.g) * 0.3)
  vignette = 1.25 - (pixel.uv - vec2(0.5, 0.45)).length_squared() * 0.7
  grain = 0.98 + random(pixel.column() +% pixel.row() *% 4099) * 0.04
  (color * (vignette * grain)).map(amount => (1 - exp(-amount * 1.25)).pow(1.22))
}
