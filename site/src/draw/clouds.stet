// The pink clouds. They're dye on the GPU, which the spawning colonies pour into the same current
// that carries the eggs. A texture's four channels hold the four species' shares.
import gpu
import graphics { RenderPass, Texture }
import shading { Quad, Rgba, Vec2, exp, mix, noise, rgba, smoothstep, transparent, vec2 }
import ../rules/species { Species }
import ../sea/current { Swirl }
import ../sea/life
import ../sea/spawn { rise_speed }
import ../sea/stage { waterline }
import ../sea/world { World }
import ./eggs { spawn_color }
import ./light { Light }
import ./water

// The part of the stage that the dye covers, and its size in cells.
const corner = vec2(-160, waterline - 12)
const extent = vec2(1920, 570)
const columns = 640
const rows = 190

// By this long after the last release, the dye has faded to nothing.
const lasting_seconds: F32 = 45

table channel(kind: Species) -> Rgba {
  :staghorn => rgba(1, 0, 0, 0)
  :plate    => rgba(0, 1, 0, 0)
  :brain    => rgba(0, 0, 1, 0)
  :fan      => rgba(0, 0, 0, 1)
}

data Source { at: Vec2, radius: F32, dye: Rgba }

// Each step works out the new dye from the old, so the two textures take turns.
pub type Clouds { dye: Texture, spare: Texture, seconds_left: F32 = 0 }

pub fn Clouds.new() -> Clouds {
  Clouds {
    dye: graphics.create_writable_texture(columns, rows),
    spare: graphics.create_writable_texture(columns, rows),
  }
}

fn sources_in(world: World) -> List<Source> {
  world.reef.colonies.filter(coral => coral.stage == :spawning).map(coral => Source {
    at: life.heart(coral, world.date.day),
    radius: life.height(coral, world.date.day) * 0.5,
    dye: channel(coral.species),
  })
}

pub fn Clouds.step(edit self, world: World, swirls: gpu.Buffer<Swirl>, seconds: F32) {
  spawning = sources_in(world)
  @seconds_left = if spawning.is_empty() { @seconds_left - seconds } else { lasting_seconds }
  if @seconds_left <= 0 or seconds == 0 { return }

  (sources, before) = (gpu.Buffer.of(spawning), @dye)
  (time, swell_time, drift) = (world.wave_time(), world.current.swell_time, world.current.drift)
  @spare.fill((column, row) => {
    at = corner + (vec2(F32(column), F32(row)) + 0.5) / vec2(columns, rows) * extent
    velocity = current.flow(at, swell_time, swirls.items(), drift) + billowing(at, time)
    carried = before.sample((at - velocity * seconds - corner) / extent)
    carried * exp(seconds * fading(at)) + poured(at, time, sources.items()) * seconds
  })

  swap(edit @dye, edit @spare)
}

// Dye rises as the eggs do, and eddies that are too small to matter to them curl it into wisps.
fn billowing(at: Vec2, time: F32) -> Vec2 {
  eddies =
    curl(at * 0.016 + vec2(0, time * 0.3)) * 24 + curl(at * 0.045 + vec2(time * 0.2, time)) * 13
  (eddies - vec2(0, rise_speed * 1.05)) * vec2(1, smoothstep(waterline - 15, waterline + 130, at.y))
}

// A flow along the contour lines of noise.
fn curl(at: Vec2) -> Vec2 {
  here = noise(at)
  vec2(noise(at + vec2(0, 0.05)) - here, here - noise(at + vec2(0.05, 0))) * 20
}

fn fading(at: Vec2) -> F32 {
  mix(-0.035, -0.075, smoothstep(waterline, waterline + 130, at.y))
    - smoothstep(corner.y + extent.y - 20, corner.y + extent.y, at.y) * 9
}

// The polyps release in puffs, and not all at once.
fn poured(at: Vec2, time: F32, sources: [Source]) -> Rgba {
  var sum = transparent
  for source in sources {
    sum += source.dye
      * smoothstep(1, 0.2, (at - source.at).length_squared() / source.radius.powi(2))
  }

  sum * (smoothstep(0.42, 0.85, noise(at * vec2(0.09, 0.04) + vec2(0, time * 1.1))) * 2.2)
}

pub fn Clouds.draw(self, edit pass: RenderPass, light: Light) {
  if @seconds_left <= 0 { return }
  (dye, strength) = (@dye, smoothstep(0, 8, @seconds_left))
  area = Quad.rectangle(corner + extent / 2, extent, 0)
  pass.draw_quads(
    gpu.Buffer.of([area]),
    :alpha,
    quad => quad,
    (pixel, _) => {
      at = pixel.position_2d()
      shares = dye.sample(pixel.uv)
      density = total(shares)
      tint = (
        spawn_color(:staghorn) * shares.r + spawn_color(:plate) * shares.g
          + spawn_color(:brain) * shares.b + spawn_color(:fan) * shares.a
      ) / (density + 0.0001)

      // A cloud is brightest on top, where there's less dye above it to shade it.
      relief = (density - total(dye.sample(pixel.uv - vec2(0.002, 0.014)))) / (density + 0.25)
      color =
        (tint + min(density, 2) * 0.06) * (0.8 + relief.clamp(-0.4, 0.8) * 0.9 + light.day * 0.4)
      inside = smoothstep(0, 0.06, min(pixel.uv.x, 1 - pixel.uv.x))
        * light.coverage(water.surface_y(at.x, light.time) - at.y)
      color.with_alpha(
        (1 - exp(-density * density / (density + 0.25) * 0.9)) * 0.85 * inside * strength
      )
    },
  )
}

fn total(shares: Rgba) -> F32 { shares.r + shares.g + shares.b + shares.a }
