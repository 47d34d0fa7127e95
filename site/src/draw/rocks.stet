// The terraces that the corals stand on: a dark bank, faced with boulders and tufts of sea grass.
import gpu
import graphics { Fragment, RenderPass }
import random { Rng }
import shading { Quad, Rgba, Vec2, abs, exp, noise, rgb, saturate, sin, smoothstep, sqrt, vec2 }
import ../sea/seabed { crest, terrace_count }
import ./light { Light, rough_noise }

// The rocks run on beyond the stage, for wide windows.
const left: F32 = -500
const span: F32 = 2600

data Boulder { at: Vec2, radius: F32, exposure: F32 }
data Blade { root: Vec2, lean: F32, length: F32 }

pub type Terrace { level: F32, boulders: gpu.Buffer<Boulder>, grass: gpu.Buffer<Blade> }

pub fn Terrace.new(number: Int) -> Terrace {
  var rng = random.new(number)
  level = F32(number)
  Terrace {
    level,
    boulders: gpu.Buffer.of(pile_boulders(level, edit rng)),
    grass: gpu.Buffer.of(plant_grass(level, edit rng)),
  }
}

// Each row of boulders is lower than the last, and is larger and more in shadow.
fn pile_boulders(level: F32, edit rng: Rng) -> List<Boulder> {
  var boulders = List<Boulder>()
  for row in 0..4 {
    var x = left
    while x < left + span {
      (size, shift) = rng.float32_pair()
      radius = (17 + size * 20) * (1 + level * 0.15 + F32(row) * 0.18)
      y = crest(level, x) + radius * 0.55 + F32(row) * 30 + shift * 12 - 6
      boulders.push(Boulder { at: vec2(x, y), radius, exposure: exp(F32(row) * -0.62) })
      x += radius * (1.3 + shift * 0.8)
    }
  }

  boulders
}

fn plant_grass(level: F32, edit rng: Rng) -> List<Blade> {
  var grass = List<Blade>()
  for _ in 0..46 {
    (along, down) = rng.float32_pair()
    x = left + along * span
    for _ in 0..9 {
      (side, length) = rng.float32_pair()
      root = vec2(x + side * 14, crest(level, x) + 12 + down * 60)
      grass.push(Blade { root, lean: side - 0.5, length: (14 + length * 22) * (1 + level * 0.25) })
    }
  }

  grass
}

pub fn Terrace.draw(self, edit pass: RenderPass, light: Light) {
  level = @level

  // A bank is only drawn down to where the next one is sure to hide it.
  top = 515 + level * 90
  bank = light.band(top, if level == F32(terrace_count - 1) { light.bottom() } else { top + 265 })
  pass.draw_quads(
    gpu.Buffer.of([bank]),
    :alpha,
    quad => quad,
    (pixel, _) => {
      at = pixel.position_2d()
      shadow = rgb(0.002, 0.004, 0.012).mix(light.water(at), 0.42 - level * 0.17)
      shadow.with_alpha(light.coverage(crest(level, at.x) + 14 - at.y))
    },
  )
  pass.draw_quads(
    @boulders,
    :alpha,
    boulder => Quad.rectangle(boulder.at, vec2(2.6, 1.7) * boulder.radius, 0),
    (pixel, boulder) => boulder.color_at(pixel.position_2d(), level, light),
  )
  pass.draw_quads(
    @grass,
    :alpha,
    blade => blade.quad(light),
    (pixel, blade) => blade.color_at(pixel, level, light),
  )
}

// A boulder is a lumpy oval, with a crust of algae on top, and its foot is lost in shadow.
fn Boulder.color_at(self, at: Vec2, level: F32, light: Light) -> Rgba? {
  offset = (at - @at) / (vec2(1.2, 0.78) * @radius)
  lumps = rough_noise(at * 0.07 + @radius)
  from_middle = offset.length() + (lumps - 0.35) * 0.3
  covered = light.coverage((from_middle - 0.95) * @radius) * smoothstep(1, 0.3, offset.y)
  if covered == 0 { return none }

  facing_up = saturate(0.25 - offset.y * 0.7 - offset.x * 0.15 + (lumps - 0.5) * 0.7)
  algae = rgb(0.36, 0.2, 0.55).mix(rgb(0.1, 0.46, 0.5), noise(@at * 0.02))
  color = rgb(0.1, 0.22, 0.44).mix(algae, smoothstep(0.55, 0.7, facing_up) * 0.8)
  light.shade(color * ((0.05 + facing_up * sqrt(facing_up)) * @exposure), at, level)
    .with_alpha(covered)
}

fn Blade.quad(self, light: Light) -> Quad {
  bend = @lean * 1.2 + sin(light.time * 0.9 - @root.x * 0.008 + @lean) * 0.22
  Quad.stroke(@root, @root + vec2(bend, -1).normalize_or_zero() * @length, 5)
}

fn Blade.color_at(self, pixel: Fragment, level: F32, light: Light) -> Rgba {
  along = pixel.uv.x
  off_middle = abs(pixel.uv.y - 0.5 - sin(along * 5 + @length + light.time) * along * 0.22) * 10
  color = rgb(0.06, 0.36, 0.22) * (0.15 + along * 0.8)
  light.shade(color, pixel.position_2d(), level)
    .with_alpha(light.coverage(off_middle - 1.5 * (1 - along.powi(3))) * smoothstep(0, 0.3, along))
}
