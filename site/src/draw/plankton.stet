// Specks of plankton, which show how the water moves, and light up where it's stirred.
import gpu
import graphics { RenderPass }
import shading { Quad, Vec2, exp, random, rgb, saturate, sin, smoothstep, vec2 }
import ../sea/current { Swirl }
import ../sea/stage { waterline }
import ./light { Light }

const life_seconds: F32 = 14

// `age` runs from 0 to 1, after which the speck starts again from `home`.
pub data Speck { home: Vec2, at: Vec2, age: F32, velocity: Vec2 = Vec2.zero(), glow: F32 = 0 }

pub fn scatter() -> gpu.Buffer<Speck> {
  gpu.Buffer.of(List.filled_by(4000, k => {
    home = vec2(random(3 * k) * 2200 - 300, waterline + 10 + random(3 * k + 1) * 520)
    Speck { home, at: home, age: random(3 * k + 2) }
  }))
}

pub fn step(
  edit specks: gpu.Buffer<Speck>,
  seconds: F32,
  swell_time: F32,
  swirls: gpu.Buffer<Swirl>,
  drift: F32,
) {
  specks.each((_, edit speck) => {
    speck.age += seconds / life_seconds
    if speck.age >= 1 { speck = Speck { home: speck.home, at: speck.home, age: 0 } }
    speck.velocity = current.flow(speck.at, swell_time, swirls.items(), drift)
    speck.at += speck.velocity * seconds
    stirred = saturate(current.stirring(speck.at, swirls.items()).length() / 160)
    speck.glow = max(speck.glow * exp(-seconds), stirred)
  })
}

// A speck that's moving quickly is drawn as a streak.
pub fn draw(edit pass: RenderPass, specks: gpu.Buffer<Speck>, light: Light) {
  pass.draw_quads(
    specks,
    :add,
    speck => Quad.stroke(speck.at - speck.velocity * 0.06 - 0.1, speck.at, 0.7 + light.pixel * 0.7),
    (pixel, speck) => {
      twinkle = saturate(sin(light.time * 0.8 + speck.home.x * 3)).powi(8)
      color =
        light.from_above() * 0.05 + rgb(0.1, 0.75, 1.1) * (0.02 + twinkle * 0.14 + speck.glow * 1.8)
      alive = smoothstep(0, 0.1, speck.age) * smoothstep(1, 0.9, speck.age)
      underwater = smoothstep(waterline, waterline + 8, speck.at.y)
      color.with_alpha(smoothstep(0.55, 0.1, (pixel.uv - 0.5).length()) * alive * underwater)
    },
  )
}
