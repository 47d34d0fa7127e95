// Draws each egg and larva where the simulation has it, and the rings of scent.
import gpu
import graphics { Fragment, RenderPass }
import shading { Quad, Rgb, Rgba, Vec2, exp, noise, rgb, sin, smoothstep, vec2 }
import ../rules/calendar { Day }
import ../rules/reef { Reef }
import ../rules/species { Species }
import ../sea/life
import ../sea/scent { Trace, trace_seconds }
import ../sea/spawn { Drifter, egg_seconds }
import ../sea/stage { waterline }
import ./corals
import ./light { Light }

pub table spawn_color(kind: Species) -> Rgb {
  :staghorn => rgb(1, 0.18, 0.28)
  :plate    => rgb(1, 0.34, 0.55)
  :brain    => rgb(1, 0.09, 0.34)
  :fan      => rgb(0.8, 0.12, 0.72)
}

const embryo_color = rgb(2.4, 1.25, 0.22)

data Bead { at: Vec2, radius: F32, color: Rgb, opacity: F32 }

// An egg flashes as it's fertilized, and is golden from then on. Any other dims as it dies.
fn Bead.of(drifter: Drifter) -> Bead {
  size = 1.15 + shading.random(drifter.egg + 9).powi(2) * 1.1
  if drifter.fertilized_at is some(moment) {
    flash = exp((moment - drifter.age) * 3.5)
    color = embryo_color * (0.8 + flash * 2.5)
    return Bead { at: drifter.at, radius: size * (0.8 + flash * 1.1), color, opacity: 1 }
  }

  opacity = smoothstep(0, 0.3, drifter.age) * smoothstep(egg_seconds, egg_seconds - 5, drifter.age)
  Bead { at: drifter.at, radius: size, color: spawn_color(drifter.species) * 1.9 + 0.12, opacity }
}

pub fn draw(edit pass: RenderPass, drifters: [Drifter], light: Light) {
  pass.draw_quads(
    gpu.Buffer.of(drifters.map(drifter => Bead.of(drifter))),
    :alpha,
    bead => Quad.square(bead.at, bead.radius + light.pixel),
    (pixel, bead) => {
      outside = (pixel.position_2d() - bead.at).length() - bead.radius
      (bead.color * (1.2 - pixel.uv.y * 0.6)).with_alpha(light.coverage(outside) * bead.opacity)
    },
  )
}

// This year's new colonies are tiny, so each one has a halo until the autumn.
pub fn draw_recruits(edit pass: RenderPass, living: Reef, day: Day, light: Light) {
  places = living.colonies.filter(coral => coral.age == 0).map(coral => life.heart(coral, day))
  strength = smoothstep(340, 290, F32(day))
  pass.draw_quads(
    gpu.Buffer.of(places),
    :add,
    at => Quad.square(at, 36),
    (pixel, at) => {
      distance = (pixel.position_2d() - at).length()
      ring = exp(-((distance - 19 - sin(light.time * 2.5 + at.x) * 1.5) / 1.3).powi(2))
      embryo_color.with_alpha((ring * 0.4 + smoothstep(36, 0, distance).powi(2) * 0.22) * strength)
    },
  )
}

// A ring has its colony's color, so that the viewer can see which neighbors answer it.
data Ring { at: Vec2, radius: F32, color: Rgb }

pub fn draw_scent(edit pass: RenderPass, traces: [Trace], light: Light) {
  rings = traces.map(trace => Ring {
    at: trace.at,
    radius: trace.radius(),
    color: corals.flesh_color(trace.species) * (0.2 * (1 - trace.age / trace_seconds).powi(2)),
  })

  pass.draw_quads(
    gpu.Buffer.of(rings),
    :add,
    ring => Quad.square(ring.at, ring.radius + 2),
    (pixel, ring) => ring.color_at(pixel, light),
  )
}

fn Ring.color_at(self, pixel: Fragment, light: Light) -> Rgba? {
  at = pixel.position_2d()
  ripple = noise(at * 0.02 + vec2(light.time, 0)) * min(@radius * 0.2, 26)
  inside = @radius - (at - @at).length() - ripple
  if inside < 0 or inside > 60 { return none }
  shimmer = noise(at * 0.03 + vec2(0, light.time))
  edge = smoothstep(0, 5, inside) * exp(inside / -10) * shimmer * 2
  @color.with_alpha(
    edge * smoothstep(waterline + 40, waterline + 220, at.y) * smoothstep(860, 740, at.y)
  )
}
