// Draws the fish. Each school has its own color.
import gpu
import graphics { Fragment, RenderPass }
import shading { Quad, Rgb, Rgba, Vec2, abs, gray, random, rgb, sign, sin, smoothstep, vec2 }
import ../sea/fish { Fish, school_count }
import ./light { Light }

const colors: [Rgb; school_count] = [rgb(1.3, 0.9, 0.03), rgb(0.12, 0.45, 1.4), rgb(0.8, 0.95, 1)]

// `forward` reaches from the middle of a fish to its nose.
data Figure { at: Vec2, forward: Vec2, girth: F32, color: Rgb, phase: F32 }

// A fish keeps nearly level, and looks shorter as it turns toward the viewer.
fn Figure.of(swimmer: Fish) -> Figure {
  size = 10 + random(swimmer.number + 3) * 5
  heading =
    (swimmer.velocity * vec2(1, 0.4) + vec2(sign(swimmer.velocity.x) * 9, 0)).normalize_or_zero()
  forward = heading * (size * (0.5 + smoothstep(0, 14, abs(swimmer.velocity.x)) * 0.5))
  Figure {
    at: swimmer.at,
    forward,
    girth: size * 0.5,
    color: colors[swimmer.school()],
    phase: F32(swimmer.number),
  }
}

pub fn draw(edit pass: RenderPass, all: [Fish], light: Light) {
  pass.draw_quads(
    gpu.Buffer.of(all.map(swimmer => Figure.of(swimmer))),
    :alpha,
    figure => figure.quad(),
    (pixel, figure) => figure.color_at(pixel, light),
  )
}

// Its back stays on top whichever way it swims.
fn Figure.quad(self) -> Quad {
  down = @forward.normalize_or_zero().perpendicular() * (@girth * sign(@forward.x))
  Quad { center: @at, across: @forward, down }
}

fn Figure.color_at(self, pixel: Fragment, light: Light) -> Rgba {
  along = pixel.uv.x
  across =
    pixel.uv.y * 2 - 1 + sin(light.time * 9 + @phase + along * 4) * (1 - along).powi(2) * 0.25
  body = 0.72 - (along - 0.6).powi(2) * 5
  tail = min((0.3 - along) * 3, 0.75) * smoothstep(0, 0.03, along - 0.13 + abs(across) * 0.18)
  eye = smoothstep(0.17, 0.1, vec2((along - 0.84) * 4, across + 0.1).length())
  scales =
    (@color * (0.75 + across * 0.3)).mix(gray(1), smoothstep(0.2, 0.9, across) * 0.5) * (1 - eye)
  (light.shade(scales, pixel.position_2d(), 1.6) + scales * 0.05).with_alpha(
    light.coverage((abs(across) - max(body, tail)) * @girth + 0.4)
  )
}
