// A dotted line that shows where the moon can be dragged, and a ring that shows where it is when it
// can't be seen.
import gpu
import graphics { RenderPass }
import shading { Quad, abs, sin, smoothstep }
import ../rules/calendar { minutes_per_day }
import ../sea/stage { horizon }
import ./light { Light, moon_color }

const dot_count = 120

pub fn draw(edit pass: RenderPass, light: Light) {
  if not light.shows_moon { return }
  dots = List.filled_by(dot_count, k => stage.place_in_sky(F32(k * minutes_per_day / dot_count)))
  color = moon_color * (1 + light.day * 0.8)
  pass.draw_quads(
    gpu.Buffer.of(dots),
    :alpha,
    at => Quad.square(at, 4),
    (pixel, at) => {
      near_moon = smoothstep(420, 60, (at - light.moon_at).length())
      clear_of_moon = smoothstep(20, 40, (at - light.moon_at).length())
      dot = light.coverage((pixel.position_2d() - at).length() - 1.2)
      color.with_alpha(dot * (0.06 + near_moon * 0.4) * clear_of_moon)
    },
  )

  is_hidden = smoothstep(horizon - 4, horizon, light.moon_at.y)
  pass.draw_quads(
    gpu.Buffer.of([light.moon_at]),
    :alpha,
    at => Quad.square(at, 22),
    (pixel, at) => {
      outside = (pixel.position_2d() - at).length() - 15
      ring = light.coverage(abs(outside) - 0.8) * (0.7 + sin(light.time * 2) * 0.2)
      color.with_alpha(max(ring, light.coverage(outside) * 0.16) * is_hidden)
    },
  )
}
