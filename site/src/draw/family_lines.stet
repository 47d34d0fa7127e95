// The lines that join a colony to its living relatives while its card shows. They're dashed and
// blue to a parent, and solid and white to a child, as in the card's key.
import gpu
import graphics { RenderPass }
import shading { Quad, Rgba, Vec2, abs, black, modulo, rgb, saturate }
import ../sea/family { Tie }
import ./light { Light }

const parent_color = rgb(0.12, 0.7, 2.2)
const child_color = rgb(2, 2, 2)

pub fn draw(edit pass: RenderPass, ties: List<Tie>, light: Light) {
  if ties.is_empty() { return }

  // Lines keep to the stage's scale, except where it would make them too thin to see.
  unit = max(light.pixel, 1)
  pass.draw_quads(
    gpu.Buffer.of(ties),
    :alpha,
    tie => Quad.stroke(tie.from, tie.to, 8 * unit),
    (pixel, tie) => color_at(pixel.position_2d(), tie, unit, light),
  )
}

// A line ends in a dot on the relative. Its dark edge sets it off from the corals behind.
fn color_at(at: Vec2, tie: Tie, unit: F32, light: Light) -> Rgba {
  span = tie.to - tie.from
  along = saturate((at - tie.from).dot(span) / max(span.length_squared(), 0.01))
  beside = (at - tie.from.mix(tie.to, along)).length() - 1.3 * unit
  in_gap = abs(modulo(along * span.length(), 12 * unit) - 6 * unit) - 3.5 * unit
  line = if tie.is_to_parent { max(beside, in_gap) } else { beside }
  outside = min(line, (at - tie.to).length() - 4 * unit)
  color = if tie.is_to_parent { parent_color } else { child_color }
  black.mix(color, light.coverage(outside)).with_alpha(light.coverage(outside - 1.2 * unit))
}
