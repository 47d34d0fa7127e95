// Draws the colonies. Their skeletons stay on the GPU, and each frame only sends how they look now.
import gpu
import graphics { Fragment, RenderPass }
import shading {
  Quad, Rgb, Rgba, Vec2, abs, cos, direction, floor, gray, noise, rgb, saturate, sin, smoothstep,
  sqrt, vec2,
}
import ../rules/colony { Colony }
import ../rules/reef { Reef }
import ../rules/species { Species }
import ../sea/life
import ../sea/seabed
import ../sea/stage
import ../sea/world { World }
import ./light { Light }
import ./skeletons { Piece }

pub table flesh_color(kind: Species) -> Rgb {
  :staghorn => rgb(0.95, 0.46, 0.08)
  :plate    => rgb(0.05, 0.62, 0.72)
  :brain    => rgb(0.3, 0.72, 0.1)
  :fan      => rgb(0.46, 0.17, 0.95)
}

const bundle_color = rgb(1.7, 0.2, 0.45)

// `blush` is how plainly its eggs show, and `sway` is how far its top leans. The lamp lights all of
// a colony or none of it, as the rules have it.
pub data Look {
  root: Vec2,
  size: F32,
  terrace: F32,
  color: Rgb,
  blush: F32,
  sway: F32,
  is_lit: Bool,
}

pub fn Look.of(coral: Colony, world: World) -> Look {
  (day, time) = (world.date.day, world.wave_time())
  root = stage.place_of(coral.spot)
  decay = life.decay(coral, day)
  flesh =
    flesh_color(coral.species).mix(rgb(0.7, 0.55, 0.4), shading.random(coral.birth_order + 7) * 0.1)
  Look {
    root,
    size: life.height(coral, day) * (1 - smoothstep(0.55, 1, decay)),
    terrace: F32(seabed.terrace_of(coral.spot)),
    color: flesh.mix(gray(0.9), saturate(decay * 3)),
    blush: blush(coral),
    sway: sin(time * 0.9 - root.x * 0.008) * (if coral.species == :fan { 0.09 } else { 0 }),
    is_lit: world.lamp.reaches(coral.spot),
  }
}

// Eggs swell in the polyps' mouths as the night nears, and go as they're released.
fn blush(coral: Colony) -> F32 {
  match coral.stage {
    :growing | :spent | :missed => 0
    :ripe => 0.1
    :primed => 0.15 + 0.35 * F32(coral.darkness) / F32(coral.genes.darkness)
    :ready => 1
    :spawning => F32(coral.eggs) / F32(coral.eggs + coral.released)
  }
}

// `ids` are the colonies that the pieces were made for, and there's a Buffer for each terrace.
pub type Corals { ids: List<Int> = [], terraces: List<gpu.Buffer<Piece>> = [] }

pub fn Corals.new() -> Corals { Corals {} }

pub fn Corals.follow(edit self, living: Reef) {
  ids = living.colonies.map(coral => coral.id)
  if ids == @ids and not @terraces.is_empty() { return }
  @ids = ids
  @terraces = List.filled_by(seabed.terrace_count, k => gpu.Buffer.of(pieces_on(k, living)))
}

// Colonies that stand lower on a terrace are in front.
fn pieces_on(terrace: Int, living: Reef) -> List<Piece> {
  var pieces = List<Piece>()
  for index, coral in living.colonies {
    if seabed.terrace_of(coral.spot) != terrace { continue }
    pieces.append(skeletons.of(coral).map(piece => Piece { ..piece, owner: u32(index) }))
  }

  pieces.sorted_by(piece => living.colonies[piece.owner].spot.y)
}

pub fn Corals.draw(
  self,
  edit pass: RenderPass,
  terrace: Int,
  looks: gpu.Buffer<Look>,
  light: Light,
) {
  pass.draw_quads(
    @terraces[terrace],
    :alpha,
    piece => quad(piece, looks.items()[piece.owner], light),
    (pixel, piece) => color_at(pixel, piece, looks.items()[piece.owner], light),
  )
}

fn Look.place(self, on_skeleton: Vec2) -> Vec2 {
  @root + (on_skeleton + vec2(@sway * on_skeleton.y * on_skeleton.y, 0)) * @size
}

fn quad(piece: Piece, look: Look, light: Light) -> Quad {
  Quad.stroke(look.place(piece.from), look.place(piece.to), piece.radius * look.size + light.pixel)
}

// A point on a piece. `outside` is its distance from the outline, on the stage. `tone` shades the
// flesh, and `pallor` whitens the edges that are growing.
data Skin { outside: F32, tone: F32, pallor: F32 }

fn color_at(pixel: Fragment, piece: Piece, look: Look, light: Light) -> Rgba? {
  at = pixel.position_2d()
  (from, to, radius) = (look.place(piece.from), look.place(piece.to), piece.radius * look.size)
  from_root = (at - look.root) / max(look.size, 0.01)
  skin = match piece.form {
    :branch => branch(at, from, to, radius, from_root)
    :shelf => shelf(on_oval(at, from, to, radius), radius, look.root.x)
    :dome => dome(on_oval(at, from, to, radius), radius, look.root.x)
  }

  covered = light.coverage(skin.outside) * saturate(look.size / 4)
  if covered == 0 { return none }

  flesh = look.color.mix(gray(1), skin.pallor) * (skin.tone * (0.4 + saturate(from_root.length())))
  pulse = 0.75 + 0.25 * sin(light.time * 3 + look.root.x)

  // Living coral is fluorescent, which keeps its color in the dark.
  lamplight = if look.is_lit { light.lamp * 0.8 } else { 0 }
  lit = light.shade_under_lamp(flesh, at, look.terrace, lamplight)
    + flesh * (0.1 + look.terrace * 0.06)
  lit.mix(bundle_color * pulse, look.blush.powi(2) * saturate(beads(at - look.root)))
    .with_alpha(covered)
}

fn beads(at: Vec2) -> F32 {
  cell = at.rotate(vec2(0.16, 0.1))
  smoothstep(0.34, 0.14, (cell - cell.map(floor) - 0.5).length()) * noise(cell.map(floor)).powi(2)
    * 2.2
}

// Where a point is on the oval that spans `from` and `to`, whose outline is 1 from its middle.
fn on_oval(at: Vec2, from: Vec2, to: Vec2, radius: F32) -> Vec2 {
  (half, offset) = ((to - from) / 2, at - from.mix(to, 0.5))
  vec2(
    offset.dot(half) / max(half.length_squared(), 0.01),
    half.normalize_or_zero().cross(offset) / max(radius, 0.01),
  )
}

fn branch(at: Vec2, from: Vec2, to: Vec2, radius: F32, from_root: Vec2) -> Skin {
  along = saturate((at - from).dot(to - from) / max((to - from).length_squared(), 0.01))
  offset = at - from.mix(to, along)
  lit_side = saturate(0.55 - offset.dot(vec2(0.45, 0.6)) / max(radius, 1.5) * 0.6)
  Skin {
    outside: offset.length() - radius * (1 - along * 0.2),
    tone: 0.4 + lit_side * 0.75,
    pallor: smoothstep(0.6, 1.05, from_root.length()) * 0.5,
  }
}

// A shelf is seen from a little above. Ridges run out to its wavy rim, and its underside is dark.
fn shelf(at: Vec2, radius: F32, seed: F32) -> Skin {
  top = vec2(at.x, at.y * 1.3 + 0.28)
  angle = top.y.atan2(top.x + 0.0001)
  ruffle = 1.05 + sin(angle * 9 + seed) * 0.04
  rim = top.length() * ruffle
  ridges = 0.75 + sin(angle * 34) * 0.14 * rim + sin(rim * 19) * 0.08
  is_top = smoothstep(1.04, 0.96, rim)
  Skin {
    outside: (min(rim, at.length() * ruffle * 1.04) - 1) * radius * (1 + abs(at.x) * 2),
    tone: 0.2 + is_top * ridges * (0.35 + rim * 0.7),
    pallor: smoothstep(0.78, 0.98, rim) * is_top * 0.5,
  }
}

// Waves of one length that run in several directions cancel out along winding lines, which are the
// valleys of a brain coral.
fn dome(at: Vec2, radius: F32, seed: F32) -> Skin {
  bulge = sqrt(max(1 - at.length_squared(), 0))
  on_ball = at / (0.75 + bulge * 0.55) * (5 + radius * 0.3)
  var waves: F32 = 0
  for k in 0..7 {
    waves += cos(on_ball.dot(direction(F32(k) * 0.47)) + seed * F32(k * k))
  }

  ridge = smoothstep(0.15, 1.1, abs(waves))
  lit_side = saturate(bulge * 0.55 - at.y * 0.6 - at.x * 0.2 + 0.15)
  Skin {
    outside: (vec2(at.x, max(-at.y, at.y * 1.7)).length() - 0.98 - ridge * 0.02) * radius,
    tone: (0.12 + lit_side * 1.15) * (0.35 + ridge * 0.8),
    pallor: ridge * lit_side * 0.12,
  }
}
