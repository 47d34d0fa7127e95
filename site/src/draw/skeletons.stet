// The shape of each kind of coral, as a list of pieces. A skeleton stands on (0, 0), and is about 1
// high. A colony's birth order seeds it, so no two are alike.
import math { pi }
import random { Rng }
import shading { Vec2, direction, vec2 }
import ../rules/colony { Colony }

pub type Form = branch | shelf | dome

// A branch runs from `from` to `to`, and a shelf or a dome spans them. `owner` is the colony's
// position in the reef.
pub data Piece { form: Form, from: Vec2, to: Vec2, radius: F32, owner: u32 = 0 }

const upward = F32(-pi / 2.0)

pub fn of(coral: Colony) -> List<Piece> {
  var rng = random.new(coral.birth_order), pieces = List<Piece>()
  match coral.species {
    :staghorn => add_antlers(edit pieces, edit rng)
    :plate => add_shelves(edit pieces, edit rng)
    :brain => add_domes(edit pieces, edit rng)
    :fan => add_fan(edit pieces, edit rng)
  }

  pieces
}

// A number from -1 to 1.
fn wobble(edit rng: Rng) -> F32 { F32(rng.float() * 2.0 - 1.0) }

// How a branch divides. Each fork turns by about `spread`, and is `shrink` times as long.
data Habit { spread: F32, shrink: F32, taper: F32 }
data Shoot { from: Vec2, angle: F32, length: F32, radius: F32, forks: Int }

fn add_branches(edit pieces: List<Piece>, shoot: Shoot, habit: Habit, edit rng: Rng) {
  to = shoot.from + direction(shoot.angle) * shoot.length
  pieces.push(Piece { form: :branch, from: shoot.from, to, radius: shoot.radius })
  if shoot.forks == 0 { return }
  for side in [F32(-1), 1] {
    turned = shoot.angle + habit.spread * (side + wobble(edit rng) * 0.6)
    fork = Shoot {
      from: to,
      angle: shading.mix(turned, upward, 0.14),
      length: shoot.length * habit.shrink * (1 + wobble(edit rng) * 0.28),
      radius: shoot.radius * habit.taper,
      forks: shoot.forks - 1,
    }

    add_branches(edit pieces, fork, habit, edit rng)
  }
}

fn add_antlers(edit pieces: List<Piece>, edit rng: Rng) {
  for lean in [F32(-0.3), 0.35, -1.05, 1, 0] {
    angle = upward + lean + wobble(edit rng) * 0.15
    length = 0.3 + wobble(edit rng) * 0.06
    trunk = Shoot { from: vec2(lean * 0.05, 0), angle, length, radius: 0.044, forks: 3 }
    add_branches(edit pieces, trunk, Habit { spread: 0.46, shrink: 0.76, taper: 0.8 }, edit rng)
  }
}

fn add_fan(edit pieces: List<Piece>, edit rng: Rng) {
  fork = vec2(wobble(edit rng) * 0.04, -0.14)
  pieces.push(Piece { form: :branch, from: Vec2.zero(), to: fork, radius: 0.03 })
  for lean in [F32(-0.85), 0.85, 0] {
    rib = Shoot { from: fork, angle: upward + lean, length: 0.25, radius: 0.021, forks: 5 }
    add_branches(edit pieces, rib, Habit { spread: 0.38, shrink: 0.8, taper: 0.78 }, edit rng)
  }
}

// The lowest shelf comes first, so that each one above it overlaps it.
fn add_shelves(edit pieces: List<Piece>, edit rng: Rng) {
  side: F32 = if rng.chance(0.5) { 1 } else { -1 }
  for tier in 0..4 {
    level = F32(tier)
    lean = (if tier % 2 == 0 { side } else { -side }) * (0.24 - level * 0.06)
    middle = vec2(lean + wobble(edit rng) * 0.05, -0.17 - level * 0.185)
    half = direction(-lean * 0.5 + wobble(edit rng) * 0.07) * (0.52 - level * 0.07)
    pieces.push(Piece { form: :branch, from: vec2(0, -level * 0.16), to: middle, radius: 0.05 })
    pieces.push(Piece { form: :shelf, from: middle - half, to: middle + half, radius: 0.135 })
  }
}

// A large dome, with a small one in front of it.
fn add_domes(edit pieces: List<Piece>, edit rng: Rng) {
  small = vec2(shading.sign(wobble(edit rng)) * 0.32, -0.04)
  for (middle, radius) in [(vec2(0, -0.17), F32(0.42)), (small, 0.21 + wobble(edit rng) * 0.04)] {
    half = vec2(radius * 1.12, 0)
    pieces.push(Piece { form: :dome, from: middle - half, to: middle + half, radius })
  }
}
