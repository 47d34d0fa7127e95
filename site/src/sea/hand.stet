// What a press and a drag do, which depends on where the press was.
import shading { Vec2 }
import ../rules/lamp
import ./stage { waterline }
import ./world { World }

pub type Target = moon | lamp | water

// A press that moves less than this is a tap.
const tap_pixels: F32 = 14

pub fn target_at(at: Vec2) -> Target {
  if (at - stage.place_of(lamp.bulb)).length() < 70 { return :lamp }
  if at.y < waterline { :moon } else { :water }
}

pub type Grip {
  pub readonly target: Target,
  pub readonly has_moved: Bool = false,
  start: Vec2,
  at: Vec2,
  tap_distance: F32,
}

// `pixel` is the size of one of the window's pixels on the stage.
pub fn Grip.new(at: Vec2, pixel: F32) -> Grip {
  Grip { target: target_at(at), start: at, at, tap_distance: tap_pixels * pixel }
}

pub fn Grip.drag(edit self, to: Vec2, edit sea: World) {
  claim if not @has_moved { identical(sea.current, old sea.current) }

  if (to - @start).length() > @tap_distance { @has_moved = true }
  if @target == :water { sea.stir(to, to - @at) }
  @at = to
  @hold(edit sea)
}

// The moon stays where it's held while time goes on, so this is called at every step.
pub fn Grip.hold(self, edit sea: World) {
  match @target {
    :moon => sea.move_moon(stage.hour_angle_toward(@at))
    :lamp => if @has_moved {
      sea.set_lamp(lamp.Lamp { is_lit: true, aim: aim_through(@at) })
    }
    :water => {}
  }
}

// A tap switches the lamp, or sends a puff of water upward.
pub fn Grip.let_go(self, edit sea: World) {
  claim identical(sea.current, old sea.current)

  if @has_moved { return }
  match @target {
    :moon => @hold(edit sea)
    :lamp => sea.switch_lamp()
    :water => sea.stir(@at, shading.vec2(0, -80))
  }
}

// The aim that puts the middle of the beam through a place, or as near as the lamp will turn.
fn aim_through(at: Vec2) -> lamp.Aim {
  offset = at - stage.place_of(lamp.bulb)
  aim = F32(lamp.bulb.x) + offset.x * F32(lamp.throw) / max(offset.y, 60)
  aim.to_int_clamped(lamp.least_aim, lamp.most_aim)
}
