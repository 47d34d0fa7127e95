// What a press and a drag do, which depends on where the press was.
import shading { Vec2 }
import ../rules/lamp
import ./stage { waterline }
import ./world { World }

// `moon` is the moon itself or its ring, and `sky` is the rest of what's above the water.
pub type Target = moon | sky | lamp | water

// A press that moves less than this is a tap.
const tap_pixels: F32 = 14

// `moon` is the middle of the moon or its ring, unless they're hidden.
pub fn target_at(at: Vec2, moon: Vec2?) -> Target {
  if (at - stage.place_of(lamp.bulb)).length() < 70 { return :lamp }
  if at.y >= waterline { return :water }
  if moon is some(middle) and (at - middle).length() <= stage.moon_radius { :moon } else { :sky }
}

// `strokes` has where and how far the press has slid through the water, until it proves to be a
// drag.
pub type Grip {
  pub readonly target: Target,
  pub readonly has_moved: Bool = false,
  start: Vec2,
  at: Vec2,
  strokes: List<(Vec2, Vec2)> = [],
  tap_distance: F32,
}

// `pixel` is the size of one of the window's pixels on the stage.
pub fn Grip.new(at: Vec2, pixel: F32, moon: Vec2? = none) -> Grip {
  Grip { target: target_at(at, moon), start: at, at, tap_distance: tap_pixels * pixel }
}

// Whether it's so far only a tap on the water, a colony or empty sky, which changes nothing.
pub fn Grip.is_looking(self) -> Bool { not @has_moved and @target is :water | :sky }

pub fn Grip.drag(edit self, to: Vec2, edit sea: World) {
  claim if not @has_moved { identical(sea.current, old sea.current) }
  claim if @is_looking() { identical(sea, old sea) }

  if (to - @start).length() > @tap_distance { @has_moved = true }
  if @target == :water { @strokes.push((to, to - @at)) }
  if @has_moved {
    for (at, stroke) in @strokes { sea.stir(at, stroke) }
    @strokes.clear()
  }

  @at = to
  @hold(edit sea)
}

// The moon stays where it's held while time goes on, so this is called at every step.
pub fn Grip.hold(self, edit sea: World) {
  claim if @is_looking() { identical(sea, old sea) }

  match @target {
    :sky if not @has_moved => {}
    :moon | :sky => sea.move_moon(stage.hour_angle_toward(@at))
    :lamp => if @has_moved {
      sea.set_lamp(lamp.Lamp { is_lit: true, aim: aim_through(@at) })
    }
    :water => {}
  }
}

// A tap switches the lamp. One on the moon holds it, even if no step has come since the press.
pub fn Grip.let_go(self, edit sea: World) {
  claim identical(sea.current, old sea.current)
  claim if @is_looking() { identical(sea, old sea) }

  if @has_moved { return }
  match @target {
    :moon => @hold(edit sea)
    :lamp => sea.switch_lamp()
    :sky | :water => {}
  }
}

// The aim that puts the middle of the beam through a place, or as near as the lamp will turn.
fn aim_through(at: Vec2) -> lamp.Aim {
  offset = at - stage.place_of(lamp.bulb)
  aim = F32(lamp.bulb.x) + offset.x * F32(lamp.throw) / max(offset.y, 60)
  aim.to_int_clamped(lamp.least_aim, lamp.most_aim)
}
