// How the water moves: a gentle swell of its own, and whatever the viewer has stirred up.
import shading { Vec2, clamp, cos, exp, sin, smoothstep, vec2 }
import ../rules/calendar { Minute, minutes_per_day, noon }
import ./pace
import ./stage { waterline }

const most_swirls = 20
const strongest_push: F32 = 300
const strongest_drift: F32 = 70

// A jet that runs through `at` with the velocity `push`, and curls back on both sides of it.
pub data Swirl { at: Vec2, push: Vec2, radius: F32 = 130 }

// `drift` carries all of the water to the right, or to the left if it's negative. `swell_time` is
// how far the swell has got, in seconds.
pub type Current {
  pub readonly swirls: List<Swirl> = [],
  pub readonly drift: F32 = 0,
  pub readonly swell_time: F32 = 0,
}

pub fn Current.new() -> Current { Current {} }

// Something at `at` has just moved by `stroke`.
pub fn Current.stir(edit self, at: Vec2, stroke: Vec2) {
  @drift = clamp(@drift + stroke.x * 0.035, -strongest_drift, strongest_drift)
  is_new_place = @swirls.last().map(last => (last.at - at).length() > 70) else true
  if is_new_place {
    if @swirls.size == most_swirls { _ = @swirls.remove(0) }
    @swirls.push(Swirl { at, push: Vec2.zero() })
  }

  edit latest = @swirls[@swirls.size - 1]
  push = latest.push + stroke * 2.2
  latest.push = push * (strongest_push / max(push.length(), strongest_push))
}

// Swirls travel on, spread out and die down.
pub fn Current.step(edit self, seconds: F32) {
  @drift *= exp(seconds * -0.12)
  for edit swirl in @swirls {
    swirl.at += swirl.push * (seconds * 0.3)
    swirl.radius += seconds * 12
    swirl.push *= exp(seconds * -0.5)
  }

  @swirls.retain(swirl => swirl.push.length() > 3)
}

// The swell goes by the reef's clock, so a night has the same one however long it took to come. It
// starts again at noon, when there's no spawn to be jolted.
pub fn Current.keep_time(edit self, minute: Minute) {
  @swell_time = F32((minute - noon).floor_mod(minutes_per_day)) / pace.spawning
}

pub fn Current.at(self, at: Vec2) -> Vec2 { flow(at, @swell_time, @swirls, @drift) }

// The water's velocity. Shaders call this too, so what they carry along stays with the eggs.
pub fn flow(at: Vec2, time: F32, swirls: [Swirl], drift: F32) -> Vec2 {
  velocity = swell(at, time) + stirring(at, swirls) + vec2(drift, 0)

  // Water doesn't flow through its own surface.
  vec2(velocity.x, velocity.y * smoothstep(waterline, waterline + 60, at.y))
}

// Each wave moves the water along its own crests, so together they make eddies but pile nothing up.
fn swell(at: Vec2, time: F32) -> Vec2 {
  vec2(sin(time * 0.21 + 1) * 7, 0)
    + vec2(11, -7) * cos(at.x * 0.007 + at.y * 0.011 + time * 0.33)
    + vec2(8, 6) * cos(at.x * 0.015 - at.y * 0.02 - time * 0.47)
    + vec2(5, -6) * cos(at.x * 0.037 + at.y * 0.031 + time * 0.8)
}

pub fn stirring(at: Vec2, swirls: [Swirl]) -> Vec2 {
  var sum = Vec2.zero()
  for swirl in swirls {
    offset = (at - swirl.at) / swirl.radius
    nearness = max(1 - offset.length_squared(), 0)
    curl = vec2(-offset.y, offset.x) * (6 * swirl.push.cross(offset))
    sum += (swirl.push * nearness + curl) * (nearness * nearness)
  }

  sum
}
