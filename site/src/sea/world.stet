// The whole simulation. It doesn't use the GPU, so it outlasts one that the browser takes away.
import random { Rng }
import shading { Vec2 }
import ../rules/calendar { Date, minutes_per_day }
import ../rules/lamp { Lamp }
import ../rules/moon { Moon }
import ../rules/reef { Reef }
import ./current { Current }
import ./life
import ./spawn { Spawn }

// The world opens just before sunset, three nights after August's full moon.
const opening_day = 228
const opening_minute = calendar.sunset - 45

const minutes_per_second: F32 = 8

// `seconds` is how long the water has been moving, and `spare_minutes` is the part of a minute that
// the clock has yet to count.
pub type World {
  pub readonly reef: Reef,
  pub readonly date: Date = Date { year: 1, day: 0, minute: calendar.sunset },
  pub readonly moon: Moon = Moon { age: 0 },
  pub readonly lamp: Lamp = Lamp {},
  pub readonly current: Current = Current(),
  pub readonly spawn: Spawn = Spawn(),
  pub readonly seconds: F64 = 0.0,
  spare_minutes: F32 = 0,
  rng: Rng,
}

// The year so far is really lived through, so the first night is like any other.
pub fn World.new(seed: Int) -> World {
  var rng = random.new(seed)
  founded = life.found_reef(edit rng)
  var world = World { reef: founded, rng }
  world.pass_minutes(opening_day * minutes_per_day + opening_minute - calendar.sunset)
  world
}

// The time of day in minutes, with its fraction, so that the sky turns smoothly.
pub fn World.time_of_day(self) -> F32 { F32(@date.minute) + @spare_minutes }

// An F32 would make the waves judder after some hours, so their clock goes round.
pub fn World.wave_time(self) -> F32 { F32(@seconds % 7200.0) }

pub fn World.stir(edit self, at: Vec2, stroke: Vec2) { @current.stir(at, stroke) }

pub fn World.step(edit self, seconds: F32) {
  @seconds += seconds
  @current.step(seconds)
  @spawn.step(edit @reef, @current, @wave_time(), seconds, edit @rng)
  @spare_minutes += seconds * minutes_per_second
  minutes = @spare_minutes.floor()
  @spare_minutes -= minutes
  @pass_minutes(minutes.to_int_clamped())
}

fn World.pass_minutes(edit self, count: Int) {
  for _ in 0..count {
    @date = @date.next_minute()
    @moon = @moon.next_minute()
    if @date.minute == calendar.noon { @reef.pass_day(@date.day) }
    if calendar.is_night(@date.minute) {
      @reef.pass_minute(@date.minute, @moon, @lamp)
      @spawn.pass_minute(edit @reef, @date.day, edit @rng)
    }
  }
}
