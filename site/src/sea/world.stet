// The whole simulation. It doesn't use the GPU, so it outlasts one that the browser takes away.
import random { Rng }
import shading { Vec2, exp, mix }
import ../rules/calendar { Date, minutes_per_day, minutes_so_far }
import ../rules/lamp { Lamp }
import ../rules/ledger { Account, Ledger }
import ../rules/moon { HourAngle, Moon }
import ../rules/reef { Reef }
import ./current { Current }
import ./fish { Fish }
import ./life
import ./pace
import ./record { Record }
import ./scent { Trace }
import ./spawn { Spawn }

// The world opens three evenings after August's full moon.
const opening_day = 228

// `seconds` is how long the water has been moving. `speed` is the clock's, in minutes a second, and
// `spare` is the part of a minute that it has yet to count, or of a day while it's skipping days.
// `is_tonight_wanted` says that the viewer has moved the moon or the lamp since the last watch
// ended. `this_evening` is the world as it was at the last 17:15. If a colony then releases its
// first egg, that becomes `spawning_evening`, which the viewer can go back to.
pub type World {
  pub readonly reef: Reef,
  pub readonly date: Date = Date { year: 1, day: 0, minute: calendar.sunset },
  pub readonly moon: Moon = Moon { age: 0 },
  pub readonly lamp: Lamp = Lamp {},
  pub readonly current: Current = Current(),
  pub readonly spawn: Spawn = Spawn(),
  pub readonly fish: List<Fish> = fish.gather(),
  pub readonly past_years: List<Record> = [],
  pub readonly ledger: Ledger = Ledger(),
  pub readonly seconds: F64 = 0.0,
  pub readonly is_skipping: Bool = false,
  pub readonly is_tonight_wanted: Bool = false,
  speed: F32 = 0,
  spare: F32 = 0,
  rng: Rng,
  this_evening: Frozen<World>? = none,
  spawning_evening: Frozen<World>? = none,
}
  // A world never starts itself over.
  claim every method { World.new never called }
  // Only the viewer changes the lamp.
  claim every method except [set_lamp, switch_lamp, go_back] { @lamp == old @lamp }
  // Short of going back, what the viewer does has no effect on a colony or an egg until time
  // passes.
  claim every method except [
    step,
    run_clock,
    count_minutes,
    skip_days,
    pass_minute,
    end_year,
    go_back,
  ] { @reef == old @reef and @date == old @date }
  // The moon keeps step with the calendar unless the viewer moves it, so the lamp can't.
  claim every method except [move_moon, go_back] {
    moon_lead(@moon, @date) == moon_lead(old @moon, old @date)
  }
  // A finished year's accounts add up to its row in the logbook, and never change.
  claim @ledger.past_years.size == @past_years.size
  claim every i, row in @past_years { row.is_sum_of(@ledger.past_years[i]) }
  claim every method {
    @past_years.size >= old @past_years.size
      and every i, accounts in old @ledger.past_years { @ledger.past_years[i] == accounts }
  }
  // An id that has been given out is never free again, in this try or any other.
  claim every method { @reef.next_id >= old @reef.next_id }
  // Going back leads only to a 17:15 of this year that has already come.
  claim if @this_evening is some(evening) { is_evening_of(evening.value, self) }
  claim if @spawning_evening is some(evening) { is_evening_of(evening.value, self) }
  // Only time changes where it leads, so nothing that the viewer does in one try is in the next.
  claim every method except [
    step,
    run_clock,
    count_minutes,
    skip_days,
    pass_minute,
    end_year,
    save_evening,
    pick_evening,
  ] {
    identical(@spawning_evening, old @spawning_evening)
      and (@this_evening is none or identical(@this_evening, old @this_evening))
  }

spec fn is_evening_of(earlier: World, now: World) -> Bool {
  earlier.date.minute == 17 * 60 + 15
    and earlier.date.year == now.date.year
    and minutes_so_far(earlier.date) <= minutes_so_far(now.date)
    and earlier.reef.next_id <= now.reef.next_id
    and earlier.past_years == now.past_years
    and earlier.ledger.past_years == now.ledger.past_years
    and earlier.this_evening is none
    and earlier.spawning_evening is none
}

// All of a world but the evenings that it remembers.
spec fn present(world: World) -> World {
  World { ..world, this_evening: none, spawning_evening: none }
}

// How many minutes further the moon is through its month than the calendar is.
spec fn moon_lead(sky: Moon, now: Date) -> Int {
  (sky.age - minutes_so_far(now)).floor_mod(calendar.days_per_month * minutes_per_day)
}

// The year so far is really lived through, so the first night is like any other.
pub fn World.new(seed: Int) -> World {
  var rng = random.new(seed)
  founded = life.found_reef(edit rng)
  var world = World { reef: founded, rng }
  while (world.date.day, world.date.minute) != (opening_day, pace.evening) { world.pass_minute() }
  world.save_evening()
  world
}

// The time of day in minutes, with its fraction, so that the sky turns smoothly.
pub fn World.time_of_day(self) -> F32 {
  F32(@date.minute) + (if @is_skipping { 0 } else { @spare })
}

// The rings of scent on their way from this minute to the next, so that they widen smoothly.
pub fn World.rings(self) -> List<Trace> {
  var rings = @spawn.traces
  scent.spread(edit rings, @current, @spare / pace.spawning)
  rings
}

// An F32 would make the waves judder after some hours, so their clock goes round.
pub fn World.wave_time(self) -> F32 { F32(@seconds % 7200.0) }

pub fn World.this_year(self) -> Record { Record.of(@date.year, @reef) }

// The accounts of a finished year, or of this one so far.
pub fn World.accounts(self, year: Int) -> List<Account> {
  require 1 <= year <= @past_years.size + 1
  claim if year <= @past_years.size {
    result == @ledger.past_years[year - 1]
  } else {
    result == @ledger.this_year(@reef) and @this_year().is_sum_of(result)
  }

  if year <= @past_years.size { @ledger.past_years[year - 1] } else { @ledger.this_year(@reef) }
}

// ## What the viewer does

pub fn World.stir(edit self, at: Vec2, stroke: Vec2) { @current.stir(at, stroke) }

pub fn World.move_moon(edit self, hour_angle: HourAngle) {
  @moon = Moon.placed(hour_angle, @date.minute)
  @attend()
}

pub fn World.set_lamp(edit self, setting: Lamp) {
  @lamp = setting
  @attend()
}

pub fn World.switch_lamp(edit self) { @set_lamp(Lamp { ..@lamp, is_lit: not @lamp.is_lit }) }

// The clock slows down for the viewer, and won't skip the coming night.
fn World.attend(edit self) {
  @is_tonight_wanted = true
  @speed = min(@speed, pace.watching)
}

// ## Trying a night again

pub fn World.can_go_back(self) -> Bool { @spawning_evening is not none }

pub fn World.go_back(edit self) {
  claim if old @spawning_evening is some(evening) {
    identical(present(self), World { ..present(evening.value), reef: @reef })
      and reef.is_same_but_for_next_id(@reef, evening.reef)
  } else {
    identical(self, old self)
  }

  // It never reopens a finished year, or leaps ahead.
  claim @date.year == old @date.year and minutes_so_far(@date) <= minutes_so_far(old @date)
  claim @past_years == old @past_years and @ledger.past_years == old @ledger.past_years

  // The numbers go on from where the try that's given up left them.
  claim @reef.next_id == old @reef.next_id

  evening = @spawning_evening else return
  var corals = evening.reef
  corals.skip_ids(@reef.next_id)
  self = World { ..copy evening.value, reef: corals, spawning_evening: evening }
}

// Saves the world if it's 17:15, in case this turns out to be a spawning night.
fn World.save_evening(edit self) {
  claim identical(self, World { ..old self, this_evening: @this_evening })
  claim if @date.minute == 17 * 60 + 15 {
    @this_evening is some(evening) and identical(evening.value, present(self))
  }

  if @date.minute != pace.evening { return }

  // It leaves out the earlier evenings, or they'd pile up inside each other.
  @this_evening = Frozen.of(World { ..self, this_evening: none, spawning_evening: none })
}

// Makes the saved evening the one to go back to, once a colony has released its first egg in it.
fn World.pick_evening(edit self) {
  claim identical(present(self), present(old self))

  if @this_evening is some(evening) and @count_spawned() > evening.count_spawned() {
    @spawning_evening = @this_evening.take()
  }
}

fn World.count_spawned(self) -> Int { @reef.colonies.count(coral => coral.released > 0) }

// ## Time

pub fn World.step(edit self, seconds: F32) {
  // No minute is jumped over or lived twice, even while days are skipped.
  claim minutes_so_far(@date) == minutes_so_far(old @date) + World.pass_minute.calls.size

  // The simulation never looks up an account.
  claim World.accounts never called

  // Nor does it go back by itself.
  claim World.go_back never called

  // An evening is saved partway through a step, which may have had more minutes to count. After
  // going back, those have to pass before the water moves, as they did the first time.
  if not @is_skipping { @count_minutes() }

  @seconds += seconds
  @current.step(seconds)
  fish.step(edit @fish, @spawn.drifters, edit @reef, @current, @wave_time(), seconds)
  @spawn.step(edit @reef, @current, seconds, edit @rng)
  if @is_skipping { @skip_days(seconds) } else { @run_clock(seconds) }
}

fn World.run_clock(edit self, seconds: F32) {
  claim minutes_so_far(@date) == minutes_so_far(old @date) + World.pass_minute.calls.size

  @speed = if @spawn.is_empty() { @eased_speed(seconds) } else { pace.spawning }
  @spare += seconds * @speed
  @count_minutes()
}

// No colony spawns on a day that's skipped, so only these minutes have evenings worth saving.
fn World.count_minutes(edit self) {
  claim minutes_so_far(@date) == minutes_so_far(old @date) + World.pass_minute.calls.size

  while @spare >= 1 {
    @spare -= 1
    @pass_minute()
    @save_evening()
    @pick_evening()
    if @date.minute == pace.afternoon and @can_skip_today() { (@is_skipping, @spare) = (true, 0) }
  }
}

fn World.eased_speed(self, seconds: F32) -> F32 {
  is_dark_for_any = not @moon.shines(@date.minute) and pace.is_any_waiting(@reef, @lamp)
  goal = pace.minutes_per_second(@reef, @date.minute, is_dark_for_any, @is_tonight_wanted)
  mix(goal, @speed, exp(seconds * (if goal < @speed { -8 } else { -1.5 })))
}

fn World.skip_days(edit self, seconds: F32) {
  claim minutes_so_far(@date) == minutes_so_far(old @date) + World.pass_minute.calls.size

  @spare += seconds * pace.days_per_second(@reef)
  while @spare >= 1 and @can_skip_today() {
    invariant minutes_so_far(@date) == minutes_so_far(old @date) + World.pass_minute.calls.size

    @spare -= 1
    for _ in 0..minutes_per_day { @pass_minute() }
  }

  if not @can_skip_today() { (@is_skipping, @spare, @speed) = (false, 0, 0) }
}

fn World.can_skip_today(self) -> Bool {
  @spawn.is_empty() and not (@is_tonight_wanted or pace.is_promising(@reef, @moon, @lamp))
}

fn World.pass_minute(edit self) {
  spec now = (old @date).next_minute()
  claim @date == now and @moon == (old @moon).after(1) and @lamp == old @lamp

  // The reef has one day at each noon, each minute of the night once, and one new year's day.
  claim Reef.pass_day.calls.size == (if now.minute == calendar.noon { 1 } else { 0 })
  claim Reef.pass_minute.calls.size == (if calendar.is_night(now.minute) { 1 } else { 0 })
  claim Reef.begin_year.calls.size == (if now.day == 0 and now.minute == 0 { 1 } else { 0 })

  // Scent spreads and is smelled once in each minute of the night.
  claim Spawn.spread_scent.calls.size == Reef.pass_minute.calls.size
  claim Spawn.pass_minute.calls.size == Reef.pass_minute.calls.size

  // The ledger hears of each of those minutes and new years too.
  claim Ledger.pass_minute.calls.size == Reef.pass_minute.calls.size
  claim Ledger.end_year.calls.size == Reef.begin_year.calls.size
  claim before Ledger.pass_minute(_, _, date, sky, light) {
    Spawn.pass_minute called and date == now and sky == (old @moon).after(1) and light == old @lamp
  }

  // The reef is told the world's own date, moon and lamp.
  claim before Reef.pass_day(_, day) { day == now.day }
  claim before Reef.pass_minute(_, minute, sky, light) {
    minute == now.minute and sky == (old @moon).after(1) and light == old @lamp
  }

  if @date.next_minute().year != @date.year { @end_year() }
  @date = @date.next_minute()
  @moon = @moon.after(1)
  @current.keep_time(@date.minute)
  if @date.minute == calendar.noon { @reef.pass_day(@date.day) }
  if @date.minute == pace.end_of_watch { @is_tonight_wanted = false }
  if calendar.is_night(@date.minute) {
    @reef.pass_minute(@date.minute, @moon, @lamp)
    @spawn.spread_scent(@current)
    @spawn.pass_minute(edit @reef, @date.day, edit @rng)
    @ledger.pass_minute(@reef, @date, @moon, @lamp)
  }
}

fn World.end_year(edit self) {
  @past_years.push(@this_year())
  @ledger.end_year(@reef)
  @reef.begin_year(@reef.colonies.filter(life.is_in_last_year).map(coral => coral.id))
  @spawn = Spawn()

  // A finished year's accounts never change, so there's no going back into it.
  (@this_evening, @spawning_evening) = (none, none)
}
