// What's in the water on a spawning night. This moves it about, and tells the reef what meets what.
import random { Rng }
import shading { Vec2, direction, exp, vec2 }
import ../rules/calendar { Day }
import ../rules/lamp { Spot }
import ../rules/reef { Reef }
import ../rules/species { Species }
import ./current { Current }
import ./larvae
import ./life
import ./pace
import ./scent { Trace }
import ./stage { waterline }

pub const rise_speed: F32 = 30
const dive_speed: F32 = 62

// After this long, an egg has either died or hatched into a larva.
pub const egg_seconds: F32 = 21
const milt_seconds: F32 = 18

// One cloud of sperm stands for that of this many bundles.
const bundles_per_cloud = 8

// The chance that an egg in a fresh cloud is fertilized, each time that it's tried.
const fertility = 0.085
const tries_per_second: F32 = 2

// An egg, or the larva that it becomes. `egg` is its number in the reef's brood, `fertilized_at` is
// its age at that moment, and `goal` is where the larva is swimming to.
pub data Drifter {
  egg: Size,
  species: Species,
  at: Vec2,
  age: F32 = 0,
  fertilized_at: F32? = none,
  goal: Spot? = none,
}

// A cloud of sperm, from the same bundle as the egg `donor`.
data Milt { donor: Size, at: Vec2, age: F32 = 0 }

// A cloud spreads as it ages.
fn Milt.covers(self, at: Vec2) -> Bool {
  radius = 26 + @age * 3.5
  (@at - at).length_squared() <= radius * radius
}

// `is_hatching` says that the night has moved on from eggs to larvae.
pub type Spawn {
  pub readonly drifters: List<Drifter> = [],
  pub readonly traces: List<Trace> = [],
  pub readonly is_hatching: Bool = false,
  clouds: List<Milt> = [],
}
  // Real time moves no scent.
  claim every method except [spread_scent, pass_minute, release] { identical(@traces, old @traces) }

pub fn Spawn.new() -> Spawn { Spawn {} }

pub fn Spawn.is_empty(self) -> Bool {
  @drifters.is_empty() and @traces.is_empty() and @clouds.is_empty()
}

// Scent moves a whole minute at a time, so who smells it doesn't depend on where the steps fall.
pub fn Spawn.spread_scent(edit self, water: Current) {
  scent.spread(edit @traces, water, 1 / pace.spawning)
}

// One minute's spawning, by every colony whose moment has come.
pub fn Spawn.pass_minute(edit self, edit corals: Reef, day: Day, edit rng: Rng) {
  // The colonies smell the same rings that are drawn.
  claim before scent.waft(rings, _, today) { identical(rings, old @traces) and today == day }
  claim scent.waft.calls.size == 1

  scent.waft(@traces, edit corals, day)
  for index in 0..corals.colonies.size {
    if corals.colonies[index].stage == :spawning { @release(index, edit corals, day, edit rng) }
  }
}

fn Spawn.release(edit self, index: Size, edit corals: Reef, day: Day, edit rng: Rng) {
  coral = corals.colonies[index]
  (heart, size) = (life.heart(coral, day), life.height(coral, day))
  first = corals.brood.eggs.size
  corals.release(index)
  if coral.released == 0 { @traces.push(Trace { species: coral.species, at: heart }) }
  if coral.released % bundles_per_cloud == 0 { @clouds.push(Milt { donor: first, at: heart }) }
  for egg in first..corals.brood.eggs.size {
    (x, y) = rng.float32_pair()
    at = heart + vec2(x - 0.5, y * 0.5 - 0.35) * (size * 0.8)
    @drifters.push(Drifter { egg, species: coral.species, at })
  }
}

pub fn Spawn.step(edit self, edit corals: Reef, water: Current, seconds: F32, edit rng: Rng) {
  // A larva that settles takes an id, and World claims that none is given out twice. Without this,
  // proving that of World.step takes a long search.
  claim corals.next_id >= old corals.next_id

  for edit cloud in @clouds {
    cloud.at += (water.at(cloud.at) + buoyancy(cloud.at, 0.5)) * seconds
    cloud.age += seconds
  }

  for edit drifter in @drifters {
    drifter.move(water.at(drifter.at), seconds)
    if drifter.fertilized_at is none and rng.chance(F64(seconds * tries_per_second)) {
      drifter.mingle(@clouds, edit corals, edit rng)
    }

    if drifter.age >= egg_seconds { drifter.grow_up(edit corals, edit rng) }
  }

  @clouds.retain(cloud => cloud.age < milt_seconds)
  @drifters.retain(drifter => corals.brood.eggs[drifter.egg].fate == :adrift)
  @is_hatching = @is_still_hatching() or @count_larvae() * 4 > @drifters.size
}

fn Spawn.count_larvae(self) -> Int { @drifters.count(drifter => drifter.goal is not none) }

// The larvae's share goes up and down as they hatch and land. So once the hatching has begun, it
// lasts until they've all gone and no egg is about to follow.
fn Spawn.is_still_hatching(self) -> Bool {
  @is_hatching and @drifters.any(drifter => drifter.age > egg_seconds - 3)
}

// Spawn floats up and gathers in a slick. `lightness`, from 0 to 1, says how quickly and how high.
fn buoyancy(at: Vec2, lightness: F32) -> Vec2 {
  slick = waterline + 7 + (1 - lightness).powi(2) * 42
  vec2(0, -rise_speed * (0.7 + lightness * 0.6) * ((at.y - slick) / 25).clamp(-1, 1))
}

fn Drifter.move(edit self, flow: Vec2, seconds: F32) {
  quirk = shading.random(@egg)
  var velocity = flow + direction(quirk * 900 + @age * (quirk - 0.5) * 3) * 5
  if @goal is some(goal) {
    // A larva is a strong enough swimmer to make headway against most currents.
    heading = (stage.place_of(goal) - @at).normalize_or_zero()
    velocity = velocity * 0.6 + heading * (dive_speed * (0.8 + quirk * 0.5))
  } else {
    velocity += buoyancy(@at, quirk)
  }

  @at += velocity * seconds
  @age += seconds
}

// The egg is offered the sperm of any colony at all, and the reef's rules refuse the wrong ones.
fn Drifter.mingle(edit self, clouds: [Milt], edit corals: Reef, edit rng: Rng) {
  // Only this egg can change, and only by a cloud that it's in. It turns gold just if it does.
  spec before = old corals.brood.eggs
  claim every i, other in before { i == @egg or corals.brood.eggs[i] == other }
  claim if @egg < before.size and corals.brood.eggs[@egg] != before[@egg] {
    @fertilized_at is not none and any cloud in clouds {
      cloud.covers(@at)
        and cloud.donor < before.size
        and corals.brood.eggs[@egg].father == before[cloud.donor].mother
    }
  } else {
    identical(self, old self)
  }

  for cloud in clouds {
    if not cloud.covers(@at) { continue }
    if rng.chance(fertility * F64(exp(cloud.age / -9))) and corals.fertilize(@egg, cloud.donor) {
      @fertilized_at = @age
      return
    }
  }
}

// A larva that hasn't found the reef by this age never will.
const larva_seconds: F32 = 36

fn Drifter.grow_up(edit self, edit corals: Reef, edit rng: Rng) {
  if @goal is none and @fertilized_at is not none { @goal = larvae.choose_site(@at, edit rng) }
  if @goal is some(goal) and @age < larva_seconds {
    has_arrived = (stage.place_of(goal) - @at).length() < 12
    if has_arrived { larvae.land(@egg, goal, edit corals, edit rng) }
  } else {
    corals.lose(@egg, :perished)
  }
}
