// One coral colony: how it pays for its eggs, and how it chooses the moment to release them. Other
// modules can only change a Colony through these methods, so its claims hold whatever they do.
import ./calendar { Minute, dusk, watch_minutes }
import ./lamp { Spot }
import ./species { Genes, Species }

pub const egg_cost = 100
pub const most_daily_income = 36
pub const adult_age = 2
pub const eggs_per_minute = 2

// Only water that's warmer than this, in hundredths of a degree, ripens eggs.
pub const warm_water = 2700

// A colony's year, in order. Warmth makes it `ripe`, and an evening with no darkness makes it
// `primed`. A dark evening then makes it `ready`. If autumn comes first, it has `missed` its night.
pub type Stage = growing | ripe | primed | ready | spawning | spent | missed

// The ids of the two colonies that a recruit came from. A founder has none.
pub data Parents { mother: Int, father: Int }

// `id` names it for good. `birth_order` is how many colonies its reef had before it, leaving out
// those of tries that were given up. Its lifespan, size and shape go by that, and never by its id.
//
// `earned` is the food that it has put by this year, of which `savings` isn't spent yet. It holds
// `eggs`, and has let go of `released`. `warmth`, `darkness` and `waited` are what it has felt, to
// compare with its genes.
pub type Colony {
  pub readonly id: Int,
  pub readonly birth_order: Int,
  pub readonly species: Species,
  pub readonly genes: Genes,
  pub readonly spot: Spot,
  pub readonly age: Int,
  pub readonly parents: Parents?,
  pub readonly stage: Stage = :growing,
  pub readonly earned: Int = 0,
  pub readonly savings: Int = 0,
  pub readonly eggs: Int = 0,
  pub readonly released: Int = 0,
  pub readonly warmth: Int = 0,
  pub readonly darkness: Int = 0,
  pub readonly waited: Int = 0,
  pub readonly has_seen_bright_evening: Bool = false,
}
  // Every egg that it holds or has released was paid for, and it's never in debt.
  claim @earned == @savings + egg_cost * (@eggs + @released)
  claim @savings >= 0 and @eggs >= 0 and @released >= 0
  // No egg leaves until the colony's own cues have all been met.
  claim if @released > 0 { @stage is :spawning | :spent }
  claim if @stage is not :growing { @warmth >= @genes.warmth }
  claim if @stage is :primed | :ready | :spawning | :spent { @has_seen_bright_evening }
  claim if @stage is :ready | :spawning | :spent { @darkness >= @genes.darkness }
  // Its patience only runs down once it's ready.
  claim if @stage is :growing | :ripe | :primed { @waited == 0 }
  claim if @stage == :primed { @darkness < @genes.darkness }
  // It can't ripen with nothing to release, and one that's too young to spawn has nothing.
  claim if @stage is :ripe | :primed | :ready | :spawning { @eggs > 0 }
  claim if @age < adult_age { @earned == 0 }
  claim every method { is_same_colony(old self, self) and @age == old @age }
  // Food and each cue have one way in, and eggs have one way out.
  claim every method except [pass_day] { @earned == old @earned and @warmth == old @warmth }
  claim every method except [pass_minute, watch] {
    @darkness == old @darkness
      and @waited == old @waited
      and @has_seen_bright_evening == old @has_seen_bright_evening
  }
  claim every method except [release] { @released == old @released }

// What a colony keeps for life.
pub spec fn is_same_colony(a: Colony, b: Colony) -> Bool {
  a.id == b.id
    and a.birth_order == b.birth_order
    and a.species == b.species
    and a.genes == b.genes
    and a.spot == b.spot
    and a.parents == b.parents
}

// It has no food, no eggs and no warmth, and remembers no evening.
pub spec fn has_nothing(coral: Colony) -> Bool {
  coral.stage == :growing
    and (coral.earned, coral.savings, coral.eggs, coral.released) == (0, 0, 0, 0)
    and (coral.warmth, coral.darkness, coral.waited) == (0, 0, 0)
    and not coral.has_seen_bright_evening
}

pub fn Colony.new(
  id: Int,
  birth_order: Int,
  species: Species,
  genes: Genes,
  spot: Spot,
  age: Int,
  parents: Parents? = none,
) -> Colony {
  claim has_nothing(result) and result.parents == parents
  claim (result.id, result.birth_order, result.species, result.genes, result.spot, result.age)
    == (id, birth_order, species, genes, spot, age)

  Colony { id, birth_order, species, genes, spot, age, parents }
}

pub fn Colony.next_year(self) -> Colony {
  claim is_same_colony(self, result) and result.age == @age + 1 and has_nothing(result)

  Colony(@id, @birth_order, @species, @genes, @spot, @age + 1, parents: @parents)
}

// Larger colonies catch more food, and young ones put it all into growing.
pub fn Colony.daily_income(self) -> Int {
  claim if @age < adult_age { result == 0 } else { 0 < result <= most_daily_income }

  if @age < adult_age { 0 } else { 12 + 4 * min(@age, 6) }
}

// Warmth picks the season.
pub fn Colony.pass_day(edit self, temperature: Int) {
  claim @earned <= old @earned + @daily_income()
  claim @warmth <= old @warmth + max(temperature - warm_water, 0)
  claim if old @stage == :growing {
    @earned == old @earned + @daily_income()
      and @warmth == old @warmth + max(temperature - warm_water, 0)
      and @savings < egg_cost
      and @stage == (if @eggs > 0 and @warmth >= @genes.warmth { :ripe } else { :growing })
  } else if old @stage is :ripe | :primed and temperature < warm_water {
    self == Colony { ..old self, stage: :missed, eggs: 0, savings: old @earned }
  } else {
    self == old self
  }

  if @stage == :growing {
    income = @daily_income()
    bought = (@savings + income) / egg_cost
    @earned += income
    @savings += income - bought * egg_cost
    @eggs += bought
    @warmth += max(temperature - warm_water, 0)
    if @eggs > 0 and @warmth >= @genes.warmth { @stage = :ripe }
  } else if @stage is :ripe | :primed and temperature < warm_water {
    // The eggs are absorbed again.
    @savings += @eggs * egg_cost
    @eggs = 0
    @stage = :missed
  }
}

// Darkness picks the night. `is_dark` says whether any light falls on this colony.
pub fn Colony.pass_minute(edit self, minute: Minute, is_dark: Bool) {
  // It only counts the darkness that it really has after sunset, and begins again each evening.
  spec gain = if is_dark and calendar.is_watch(minute) { 1 } else { 0 }
  claim @darkness <= max(old @darkness + gain, gain)
  claim if minute == dusk and old @stage is :ripe | :primed { @darkness == gain }
  claim if old @stage is :ripe | :primed and minute != dusk { @darkness == old @darkness + gain }
  claim if old @stage == :primed and gain == 1 and @darkness >= @genes.darkness { @stage == :ready }

  // An evening is only bright if the whole watch has gone by with no darkness.
  claim if @has_seen_bright_evening and not old @has_seen_bright_evening {
    minute == dusk + watch_minutes - 1 and @darkness == 0
  }

  // It takes its cues in order, one at a time, and goes on as soon as it has had each.
  claim match old @stage {
    :ripe => @stage
      == (if minute == dusk + watch_minutes - 1 and @darkness == 0 { :primed } else { :ripe })
    :primed => @stage == (if @darkness >= @genes.darkness { :ready } else { :primed })
    :ready => @waited == old @waited + 1
      and @stage == (if @waited >= @genes.patience { :spawning } else { :ready })
    else => self == old self
  }

  if @stage == :ready {
    @waited += 1
    if @waited >= @genes.patience { @stage = :spawning }
  } else if @stage is :ripe | :primed and calendar.is_watch(minute) {
    @watch(minute, is_dark)
  }
}

fn Colony.watch(edit self, minute: Minute, is_dark: Bool) {
  require @stage is :ripe | :primed

  if minute == dusk { @darkness = 0 }
  if is_dark { @darkness += 1 }
  if @stage == :primed and @darkness >= @genes.darkness { @stage = :ready }
  if minute == dusk + watch_minutes - 1 and @darkness == 0 {
    @has_seen_bright_evening = true
    @stage = :primed
  }
}

// Scent picks the minute. It can hurry a colony that's ready, and does nothing to any other.
pub fn Colony.smell(edit self, species: Species) {
  claim if old @stage == :ready and species == @species {
    self == Colony { ..old self, stage: :spawning }
  } else {
    self == old self
  }

  if @stage == :ready and species == @species { @stage = :spawning }
}

// Lets go of one minute's eggs, and returns how many that was.
pub fn Colony.release(edit self) -> Int {
  claim result == (if old @stage == :spawning { min(old @eggs, eggs_per_minute) } else { 0 })
  claim @released == old @released + result and @eggs == old @eggs - result
  claim @stage == (if old @stage == :spawning and @eggs == 0 { :spent } else { old @stage })

  if @stage != :spawning { return 0 }
  count = min(@eggs, eggs_per_minute)
  @eggs -= count
  @released += count
  if @eggs == 0 { @stage = :spent }
  count
}
