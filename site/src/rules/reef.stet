// All the colonies and this year's eggs. The rest of the program says what drifted where, and the
// reef decides what comes of it.
import random { Rng }
import ./brood { Brood, Egg, Fate, after_release, only_changes }
import ./calendar { Day, Minute }
import ./colony { Colony, Parents, has_nothing, is_same_colony }
import ./lamp { Lamp, Spot }
import ./moon { Moon }
import ./species { Genes, Species, takes_after }

// `births` counts the colonies that it has had. `next_id` is further on if a try was given up.
pub type Reef {
  pub readonly colonies: List<Colony>,
  pub readonly brood: Brood,
  births: Int,
  pub readonly next_id: Int,
}
  // No two colonies have the same id, or stand in the same place.
  claim every coral in @colonies { coral.id < @next_id }
  claim every i, a in @colonies {
    every j, b in @colonies { i == j or (a.id != b.id and a.spot != b.spot) }
  }
  // Ids only go up, and a recruit takes the next, so a dead colony's is never used again.
  claim every method { @next_id >= old @next_id }
  claim every method except [settle, skip_ids] { @next_id == old @next_id }
  claim every method except [settle] { @births == old @births }
  // The eggs in the record are just those that the colonies have released, and so have paid for.
  claim @brood.eggs.size == @colonies.sum(coral => coral.released)
  claim every egg in @brood.eggs { egg.mother.id < @next_id }
  claim every coral in @colonies {
    @brood.eggs.count(egg => egg.mother.id == coral.id) == coral.released
  }
  // An egg has the species and the genes of the colony that released it.
  claim every egg in @brood.eggs {
    any coral in @colonies {
      (coral.id, coral.species, coral.genes)
        == (egg.mother.id, egg.mother.species, egg.mother.genes)
    }
  }
  // Until the year ends, an egg keeps the father that it has.
  claim every method except [begin_year] { brood.keeps_the_past(old @brood.eggs, @brood.eggs) }
  // No other method gives an egg a father.
  claim every method except [fertilize] {
    every i, egg in @brood.eggs {
      egg.father == (if i < old @brood.eggs.size { old @brood.eggs[i].father } else { none })
    }
  }
  // A colony stays where it is until the year ends.
  claim every method except [begin_year] {
    @colonies.size >= old @colonies.size
      and every i, coral in old @colonies { is_same_colony(coral, @colonies[i]) }
  }
  // Food and warmth only come with the days, and darkness with the minutes.
  claim every method except [pass_day, begin_year] {
    every i, coral in old @colonies {
      @colonies[i].earned == coral.earned and @colonies[i].warmth == coral.warmth
    }
  }
  claim every method except [pass_minute, begin_year] {
    every i, coral in old @colonies {
      @colonies[i].darkness == coral.darkness
        and @colonies[i].has_seen_bright_evening == coral.has_seen_bright_evening
    }
  }
  // A larva that settles is the only source of new colonies.
  claim every method except [settle] { @colonies.size <= old @colonies.size }
  claim every method except [settle] {
    every coral in @colonies {
      any before in old @colonies { is_same_colony(before, coral) }
    }
  }

pub data Founder { species: Species, genes: Genes, spot: Spot, age: Int }

pub fn Reef.new(founders: [Founder]) -> Reef {
  require every i, a in founders {
    every j, b in founders { i == j or a.spot != b.spot }
  }

  claim result.colonies.size == founders.size and result.brood.eggs.is_empty()
  claim every i, founder in founders {
    result.colonies[i] == Colony(i, i, founder.species, founder.genes, founder.spot, founder.age)
  }

  var colonies = List<Colony>()
  for id, founder in founders {
    colonies.push(Colony(id, id, founder.species, founder.genes, founder.spot, founder.age))
  }

  Reef { colonies, brood: Brood(), births: founders.size, next_id: founders.size }
}

// Deeper water is a little cooler, so deep colonies ripen later.
pub fn temperature_at(spot: Spot, day: Day) -> Int { calendar.temperature(day) - spot.y / 16 }

pub proof fn deeper_is_cooler(shallow: Spot, deep: Spot, day: Day) {
  claim if deep.y >= shallow.y { temperature_at(deep, day) <= temperature_at(shallow, day) }
  claim if deep.y >= shallow.y + 16 { temperature_at(deep, day) < temperature_at(shallow, day) }
}

pub fn Reef.pass_day(edit self, day: Day) {
  // Each colony has one day, in the water at its own depth.
  claim @colonies.size == old @colonies.size and @brood == old @brood
  claim every i, coral in old @colonies {
    @colonies[i] == after_day(coral, temperature_at(coral.spot, day))
  }

  for edit coral in @colonies { coral.pass_day(temperature_at(coral.spot, day)) }
}

spec fn after_day(coral: Colony, temperature: Int) -> Colony {
  var later = coral
  later.pass_day(temperature)
  later
}

pub fn Reef.pass_minute(edit self, minute: Minute, moon: Moon, lamp: Lamp) {
  // A colony that the lamp doesn't reach goes by the moon alone. One that it reaches has no dark.
  claim @colonies.size == old @colonies.size and @brood == old @brood
  claim every i, coral in old @colonies {
    if lamp.reaches(coral.spot) {
      @colonies[i] == after_minute(coral, minute, false)
    } else {
      @colonies[i] == after_minute(coral, minute, not moon.shines(minute))
    }
  }

  is_sky_dark = not moon.shines(minute)
  for edit coral in @colonies {
    coral.pass_minute(minute, is_sky_dark and not lamp.reaches(coral.spot))
  }
}

spec fn after_minute(coral: Colony, minute: Minute, is_dark: Bool) -> Colony {
  var later = coral
  later.pass_minute(minute, is_dark)
  later
}

// Here and below, `index` is a colony's position in `colonies`.
pub fn Reef.smell(edit self, index: Size, species: Species) {
  claim @brood == old @brood
  claim every i, coral in old @colonies {
    @colonies[i] == (if i == index { after_smell(coral, species) } else { coral })
  }

  @colonies[index].smell(species)
}

pub spec fn after_smell(coral: Colony, species: Species) -> Colony {
  var later = coral
  later.smell(species)
  later
}

// The eggs that it releases, if any, go at the end of the brood.
pub fn Reef.release(edit self, index: Size) {
  claim every i, coral in old @colonies {
    @colonies[i] == (if i == index { after_release(coral) } else { coral })
  }

  @brood.collect(edit @colonies[index])
}

pub fn Reef.fertilize(edit self, egg: Size, donor: Size) -> Bool {
  require egg < @brood.eggs.size and donor < @brood.eggs.size
  spec was = old @brood.eggs[egg]
  spec suitor = old @brood.eggs[donor].mother
  spec is_mate = suitor.id != was.mother.id and suitor.species == was.mother.species
  claim result == (is_mate and was.fate == :adrift and was.father is none)
  spec now = if result { Egg { ..was, father: suitor } } else { was }
  claim only_changes(old @brood.eggs, @brood.eggs, egg, now) and @colonies == old @colonies

  @brood.fertilize(egg, donor)
}

pub fn Reef.lose(edit self, egg: Size, fate: Fate) {
  require egg < @brood.eggs.size and fate is :eaten | :perished
  spec was = old @brood.eggs[egg]
  spec now = if was.fate == :adrift { Egg { ..was, fate } } else { was }
  claim only_changes(old @brood.eggs, @brood.eggs, egg, now) and @colonies == old @colonies

  _ = @brood.end(egg, fate)
}

pub fn Reef.is_vacant(self, spot: Spot) -> Bool { not @colonies.any(coral => coral.spot == spot) }

// Makes a new colony of a larva, unless the place is taken or the egg isn't a living larva.
pub fn Reef.settle(edit self, egg: Size, spot: Spot, edit rng: Rng) -> Bool {
  require egg < @brood.eggs.size
  spec larva = old @brood.eggs[egg]
  spec is_empty_place = every coral in old @colonies { coral.spot != spot }
  claim result == (larva.father is not none and larva.fate == :adrift and is_empty_place)
  claim if not result { self == old self }

  // One colony is added, in that place, and no other colony or egg changes.
  claim if result {
    recruit = @colonies[old @colonies.size]
    @colonies == old @colonies + [recruit]
      and (recruit.spot, recruit.species, recruit.age) == (spot, larva.mother.species, 0)
      and has_nothing(recruit)
      and only_changes(old @brood.eggs, @brood.eggs, egg, Egg { ..larva, fate: :settled })
  }

  // It has a new id, and names the egg's own mother and father.
  claim if result and larva.father is some(sire) {
    recruit = @colonies[old @colonies.size]
    (recruit.id, recruit.birth_order) == (old @next_id, old @births)
      and (@next_id, @births) == (old @next_id + 1, old @births + 1)
      and recruit.parents == Parents { mother: larva.mother.id, father: sire.id }
  }

  // Its genes are drawn from both of the egg's parents.
  claim if result and larva.father is some(sire) {
    inherited = @colonies[old @colonies.size].genes
    inherited == drawn_from(larva.mother.genes, sire.genes, old rng)
      and takes_after(inherited, larva.mother.genes, sire.genes)
  }

  mother = @brood.eggs[egg].mother
  father = @brood.eggs[egg].father else return false
  if not @is_vacant(spot) or not @brood.end(egg, :settled) { return false }
  genes = Genes.of_child(mother.genes, father.genes, edit rng)
  parents = Parents { mother: mother.id, father: father.id }
  @colonies.push(Colony(@next_id, @births, mother.species, genes, spot, 0, parents: parents))
  @next_id += 1
  @births += 1
  true
}

spec fn drawn_from(mother: Genes, father: Genes, rng: Rng) -> Genes {
  var dice = rng
  Genes.of_child(mother, father, edit dice)
}

// The ids before `next_id` went to colonies of a try that has been given up.
pub fn Reef.skip_ids(edit self, next_id: Int) {
  require next_id >= @next_id
  claim @next_id == next_id and is_same_but_for_next_id(self, old self)

  @next_id = next_id
}

pub spec fn is_same_but_for_next_id(a: Reef, b: Reef) -> Bool {
  identical(a.colonies, b.colonies) and identical(a.brood, b.brood) and a.births == b.births
}

// The colonies that are `dying` make room, and the rest begin again with no eggs.
pub fn Reef.begin_year(edit self, dying: [Int]) {
  claim @brood.eggs.is_empty()
  claim every coral in @colonies {
    has_nothing(coral) and not dying.has(coral.id) and any before in old @colonies {
      is_same_colony(before, coral) and coral.age == before.age + 1
    }
  }

  claim every before in old @colonies {
    dying.has(before.id) or any coral in @colonies { is_same_colony(before, coral) }
  }

  var survivors = List<Colony>()
  for coral in @colonies {
    if not dying.has(coral.id) { survivors.push(coral.next_year()) }
  }

  @colonies = survivors
  @brood = Brood()
}
