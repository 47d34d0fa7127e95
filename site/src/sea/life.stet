// A colony's life apart from spawning: how the reef is founded, how a colony grows and when it
// dies.
import random { Rng }
import shading { Vec2, exp, smoothstep, vec2 }
import ../rules/calendar { Day, days_per_year }
import ../rules/colony { Colony }
import ../rules/reef { Founder, Reef }
import ../rules/species { Genes, Species }
import ./seabed
import ./stage

const founders_per_species = 15

// A full-grown colony on the middle terrace is about this tall.
pub const full_height: F32 = 96

pub fn found_reef(edit rng: Rng) -> Reef {
  var founders = List<Founder>()
  for k, site in rng.sample(seabed.sites, founders_per_species * Species.all.size) {
    kind = Species.all[k % Species.all.size]
    genes = Genes.of_founder(kind, edit rng)
    founders.push(Founder { species: kind, genes, spot: site.spot, age: rng.between(2, 8) })
  }

  Reef(founders)
}

// A colony lives for 8 to 13 years, which its place in the order of births decides.
pub fn is_in_last_year(coral: Colony) -> Bool { coral.age >= 8 + coral.birth_order * 5 % 6 }

// How far a dying colony has faded, from 0 to 1. That begins after the spawning season.
pub fn decay(coral: Colony, day: Day) -> F32 {
  if is_in_last_year(coral) { smoothstep(290, F32(days_per_year), F32(day)) } else { 0 }
}

// Its height on the stage, where nearer terraces look larger.
pub fn height(coral: Colony, day: Day) -> F32 {
  years = F32(coral.age) + F32(day) / F32(days_per_year)
  grown = 1.1 - 1.17 * exp(-max(years, 0.6) / 3)
  nearness = 0.84 + 0.16 * F32(seabed.terrace_of(coral.spot))
  full_height * grown * nearness * (0.85 + shading.random(coral.birth_order) * 0.3)
}

// The middle of the colony.
pub fn heart(coral: Colony, day: Day) -> Vec2 {
  stage.place_of(coral.spot) - vec2(0, height(coral, day) * 0.42)
}

// The colony whose middle is nearest to a place, of those that cover it.
pub fn colony_at(at: Vec2, corals: Reef, day: Day) -> Colony? {
  corals.colonies
    .filter(coral => (heart(coral, day) - at).length() < max(height(coral, day) * 0.55, 20))
    .min_by(coral => (heart(coral, day) - at).length())
}

// The next colony to the right if `by` is 1, or to the left if it's -1, going round at the ends.
// With none to start from, it's the first one that way.
pub fn colony_after(from: Colony?, by: Int, corals: Reef) -> Colony? {
  row = corals.colonies.sorted_by(coral => (coral.spot.x * by, coral.spot.y * by))
  next = row.find_where(coral => coral.id == from?.id).map(index => index + 1) else 0
  row.get(next) else row.first()
}

test "an empty reef has no next colony" { expect colony_after(none, 1, Reef([])) is none }

test "every reef is founded with fifteen adults of each kind, each in its own place" (seed: u32) {
  var rng = random.new(seed)
  corals = found_reef(edit rng).colonies
  expect Set.of(corals.map(coral => coral.spot)).size == 60
  for kind in Species.all {
    expect corals.count(coral => coral.species == kind and coral.age >= colony.adult_age) == 15
  }
}

test "a colony's last year comes when it's from 8 to 13 years old" {
  genes = Genes { warmth: 3000, darkness: 60, patience: 20 }
  dying = [7, 8, 12, 13].map(age => {
    List
      .filled_by(6, order => Colony(0, order, :fan, genes, seabed.sites[0].spot, age))
      .count(is_in_last_year)
  })

  expect dying == [0, 1, 5, 6]
}
