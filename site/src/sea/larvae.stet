// Where a larva heads for, and whether it lives to become a colony.
import random { Rng }
import shading { Vec2, abs }
import ../rules/lamp { Spot }
import ../rules/reef { Reef }
import ./seabed

const swimming_range: F32 = 260

// Few larvae live, and fewer where their own kind is common, since its diseases are too. That
// keeps one species from taking over the reef.
const best_odds = 0.075
const crowded = 27

// A site somewhere below the larva, which may well be taken. There's none over open water.
pub fn choose_site(at: Vec2, edit rng: Rng) -> Spot? {
  rng.choice(seabed.sites.filter(site => abs(F32(site.spot.x) - at.x) < swimming_range))?.spot
}

// The larva becomes a colony at `spot`, or dies there.
pub fn land(egg: Size, spot: Spot, edit corals: Reef, edit rng: Rng) {
  kind = corals.brood.eggs[egg].mother.species
  room = max(crowded - corals.colonies.count(coral => coral.species == kind), 0)
  is_lucky = rng.chance(best_odds * F64(room) / F64(crowded))
  if not (is_lucky and corals.settle(egg, spot, edit rng)) { corals.lose(egg, :perished) }
}
