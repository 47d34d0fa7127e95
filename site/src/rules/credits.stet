// What each colony has to show for this year's spawning, as the reef's record of eggs has it.
import ./brood { Egg }
import ./reef { Reef }

// `fertilized` counts its own eggs, whatever became of them later, and `fathered` those of others.
// `as_mother` and `as_father` count its new colonies.
pub data Credits {
  eggs: Int = 0,
  fertilized: Int = 0,
  fathered: Int = 0,
  as_mother: Int = 0,
  as_father: Int = 0,
}

pub fn Credits.children(self) -> Int { @as_mother + @as_father }

// Returns each colony's credits, in the colonies' order. The page asks at every frame, so this goes
// through the eggs just once.
pub fn tally(corals: Reef) -> List<Credits> {
  claim result.size == corals.colonies.size
  claim every i, coral in corals.colonies { are_due(result[i], coral.id, corals.brood.eggs) }
  claim cover(result, corals.brood.eggs)

  var all = List.filled(corals.colonies.size, Credits {})
  for done, egg in corals.brood.eggs {
    invariant all.size == corals.colonies.size and cover(all, corals.brood.eggs[..done])
    invariant every i, coral in corals.colonies {
      are_due(all[i], coral.id, corals.brood.eggs[..done])
    }

    mother = position_of(egg.mother.id, corals)
    all[mother].eggs += 1
    sire = egg.father else continue
    father = position_of(sire.id, corals)
    all[mother].fertilized += 1
    all[father].fathered += 1
    if egg.fate == :settled {
      all[mother].as_mother += 1
      all[father].as_father += 1
    }
  }

  all
}

fn position_of(id: Int, corals: Reef) -> Size {
  corals.colonies.find_where(coral => coral.id == id) else panic("an egg's parents outlive it")
}

// The colony is credited with just the eggs whose mother or father it is.
pub spec fn are_due(credits: Credits, id: Int, eggs: [Egg]) -> Bool {
  credits.eggs == eggs.count(egg => egg.mother.id == id)
    and credits.fertilized == eggs.count(egg => egg.mother.id == id and egg.father is not none)
    and credits.fathered == eggs.count(egg => egg.father?.id == id)
    and credits.as_mother == eggs.count(egg => egg.mother.id == id and egg.fate == :settled)
    and credits.as_father == eggs.count(egg => egg.father?.id == id and egg.fate == :settled)
}

// No egg and no new colony is left out or counted twice, on its mother's side or on its father's.
pub spec fn cover(all: [Credits], eggs: [Egg]) -> Bool {
  all.sum(credits => credits.eggs) == eggs.size
    and all.sum(credits => credits.fertilized) == eggs.count(egg => egg.father is not none)
    and all.sum(credits => credits.fathered) == eggs.count(egg => egg.father is not none)
    and all.sum(credits => credits.as_mother) == eggs.count(egg => egg.fate == :settled)
    and all.sum(credits => credits.as_father) == eggs.count(egg => egg.fate == :settled)
}
