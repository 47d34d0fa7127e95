// Each colony's account of each year. The ledger only reads the reef, and rolls no dice.
import ./calendar { Date, Minute, minutes_so_far }
import ./colony { Colony, adult_age }
import ./credits { Credits, are_due, cover }
import ./lamp { Lamp }
import ./moon { Moon }
import ./reef { Reef }
import ./species { Species }

const step_minutes = 30

// A fifth of the reef's width.
const step_distance = 1600 / 5

// When a colony released its first egg, or why it has released none.
pub type Timing = in_step(Date) | alone(Date) | too_young | waiting | missed

pub data Account { key id: Int, species: Species, timing: Timing, dark_lost: Int, credits: Credits }

pub fn Account.first_egg(self) -> Date? {
  match @timing {
    :in_step(date) | :alone(date) => date
    :too_young | :waiting | :missed => none
  }
}

// `past_years` begins with year 1. The maps go by a colony's id, and have what the reef doesn't
// remember about this year.
pub type Ledger {
  pub readonly past_years: List<List<Account>> = [],
  first_eggs: Map<Int, Date> = Map(),
  dark_lost: Map<Int, Int> = Map(),
  eggs_seen: Size = 0,
}
  claim every method except [end_year] { @past_years == old @past_years }

pub fn Ledger.new() -> Ledger { Ledger {} }

// Takes note of a minute that the reef has just had.
pub fn Ledger.pass_minute(edit self, corals: Reef, now: Date, moon: Moon, lamp: Lamp) {
  require @eggs_seen <= corals.brood.eggs.size

  // Each egg is looked at once. It dates its mother's first egg, unless she has had one already.
  spec new_eggs = corals.brood.eggs[old @eggs_seen..]
  claim @eggs_seen == corals.brood.eggs.size
  claim every id: Int {
    if not (old @first_eggs).has(id) and new_eggs.any(egg => egg.mother.id == id) {
      @first_eggs.get(id) == now
    } else {
      @first_eggs.get(id) == (old @first_eggs).get(id)
    }
  }

  claim every coral in corals.colonies {
    (@dark_lost.get(coral.id) else 0)
      == (old @dark_lost.get(coral.id) else 0)
        + (if loses_dark(coral, now.minute, moon, lamp) { 1 } else { 0 })
  }

  for egg in corals.brood.eggs[@eggs_seen..] { _ = @first_eggs.get_or_insert(egg.mother.id, now) }
  @eggs_seen = corals.brood.eggs.size

  if not lamp.is_lit or not calendar.is_watch(now.minute) or moon.shines(now.minute) { return }
  for done, coral in corals.colonies {
    invariant every i, other in corals.colonies {
      (@dark_lost.get(other.id) else 0)
        == (old @dark_lost.get(other.id) else 0)
          + (if i < done and loses_dark(other, now.minute, moon, lamp) { 1 } else { 0 })
    }

    if coral.stage is :ripe | :primed and lamp.reaches(coral.spot) {
      @dark_lost.get_or_insert(coral.id, 0) += 1
    }
  }
}

// It's a moonless minute of the watch, and the colony is in the beam, ripe and not yet ready.
spec fn loses_dark(coral: Colony, minute: Minute, moon: Moon, lamp: Lamp) -> Bool {
  18 * 60 + 30 <= minute < 21 * 60 + 30
    and not moon.shines(minute)
    and lamp.reaches(coral.spot)
    and coral.stage is :ripe | :primed
}

// This year's accounts so far, in the colonies' order.
pub fn Ledger.this_year(self, corals: Reef) -> List<Account> {
  claim result.size == corals.colonies.size
  claim every i, coral in corals.colonies {
    result[i].id == coral.id
      and result[i].species == coral.species
      and result[i].timing == @timing_of(coral, corals)
      and result[i].dark_lost == (@dark_lost.get(coral.id) else 0)
      and are_due(result[i].credits, coral.id, corals.brood.eggs)
  }

  claim cover(result.map(account => account.credits), corals.brood.eggs)

  earned = credits.tally(corals)
  List.filled_by(corals.colonies.size, i => {
    coral = corals.colonies[i]
    Account {
      id: coral.id,
      species: coral.species,
      timing: @timing_of(coral, corals),
      dark_lost: @dark_lost.get(coral.id) else 0,
      credits: earned[i],
    }
  })
}

fn Ledger.timing_of(self, coral: Colony, corals: Reef) -> Timing {
  claim if @first_eggs.get(coral.id) is some(first) {
    has_partner = any other in corals.colonies {
      other.id != coral.id
        and other.species == coral.species
        and -320 <= other.spot.x - coral.spot.x <= 320
        and @first_eggs.get(other.id) is some(theirs)
        and -30 <= minutes_so_far(theirs) - minutes_so_far(first) <= 30
    }

    result == (if has_partner { :in_step(first) } else { :alone(first) })
  } else {
    result is :too_young | :waiting | :missed
  }

  first = @first_eggs.get(coral.id) else return why_none(coral)
  is_in_step = corals.colonies.any(other => {
    are_neighbors(coral, other)
      and @first_eggs.get(other.id) is some(theirs)
      and theirs.minutes_after(first).abs() <= step_minutes
  })

  if is_in_step { :in_step(first) } else { :alone(first) }
}

fn are_neighbors(a: Colony, b: Colony) -> Bool {
  a.id != b.id and a.species == b.species and (a.spot.x - b.spot.x).abs() <= step_distance
}

fn why_none(coral: Colony) -> Timing {
  if coral.age < adult_age {
    :too_young
  } else if coral.stage == :missed {
    :missed
  } else {
    :waiting
  }
}

// This has to come before the reef begins its new year, and forgets its eggs.
pub fn Ledger.end_year(edit self, corals: Reef) {
  claim @past_years == old @past_years + [(old self).this_year(corals)]
  claim @first_eggs.is_empty() and @dark_lost.is_empty() and @eggs_seen == 0

  @past_years.push(@this_year(corals))
  @first_eggs.clear()
  @dark_lost.clear()
  @eggs_seen = 0
}
