// A colony's parents and children.
import ../rules/colony { Colony }
import ../rules/reef { Reef }
import ./world { World }

pub fn is_alive(id: Int, corals: Reef) -> Bool { corals.colonies.any(coral => coral.id == id) }

fn is_child_of(coral: Colony, id: Int) -> Bool {
  coral.parents?.mother == id or coral.parents?.father == id
}

// All that it has ever had, living or dead. This year's are all still alive.
pub fn count_children(coral: Colony, sea: World) -> Int {
  earlier = sea.ledger.past_years.sum(accounts => {
    accounts.first_where(account => account.id == coral.id)?.credits.children() else 0
  })

  earlier + sea.reef.colonies.count(other => other.age == 0 and is_child_of(other, coral.id))
}
