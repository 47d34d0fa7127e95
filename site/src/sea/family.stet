// A colony's parents and children.
import shading { Vec2 }
import ../rules/colony { Colony }
import ../rules/reef { Reef }
import ./life
import ./world { World }

pub fn is_alive(id: Int, corals: Reef) -> Bool { corals.colonies.any(coral => coral.id == id) }

fn is_child_of(coral: Colony, id: Int) -> Bool {
  coral.parents?.mother == id or coral.parents?.father == id
}

// All that it has ever had, living or dead. This year's are all still alive.
pub fn count_children(coral: Colony, sea: World) -> Int {
  earlier = sea.ledger.past_years.sum(accounts => {
    accounts.first_where(account => account.id == coral.id)?.credits.children() else 0
  })

  earlier + sea.reef.colonies.count(other => other.age == 0 and is_child_of(other, coral.id))
}

// A line from the middle of a colony to that of its parent or its child.
pub data Tie { from: Vec2, to: Vec2, is_to_parent: Bool }

pub fn ties(coral: Colony, sea: World) -> List<Tie> {
  sea.reef.colonies
    .filter(other => is_child_of(coral, other.id) or is_child_of(other, coral.id))
    .map(relative => Tie {
      from: life.heart(coral, sea.date.day),
      to: life.heart(relative, sea.date.day),
      is_to_parent: is_child_of(coral, relative.id),
    })
}
