// The record of every egg that the reef has released this year. An egg's number is its position.
import ./colony { Colony }
import ./species { Genes, Species }

pub type Parent { pub readonly id: Int, pub readonly species: Species, pub readonly genes: Genes }

pub type Fate = adrift | eaten | perished | settled

pub data Egg { mother: Parent, father: Parent? = none, fate: Fate = :adrift }

pub type Brood { pub readonly eggs: List<Egg> = [] }
  // An egg's father is always another colony of its species.
  claim every egg in @eggs {
    if egg.father is some(father) {
      father.id != egg.mother.id and father.species == egg.mother.species
    }
  }
  // A father has spawned this year himself.
  claim every egg in @eggs {
    if egg.father is some(father) {
      any bundle in @eggs { bundle.mother == father }
    }
  }
  // Only an egg that was fertilized can found a colony.
  claim every egg in @eggs {
    if egg.fate == :settled { egg.father is not none }
  }
  claim every method { keeps_the_past(old @eggs, @eggs) }

// No egg is forgotten, fertilized a second time, or changed in any way after its end.
pub spec fn keeps_the_past(before: [Egg], after: [Egg]) -> Bool {
  after.size >= before.size and every i, egg in before {
    after[i].mother == egg.mother
      and (egg.father is none or after[i].father == egg.father)
      and (egg.fate == :adrift or after[i] == egg)
  }
}

// The record is as it was, except that one egg has become `changed`.
pub spec fn only_changes(before: [Egg], after: [Egg], egg: Size, changed: Egg) -> Bool {
  after.size == before.size and every i, other in before {
    after[i] == (if i == egg { changed } else { other })
  }
}

pub fn Brood.new() -> Brood { Brood {} }

// The only way to add eggs is to have a colony release them.
pub fn Brood.collect(edit self, edit colony: Colony) {
  claim @eggs.size == old @eggs.size + colony.released - old colony.released
  claim @eggs[..old @eggs.size] == old @eggs and colony == after_release(old colony)
  claim every i in old @eggs.size..@eggs.size {
    @eggs[i]
      == Egg { mother: Parent { id: colony.id, species: colony.species, genes: colony.genes } }
  }

  egg = Egg { mother: Parent { id: colony.id, species: colony.species, genes: colony.genes } }
  @eggs.append(List.filled(colony.release(), egg))
}

pub spec fn after_release(coral: Colony) -> Colony {
  var later = coral
  _ = later.release()
  later
}

// Each egg leaves its colony in a bundle with some sperm. `donor` is the egg whose sperm this is,
// so a father is always a colony that has really spawned.
pub fn Brood.fertilize(edit self, egg: Size, donor: Size) -> Bool {
  require egg < @eggs.size and donor < @eggs.size
  spec was = old @eggs[egg]
  spec suitor = old @eggs[donor].mother
  claim result
    == (was.fate == :adrift
      and was.father is none
      and suitor.id != was.mother.id
      and suitor.species == was.mother.species)
  claim @eggs[egg] == (if result { Egg { ..was, father: suitor } } else { was })
  claim @eggs.size == old @eggs.size
  claim every i, other in old @eggs { i == egg or @eggs[i] == other }

  (mother, father) = (@eggs[egg].mother, @eggs[donor].mother)
  if @eggs[egg].fate != :adrift or @eggs[egg].father is not none { return false }
  if father.id == mother.id or father.species != mother.species { return false }
  @eggs[egg].father = father
  true
}

// Returns false if the egg has already met its end, or is to settle without a father.
pub fn Brood.end(edit self, egg: Size, fate: Fate) -> Bool {
  require egg < @eggs.size
  spec was = old @eggs[egg]
  claim result == (was.fate == :adrift and (fate != :settled or was.father is not none))
  claim only_changes(old @eggs, @eggs, egg, if result { Egg { ..was, fate } } else { was })

  if @eggs[egg].fate != :adrift { return false }
  if fate == :settled and @eggs[egg].father is none { return false }
  @eggs[egg].fate = fate
  true
}
