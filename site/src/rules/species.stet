// The four kinds of coral, and the thresholds that a colony inherits.
import random { Rng }

// The numbers are what a typical founder of the reef needs, as in Genes.
pub table Species | title: Str       | darkness: Int | patience: Int {
  staghorn        | "Staghorn coral" | 78            | 8
  plate           | "Plate coral"    | 86            | 24
  brain           | "Brain coral"    | 94            | 40
  fan             | "Sea fan"        | 102           | 56
}

pub const least_darkness = 40

// Warmth is in hundredths of a degree-day.
pub type Warmth = Int where 3000 <= it <= 9000
pub type Darkness = Int where least_darkness <= it <= 170
pub type Patience = Int where 5 <= it <= 240

// A colony ripens once it has felt `warmth`, and is ready after `darkness` minutes of dark. It then
// waits for up to `patience` minutes for a neighbor to go first.
pub data Genes { warmth: Warmth, darkness: Darkness, patience: Patience }

pub fn Genes.of_founder(species: Species, edit rng: Rng) -> Genes {
  Genes.nearest(
    rng.between(4000, 5800),
    species.darkness + rng.between(-6, 6),
    species.patience + rng.between(0, 150),
  )
}

// Each threshold comes from one parent or the other, a little changed.
pub fn Genes.of_child(mother: Genes, father: Genes, edit rng: Rng) -> Genes {
  claim takes_after(result, mother, father)

  Genes.nearest(
    inherit(mother.warmth, father.warmth, 250, edit rng),
    inherit(mother.darkness, father.darkness, 4, edit rng),
    inherit(mother.patience, father.patience, 25, edit rng),
  )
}

pub spec fn takes_after(child: Genes, mother: Genes, father: Genes) -> Bool {
  min((child.warmth - mother.warmth).abs(), (child.warmth - father.warmth).abs()) <= 250
    and min((child.darkness - mother.darkness).abs(), (child.darkness - father.darkness).abs()) <= 4
    and min((child.patience - mother.patience).abs(), (child.patience - father.patience).abs())
      <= 25
}

fn inherit(mother: Int, father: Int, most_change: Int, edit rng: Rng) -> Int {
  (if rng.chance(0.5) { mother } else { father }) + rng.between(-most_change, most_change)
}

fn Genes.nearest(warmth: Int, darkness: Int, patience: Int) -> Genes {
  Genes {
    warmth: warmth.clamp(3000, 9000),
    darkness: darkness.clamp(least_darkness, 170),
    patience: patience.clamp(5, 240),
  }
}

test "a child takes after one of its parents" (mother: Genes, father: Genes, seed: u32) {
  var rng = random.new(seed)
  child = Genes.of_child(mother, father, edit rng)
  expect [mother, father].any(parent => (parent.warmth - child.warmth).abs() <= 250)
  expect [mother, father].any(parent => (parent.darkness - child.darkness).abs() <= 4)
  expect [mother, father].any(parent => (parent.patience - child.patience).abs() <= 25)
}
