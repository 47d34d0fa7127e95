import ../rules/credits { Credits }
import ../rules/ledger { Timing }

const after_midnight = Date { year: 1, day: 229, minute: 20 }

const busy = Account {
  id: 26,
  species: :brain,
  timing: :in_step(after_midnight),
  dark_lost: 118,
  credits: Credits { eggs: 60, fertilized: 40, fathered: 7, as_mother: 1, as_father: 2 },
}

test "an account gives the real date of a first egg, and each of its counts" {
  expect words.name(busy.species, busy.id) == "Brain coral 27"
  expect in_full(busy).map(line => line.1) == [
    "August 20, 0:20, in step",
    "60 released, 40 fertilized (66%)",
    "7 eggs",
    "1 as mother, 2 as father",
    "118 minutes",
  ]
}

test "an account with no eggs says why" {
  (why, said) = each(
    (Timing.too_young, "none, too young"),
    (Timing.waiting, "none, still waiting"),
    (Timing.missed, "none, missed its night"),
  )

  expect in_full(Account { ..busy, timing: why, credits: Credits {} })[..2].map(line => line.1)
    == [said, "0 released, 0 fertilized"]
}

test "in brief, an account leaves out what didn't happen" {
  expect in_brief(busy)
    == "First egg this year: August 20, 0:20, in step. 40 of its eggs fertilized, 7 fathered, 3 new colonies. Lost 118 minutes of dark to the lamp."
  expect in_brief(Account { ..busy, timing: :waiting, dark_lost: 0, credits: Credits {} })
    == "First egg this year: none, still waiting."
}
