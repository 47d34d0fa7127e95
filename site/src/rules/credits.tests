import ./helpers { one_recruit_reef }

test "an egg counts as fertilized though it's eaten later, and a new colony counts for both parents" {
  expect tally(one_recruit_reef()) == [
    Credits { eggs: 50, fertilized: 20, as_mother: 1 },
    Credits { eggs: 2, fathered: 20, as_father: 1 },
    Credits {},
  ]
}

test "an empty reef has no credits" { expect tally(Reef([])).is_empty() }
