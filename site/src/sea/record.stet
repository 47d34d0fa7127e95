// What came of one year's spawning.
import fields
import ../rules/ledger { Account }
import ../rules/reef { Reef }

pub data Record { year: Int, colonies: Int, spawned: Int, eggs: Int, fertilized: Int, settled: Int }
pub Record is fields.Fields

// `colonies` leaves out this year's recruits, which are counted in `settled`.
pub fn Record.of(year: Int, corals: Reef) -> Record {
  eggs = corals.brood.eggs
  Record {
    year,
    colonies: corals.colonies.count(coral => coral.age > 0),
    spawned: corals.colonies.count(coral => coral.released > 0),
    eggs: eggs.size,
    fertilized: eggs.count(egg => egg.father is not none),
    settled: eggs.count(egg => egg.fate == :settled),
  }
}

// The accounts add up to this row, on the mothers' side and on the fathers'.
pub spec fn Record.is_sum_of(self, accounts: [Account]) -> Bool {
  all = accounts.map(account => account.credits)
  all.sum(credits => credits.eggs) == @eggs
    and all.sum(credits => credits.fertilized) == @fertilized
    and all.sum(credits => credits.fathered) == @fertilized
    and all.sum(credits => credits.as_mother) == @settled
    and all.sum(credits => credits.as_father) == @settled
}
