// A year's accounts, arranged for the logbook's chart and added up for the lines below it.
import ../rules/calendar { Day, days_per_year, minutes_per_day, noon }
import ../rules/ledger { Account }
import ../rules/species { Species }

// `minute` runs on past 1440 after midnight, which belongs to the evening before.
pub data Mark { account: Account, evening: Day, minute: Size }

// One night's marks, earliest first.
pub data Night { key evening: Day, marks: List<Mark> }

fn mark_of(account: Account) -> Mark? {
  first = try account.first_egg()
  if first.minute >= noon {
    return Mark { account, evening: first.day, minute: first.minute }
  }

  evening = (first.day - 1).floor_mod(days_per_year)
  Mark { account, evening, minute: first.minute + minutes_per_day }
}

pub fn nights(accounts: [Account]) -> List<Night> {
  marks = accounts.filter_map(mark_of).sorted_by(mark => (mark.evening, mark.minute))
  var found = List<Night>()
  for mark in marks {
    if found.last()?.evening != mark.evening {
      found.push(Night { evening: mark.evening, marks: [] })
    }

    found[found.size - 1].marks.push(mark)
  }

  found
}

pub fn Night.row(self, kind: Species) -> List<Mark> {
  @marks.filter(mark => mark.account.species == kind)
}

// The minutes that each of a year's panels spans, and how many there are between its labels.
pub data Axis { from: Int, to: Int, step: Int }

// There's none with no marks.
pub fn axis(all: [Night]) -> Axis? {
  claim every night in all {
    every mark in night.marks { result is some(span) and span.from <= mark.minute < span.to }
  }

  minutes = all.flat_map(night => night.marks.map(mark => mark.minute))
  (first, last) = (try minutes.min(), try minutes.max())
  step = if last - first < 150 { 30 } else { 60 }
  Axis { from: first / step * step, to: (last / step + 1) * step, step }
}

// How far across a minute is, from 0 to 100.
pub fn Axis.percent(self, minute: Int) -> F64 { 100.0 * F64(minute - @from) / F64(@to - @from) }

// Gives each mark of a row the first lane where it's at least `gap` minutes from the others.
pub fn lanes(minutes: [Int], gap: Int) -> List<Int> {
  claim result.size == minutes.size and are_apart(minutes, result, gap)

  var given = List<Int>()
  for minute in minutes {
    var taken = Set<Int>(), lane = 0
    for earlier, its_lane in given {
      invariant every i in 0..earlier { taken.has(given[i]) or (minute - minutes[i]).abs() >= gap }

      if (minute - minutes[earlier]).abs() < gap { taken.add(its_lane) }
    }

    while taken.has(lane) { lane += 1 }
    given.push(lane)
  }

  given
}

spec fn are_apart(minutes: [Int], given: [Int], gap: Int) -> Bool {
  every later in 0..minutes.size {
    every earlier in 0..later {
      given[earlier] != given[later] or (minutes[later] - minutes[earlier]).abs() >= gap
    }
  }
}

// What's said in place of the panels.
pub fn without_eggs(accounts: [Account]) -> Str {
  is_any_waiting = accounts.any(account => account.timing == :waiting)
  if is_any_waiting { "No eggs have been released yet." } else { "No eggs were released." }
}

// It's rounded down, and there's none with no eggs.
pub fn percent_fertilized(accounts: [Account]) -> Int? {
  eggs = accounts.sum(account => account.credits.eggs)
  if eggs == 0 { return none }
  100 * accounts.sum(account => account.credits.fertilized) / eggs
}

pub fn summary(accounts: [Account]) -> List<(Text, Text)> {
  missed = accounts.filter(account => account.timing == :missed)
  dazzled = missed.count(account => account.dark_lost > 0)
  [
    ("In step", totals(accounts.filter(account => account.timing is :in_step(_)))),
    ("Alone", totals(accounts.filter(account => account.timing is :alone(_)))),
    (
      "Missed their night",
      "{missed.size.with_noun("colony", "colonies")}, of which {dazzled} lost dark to the lamp",
    ),
  ]
}

fn totals(accounts: [Account]) -> Text {
  [
    accounts.size.with_noun("colony", "colonies"),
    accounts.sum(account => account.credits.eggs).with_noun("egg", "eggs"),
    "{percent_fertilized(accounts).map(percent => "{percent}%") else "–"} fertilized",
    accounts.sum(account => account.credits.as_mother).with_noun("new colony", "new colonies"),
  ].join(", ")
}
