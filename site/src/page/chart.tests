import random
import ../rules/calendar { Date }
import ../rules/helpers { accounts_of_pair, new_moon, one_recruit_reef, ready_reef }
import ../rules/lamp { Lamp, Spot }
import ../rules/ledger { Ledger }
import ../sea/world_helpers { august, finish_year, hold_moon_until, long_step, run_until }
import ../sea/world { World }

const august_19 = 228
const august_20 = 229

fn panels(accounts: [Account]) -> List<(Int, Int)> {
  nights(accounts).map(night => (night.evening, night.marks.size))
}

fn lines(accounts: [Account]) -> List<Text> { summary(accounts).map(line => line.1) }

test "left alone, the whole reef spawns in step on one night" {
  var sea = World(1)
  finish_year(edit sea)
  (accounts, row) = (sea.accounts(1), sea.past_years[0])
  expect panels(accounts) == [(august_19, 60)]
  night = nights(accounts)[0]
  expect Species.all.map(kind => night.row(kind)[0].minute)
    == [20 * 60 + 5, 20 * 60 + 20, 21 * 60 + 4, 21 * 60 + 18]
  expect (night.marks[59].account.species, night.marks[59].minute) == (:brain, 21 * 60 + 49)
  expect axis([night]) == Axis { from: 20 * 60, to: 22 * 60, step: 30 }
  expect accounts.all(account => account.dark_lost == 0)
  expect lines(accounts) == [
    "60 colonies, 3,929 eggs, {row.fertilized * 100 / 3929}% fertilized, {row.settled} new colonies",
    "0 colonies, 0 eggs, – fertilized, 0 new colonies",
    "0 colonies, of which 0 lost dark to the lamp",
  ]
}

test "a lamp that's lit for one evening puts 16 colonies off, and leaves two others alone" {
  var sea = World(1)
  sea.switch_lamp()
  beam = sea.lamp
  run_until(edit sea, now => now.date.minute >= 23 * 60)
  sea.switch_lamp()
  run_until(edit sea, now => now.date.day > 300)
  accounts = sea.accounts(1)
  expect panels(accounts) == [(august_19, 44), (august_20, 16)]
  expect axis(nights(accounts)) == Axis { from: 20 * 60, to: 22 * 60 + 30, step: 30 }
  expect nights(accounts)[1].marks.all(mark => mark.account.dark_lost == 118)
  expect accounts.count(account => account.dark_lost > 0) == 16
  expect lines(accounts)[0].starts_with("58 colonies, 3,798 eggs, ")
  expect lines(accounts)[1] == "2 colonies, 131 eggs, 0% fertilized, 0 new colonies"

  for (kind, minute, eggs) in [(Species.brain, 21 * 60 + 4, 78), (:fan, 21 * 60 + 27, 53)] {
    rightmost = sea.reef.colonies
        .filter(coral => coral.species == kind and coral.age > 0)
        .max_by(coral => coral.spot.x)
      else panic("every kind is there")
    account = accounts[rightmost.id]
    expect account.timing == :alone(Date { year: 1, day: august_19, minute })
    expect account.credits.eggs == eggs and not beam.reaches(rightmost.spot)
  }
}

test "a lamp that's lit all year makes 16 colonies miss their night, and the next changes nothing" {
  set_time_limit(120s)
  var sea = World(1)
  sea.switch_lamp()
  run_until(edit sea, now => now.date.day >= 359)
  expect sea.date.year == 1
  on_december_30 = sea.accounts(1)
  expect panels(on_december_30) == [(august_19, 44)]
  expect nights(on_december_30)[0].marks.sum(mark => mark.account.credits.eggs) == 2862
  expect lines(on_december_30)[2] == "16 colonies, of which 16 lost dark to the lamp"

  run_until(edit sea, now => now.date.year == 2 and now.this_year().settled > 0)
  expect sea.accounts(1) == on_december_30
}

test "a moon that's kept up all year makes every colony miss its night, with no blame on the lamp" {
  set_time_limit(120s)
  var sea = World(1)
  sea.set_lamp(Lamp { is_lit: each(false, true) })
  hold_moon_until(edit sea, now => now.date.day >= 340, step: long_step)
  expect panels(sea.accounts(1)).is_empty()
  expect without_eggs(sea.accounts(1)) == "No eggs were released."
  expect lines(sea.accounts(1))[2] == "60 colonies, of which 0 lost dark to the lamp"
}

test "the hours after midnight are in the panel of the evening before" {
  late = Date { year: 1, day: august_19, minute: 23 * 60 + 50 }
  accounts = accounts_of_pair(late, :plate, 320, Date { year: 1, day: august_20, minute: 20 })
  expect panels(accounts) == [(august_19, 2)]
  night = nights(accounts.reversed())[0]
  expect night.row(:plate).map(mark => (mark.account.id, mark.minute)) == [(0, 1430), (1, 1460)]
  expect axis([night]) == Axis { from: 1410, to: 1470, step: 30 }
}

test "the panels' times take in every night, whichever has the earliest mark" {
  (early, late) = (19 * 60 + 40, 23 * 60 + 10)
  (first, second) = each((early, late), (late, early))
  accounts = accounts_of_pair(Date { year: 1, day: august_19, minute: first }, :plate, 320, Date {
    year: 1,
    day: august_20,
    minute: second,
  })

  expect panels(accounts) == [(august_19, 1), (august_20, 1)]
  expect axis(nights(accounts)) == Axis { from: 19 * 60, to: 24 * 60, step: 60 }
}

expect axis([]) is none

test "the lines count a new colony once, and round the share down" {
  var book = Ledger()
  corals = one_recruit_reef()
  book.pass_minute(corals, august(19, 20, 0), new_moon, Lamp {})

  // 20 of 52 is 38.5%.
  expect lines(book.this_year(corals))[0] == "2 colonies, 52 eggs, 38% fertilized, 1 new colony"
}

test "a new colony counts on its mother's line, though its father spawned alone" {
  var corals = ready_reef([700, 800, 1300].map(x => (Species.plate, Spot { x, y: 750 })))
  for index in 0..3 {
    corals.smell(index, :plate)
    corals.release(index)
  }

  // Egg 0 is the first colony's, and egg 4 is the third's.
  var book = Ledger(), rng = random.new(1)
  book.pass_minute(corals, august(19, 20, 0), new_moon, Lamp {})
  expect corals.fertilize(0, 4) and corals.settle(0, Spot { x: 900, y: 750 }, edit rng)
  expect summary(book.this_year(corals))[..2].map(((title, counts)) => "{title}: {counts}") == [
    "In step: 2 colonies, 4 eggs, 25% fertilized, 1 new colony",
    "Alone: 1 colony, 2 eggs, 0% fertilized, 0 new colonies",
  ]
}

test "a mark takes the first lane that has room" {
  expect lanes([0, 0, 4, 5, 5, 9, 20], 5) == [0, 1, 2, 0, 1, 2, 0]
}
