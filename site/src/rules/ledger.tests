import ./calendar { dusk, minutes_per_day }
import ./helpers {
  accounts_of_pair, founder, full_moon, new_moon, one_recruit_reef, ripe_day, ripe_reef,
}
import ./lamp { Spot }

const late = Date { year: 1, day: 228, minute: 23 * 60 + 50 }

fn after_midnight(minute: Minute) -> Date { Date { year: 1, day: 229, minute } }

test "two colonies are in step at exactly 30 minutes and a fifth of the reef, across midnight" {
  accounts = accounts_of_pair(late, :plate, each(-320, 0, 320), after_midnight(20))
  expect accounts.map(account => account.timing) == [:in_step(late), :in_step(after_midnight(20))]
}

test "both are alone if the second is a minute later, any further off, or of another species" {
  (kind, offset, second) = each(
    (Species.plate, 320, after_midnight(21)),
    (Species.plate, 321, after_midnight(20)),
    (Species.plate, -321, after_midnight(20)),
    (Species.fan, 320, after_midnight(20)),
    (Species.plate, 320, Date { ..late, day: 229 }),
  )

  expect accounts_of_pair(late, kind, offset, second).map(account => account.timing)
    == [:alone(late), :alone(second)]
}

test "a finished year keeps its accounts, and the next begins with none of its news" {
  var corals = one_recruit_reef(), book = Ledger()
  book.pass_minute(corals, late, new_moon, Lamp {})
  accounts = book.this_year(corals)
  expect accounts.map(account => account.timing) == [:in_step(late), :in_step(late), :too_young]

  book.end_year(corals)
  corals.begin_year([0])
  expect book.past_years == [accounts]
  expect book.this_year(corals).map(account => (account.id, account.timing, account.credits))
    == [(1, :waiting, Credits {}), (2, :too_young, Credits {})]
}

// Two adults, of which the lamp reaches the second, and a youngster beside that one.
test "dark is only lost in the beam, in a moonless watch, by a colony that's ripe and not ready" {
  var book = Ledger()
  var corals = ripe_reef(
    [(200, 4), (1300, 4), (1310, 1)].map(((x, age)) => founder(Spot { x, y: 750 }, age: age))
  )
  lit = Lamp { is_lit: true, aim: 1300 }
  for (sky, light, lost) in [
    (new_moon, lit, 180),
    (full_moon, lit, 180),
    (new_moon, lit, 360),
    (new_moon, Lamp {}, 360),
    (new_moon, lit, 360),
  ] {
    for minute in dusk - 30..minutes_per_day {
      corals.pass_minute(minute, sky, light)
      book.pass_minute(corals, Date { year: 1, day: ripe_day, minute }, sky, light)
    }

    expect book.this_year(corals).map(account => account.dark_lost) == [0, lost, 0]
  }
}
