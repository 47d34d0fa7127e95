import ../rules/calendar { Date }
import ../rules/colony { Parents }
import ./world_helpers { colony_with, finish_year, long_step, run_to }

test "for fifteen years, the accounts and the counts of children agree with who was really born" {
  set_time_limit(120s)
  var sea = World(1)
  var births = List<Parents>()
  var ids = Set.of(sea.reef.colonies.map(coral => coral.id))
  for year in 1..=15 {
    run_to(edit sea, Date { year, day: 340, minute: 0 }, step: long_step)
    var this_year = List<Parents>()
    for recruit in sea.reef.colonies.filter(coral => coral.age == 0) {
      expect not ids.has(recruit.id)
      ids.add(recruit.id)
      this_year.push(recruit.parents else panic("a recruit has parents"))
    }

    for account in sea.accounts(year) {
      expect account.credits.as_mother == this_year.count(birth => birth.mother == account.id)
      expect account.credits.as_father == this_year.count(birth => birth.father == account.id)
    }

    births.append(this_year)
    for coral in sea.reef.colonies {
      expect count_children(coral, sea)
        == births.count(birth => birth.mother == coral.id or birth.father == coral.id)
    }
  }
}

test "a line runs each way between a recruit and each parent, until that parent dies" {
  var sea = World(1)
  finish_year(edit sea)
  var orphans = 0
  for child in sea.reef.colonies.filter(coral => coral.age == 1) {
    parents = child.parents else panic("a recruit has parents")
    living = [parents.mother, parents.father].filter(id => is_alive(id, sea.reef)).sorted()
    heart = life.heart(child, sea.date.day)
    expect ties(child, sea).size == living.size
    for i, id in living {
      parent = colony_with(id, sea)
      theirs = life.heart(parent, sea.date.day)
      expect ties(child, sea)[i] == Tie { from: heart, to: theirs, is_to_parent: true }
      expect ties(parent, sea).has(Tie { from: theirs, to: heart, is_to_parent: false })
      expect ties(parent, sea).size == count_children(parent, sea)
    }

    if living.size < 2 { orphans += 1 }
  }

  expect orphans > 0
}
