import ../rules/colony { Parents }

test "for fifteen years, the accounts and the counts of children agree with who was really born" {
  set_time_limit(120s)
  var sea = World(1)
  var births = List<Parents>()
  var ids = Set.of(sea.reef.colonies.map(coral => coral.id))
  for year in 1..=15 {
    while sea.date.year < year or sea.date.day < 340 { sea.step(0.1) }
    var this_year = List<Parents>()
    for recruit in sea.reef.colonies.filter(coral => coral.age == 0) {
      expect not ids.has(recruit.id)
      ids.add(recruit.id)
      this_year.push(recruit.parents else panic("a recruit has parents"))
    }

    for account in sea.accounts(year) {
      expect account.credits.as_mother == this_year.count(birth => birth.mother == account.id)
      expect account.credits.as_father == this_year.count(birth => birth.father == account.id)
    }

    births.append(this_year)
    for coral in sea.reef.colonies {
      expect count_children(coral, sea)
        == births.count(birth => birth.mother == coral.id or birth.father == coral.id)
    }
  }
}
