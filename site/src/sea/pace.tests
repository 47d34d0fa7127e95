import ../rules/helpers { quick_genes }
import ../rules/lamp { Spot }
import ../rules/reef { Founder }
import ../rules/species { Genes }

// One primed colony, which needs as little darkness as any colony can.
fn eager_reef() -> Reef {
  genes = Genes { ..quick_genes, darkness: least_darkness }
  var corals = Reef([Founder { species: :fan, genes, spot: Spot { x: 1150, y: 750 }, age: 4 }])
  for day in 0..225 { corals.pass_day(day) }
  for minute in dusk..end_of_watch {
    corals.pass_minute(minute, Moon { age: 15 * minutes_per_day }, Lamp {})
  }

  corals
}

test "a night is promising just if a colony would become ready in it, at any phase of the moon" {
  set_time_limit(120s)
  (eager, light) = (eager_reef(), Lamp { is_lit: each(false, true) })
  for age in 0..calendar.days_per_month * minutes_per_day by 7 {
    var corals = copy eager
    sky = Moon { age }
    for minute in dusk..end_of_watch {
      corals.pass_minute(minute, sky.after(minute - afternoon), light)
    }

    expect is_promising(eager, sky, light) == (corals.colonies[0].stage != :primed)
  }
}
