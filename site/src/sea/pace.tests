import ../rules/helpers { founder, primed_reef, quick_genes }
import ../rules/lamp { Spot }
import ../rules/species { Genes }

test "a night is promising just if a colony would become ready in it, at any phase of the moon" {
  set_time_limit(120s)

  // It needs as little darkness as any colony can.
  genes = Genes { ..quick_genes, darkness: least_darkness }
  eager = primed_reef([founder(Spot { x: 1150, y: 750 }, species: :fan, genes: genes)])
  light = Lamp { is_lit: each(false, true) }
  for age in 0..calendar.days_per_month * minutes_per_day by 7 {
    var corals = copy eager
    sky = Moon { age }
    for minute in dusk..end_of_watch {
      corals.pass_minute(minute, sky.after(minute - afternoon), light)
    }

    expect is_promising(eager, sky, light) == (corals.colonies[0].stage != :primed)
  }
}
