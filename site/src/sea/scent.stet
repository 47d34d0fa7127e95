// The first traces of a colony's spawn, which tell its neighbors that the moment has come.
import shading { Vec2, exp }
import ../rules/calendar { Day }
import ../rules/colony { Colony }
import ../rules/reef { Reef, after_smell }
import ../rules/species { Species }
import ./current { Current }
import ./life

pub const trace_seconds: F32 = 7
const widest: F32 = 480

// A ring of scent, which widens as the current carries it.
pub data Trace { species: Species, at: Vec2, age: F32 = 0 }

pub fn Trace.radius(self) -> F32 { widest * (1 - exp(@age / -4.5)) }

pub fn spread(edit traces: List<Trace>, water: Current, seconds: F32) {
  for edit trace in traces {
    trace.at += water.at(trace.at) * seconds
    trace.age += seconds
  }

  traces.retain(trace => trace.age < trace_seconds)
}

// Each colony smells the traces that have reached it, and makes up its own mind.
pub fn waft(traces: [Trace], edit corals: Reef, day: Day) {
  claim corals.colonies.size == old corals.colonies.size and corals.brood == old corals.brood
  claim every i, coral in old corals.colonies {
    corals.colonies[i] == after_traces(coral, traces, day)
  }

  if traces.is_empty() { return }
  for index in 0..corals.colonies.size {
    invariant every i, coral in old corals.colonies {
      corals.colonies[i] == (if i < index { after_traces(coral, traces, day) } else { coral })
    }

    spec before = corals.colonies
    heart = life.heart(corals.colonies[index], day)
    for done, trace in traces {
      invariant every i, coral in before {
        corals.colonies[i]
          == (if i == index { after_traces(coral, traces[..done], day) } else { coral })
      }

      if (heart - trace.at).length() < trace.radius() { corals.smell(index, trace.species) }
    }
  }
}

// A colony smells its own kind just if its middle is inside one of their rings.
spec fn after_traces(coral: Colony, traces: [Trace], day: Day) -> Colony {
  is_in_a_ring = any trace in traces {
    trace.species == coral.species and (life.heart(coral, day) - trace.at).length() < trace.radius()
  }

  if is_in_a_ring { after_smell(coral, coral.species) } else { coral }
}
