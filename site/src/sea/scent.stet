// The first traces of a colony's spawn, which tell its neighbors that the moment has come.
import shading { Vec2, exp }
import ../rules/calendar { Day }
import ../rules/reef { Reef }
import ../rules/species { Species }
import ./current { Current }
import ./life

pub const trace_seconds: F32 = 7
const widest: F32 = 480

// A ring of scent, which widens as the current carries it.
pub data Trace { species: Species, at: Vec2, age: F32 = 0 }

pub fn Trace.radius(self) -> F32 { widest * (1 - exp(@age / -4.5)) }

pub fn spread(edit traces: List<Trace>, water: Current, time: F32, seconds: F32) {
  for edit trace in traces {
    trace.at += water.at(trace.at, time) * seconds
    trace.age += seconds
  }

  traces.retain(trace => trace.age < trace_seconds)
}

// Each colony smells the traces that have reached it, and makes up its own mind.
pub fn waft(traces: [Trace], edit corals: Reef, day: Day) {
  if traces.is_empty() { return }
  for index in 0..corals.colonies.size {
    heart = life.heart(corals.colonies[index], day)
    for trace in traces {
      if (heart - trace.at).length() < trace.radius() { corals.smell(index, trace.species) }
    }
  }
}
