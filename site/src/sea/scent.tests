import shading { direction, vec2 }
import ../rules/helpers { ready_reef, ripe_day }
import ./seabed

// One sea fan, in the middle of the reef.
const lone_fan = ready_reef([(:fan, seabed.sites[40].spot)])
const fan_heart = life.heart(lone_fan.colonies[0], ripe_day)

fn is_answered(traces: [Trace]) -> Bool {
  var corals = lone_fan
  waft(traces, edit corals, ripe_day)
  corals.colonies[0].stage == :spawning
}

test "a ring widens from nothing, and is gone after seven seconds" {
  var traces: List<Trace> = [Trace { species: :fan, at: fan_heart }], radii = List<F32>()
  while traces.first() is some(trace) {
    radii.push(trace.radius().round())
    spread(edit traces, Current(), 1)
  }

  expect radii == [0, 96, 172, 234, 283, 322, 353]
}

test "a colony answers a ring of its own kind as the ring reaches it, from any side" {
  (age, radius) = each((F32(1), F32(96)), (F32(3), F32(234)), (F32(6), F32(353)))
  side = direction(F32(each(0..6)))
  inside = Trace { species: :fan, at: fan_heart + side * (radius - 2), age }
  outside = Trace { ..inside, at: fan_heart + side * (radius + 2) }
  expect is_answered([inside]) and is_answered([outside, inside])
  expect not is_answered([outside, Trace { ..inside, species: :brain }])
}

test "a ring goes where the water goes" {
  var water = Current(), traces: List<Trace> = [Trace { species: :fan, at: fan_heart }]
  water.stir(fan_heart, vec2(40, -30))
  spread(edit traces, water, 0.1)
  expect (traces[0].at - fan_heart).length() > 5
  expect (traces[0].at - fan_heart - water.at(fan_heart) * 0.1).length() < 0.01
}

// Whether the fan ever smells a ring that starts this far to its left, after a stroke far away.
fn is_ever_answered(distance: F32, stroke: F32) -> Bool {
  var water = Current()
  var traces: List<Trace> = [Trace { species: :fan, at: fan_heart - vec2(distance, 0) }]
  water.stir(vec2(800, 5000), vec2(stroke, 0))
  for minute in 0..42 {
    water.keep_time(calendar.noon + minute)
    spread(edit traces, water, 1.0 / 6.0)
    if is_answered(traces) { return true }
  }

  false
}

test "stirring carries a scent to a colony that's too far off, or away from one that's near" {
  expect not is_ever_answered(550, 0) and is_ever_answered(550, 2000)
  expect is_ever_answered(250, 0) and not is_ever_answered(250, -2000)
}
