// Schools of small fish, which eat eggs. They can only eat so many, so a lone colony's spawn is
// soon gone, while the whole reef's swamps them.
import shading { Vec2, direction, random, sin, smoothstep, vec2 }
import ../rules/reef { Reef }
import ./current { Current }
import ./spawn { Drifter }
import ./stage { waterline }

pub const school_count = 3
const fish_per_school = 16
pub const seconds_between_bites: F32 = 5

const top_speed: F32 = 120
const bite_reach: F32 = 16

// `full_for` is the seconds until it's hungry again.
pub data Fish { number: Int, at: Vec2, velocity: Vec2, full_for: F32 = 0 }

pub fn Fish.school(self) -> Int { @number % school_count }

pub fn gather() -> List<Fish> {
  List.filled_by(school_count * fish_per_school, number => {
    at = route(number % school_count, 0) + place_in_school(number, 0)
    Fish { number, at, velocity: route(number % school_count, 1) - route(number % school_count, 0) }
  })
}

// Where a school swims when there's nothing to eat.
fn route(school: Int, time: F32) -> Vec2 {
  phase = F32(school) * 2.3 - 0.6
  vec2(
    800 + sin(time * (0.06 + F32(school) * 0.013) + phase) * 680,
    420 + sin(time * 0.19 + phase * 3) * 70,
  )
}

fn place_in_school(number: Int, time: F32) -> Vec2 {
  direction(F32(number) * 0.8 + time * 0.12) * vec2(105, 42) * (0.25 + random(number) * 0.75)
}

pub fn step(
  edit all: List<Fish>,
  food: [Drifter],
  edit corals: Reef,
  water: Current,
  time: F32,
  seconds: F32,
) {
  // The fish edit the reef, so this is their part of World's claim that no id is given out twice.
  claim corals.next_id == old corals.next_id

  for edit fish in all {
    var goal = route(fish.school(), time) + place_in_school(fish.number, time)
    fish.full_for -= seconds
    if fish.full_for <= 0 and fish.nearest_of(food) is some(prey) {
      goal = prey.at

      // Another fish may have got there first.
      is_still_there = corals.brood.eggs[prey.egg].fate == :adrift
      if is_still_there and (prey.at - fish.at).length() < bite_reach {
        corals.lose(prey.egg, :eaten)
        fish.full_for = seconds_between_bites
      }
    }

    fish.swim_toward(goal, water.at(fish.at), seconds)
  }
}

// In a blizzard of eggs, a fish only notices about a hundred.
fn Fish.nearest_of(self, food: [Drifter]) -> Drifter? {
  var nearest: Drifter? = none, least: F32 = 420
  for index in 0..food.size by food.size / 100 + 1 {
    distance = (food[index].at - @at).length()
    if distance < least { (nearest, least) = (food[index], distance) }
  }

  nearest
}

fn Fish.swim_toward(edit self, goal: Vec2, flow: Vec2, seconds: F32) {
  wanted =
    (goal - @at).normalize_or_zero() * (top_speed * smoothstep(-40, 130, (goal - @at).length()))
  @velocity = @velocity.mix(wanted, seconds * 2)
  moved = @at + (@velocity + flow * 0.5) * seconds
  @at = vec2(moved.x, max(moved.y, waterline + 12))
}
