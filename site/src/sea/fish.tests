import ../rules/helpers { ready_reef }
import ./seabed

const mouth = vec2(800, 450)

// Which of two eggs one fish eats, if they lie at these distances from it for four seconds.
fn eaten(distances: [F32]) -> List<Bool> {
  var corals = ready_reef([(:fan, seabed.sites[40].spot)])
  corals.smell(0, :fan)
  corals.release(0)
  var food =
    List.filled_by(2, egg => Drifter { egg, species: :fan, at: mouth + vec2(distances[egg], 0) })
  var school: List<Fish> = [Fish { number: 0, at: mouth, velocity: Vec2.zero() }]
  for _ in 0..40 {
    step(edit school, food, edit corals, Current(), 0, 0.1)
    school[0].at = mouth
    food.retain(drifter => corals.brood.eggs[drifter.egg].fate == :adrift)
  }

  corals.brood.eggs.map(egg => egg.fate == :eaten)
}

test "a fish only eats an egg that's in its reach, and is then full" {
  expect eaten([17, 40]) == [false, false]
  expect eaten([40, 15]) == [false, true]
  expect eaten([5, 10]) == [true, false]
}

test "of two fish at one egg, only the one that gets it is full" {
  var corals = ready_reef([(:fan, seabed.sites[40].spot)])
  corals.smell(0, :fan)
  corals.release(0)
  var school = List.filled_by(2, number => Fish { number, at: mouth, velocity: Vec2.zero() })
  step(edit school, [Drifter { egg: 0, species: :fan, at: mouth }], edit corals, Current(), 0, 0.1)
  expect school.map(fish => fish.full_for > 0) == [true, false]
}
