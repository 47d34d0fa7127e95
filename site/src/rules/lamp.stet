// The harbor lamp, and which places its beam reaches.

// A place in the world, which is 1600 wide and 900 high, with y running down.
pub data Spot { x: Int, y: Int } where 0 <= x <= 1600 and 0 <= y <= 900

// The lamp hangs from the end of the pier.
pub const bulb = Spot { x: 1330, y: 150 }

// The beam is a cone, which is aimed at a place this far below the bulb, and is this wide there on
// either side.
pub const throw = 600
pub const spread = 210

// The lamp can't be turned on the far end of the reef.
pub const least_aim = 700
pub const most_aim = 1500
pub type Aim = Int where least_aim <= it <= most_aim

pub data Lamp { is_lit: Bool = false, aim: Aim = 1150 }

pub fn Lamp.reaches(self, spot: Spot) -> Bool {
  // A lamp that's out reaches nothing, and one that's lit reaches what it's aimed at.
  claim if not @is_lit { not result }
  claim if spot.y == bulb.y + throw { result == (@is_lit and (spot.x - @aim).abs() <= spread) }

  // However it's aimed, the far end of the reef stays dark, and so does all that's above the bulb.
  claim if spot.x < 280 or spot.y < bulb.y { not result }

  drop = spot.y - bulb.y
  off_axis = (spot.x - bulb.x) * throw - (@aim - bulb.x) * drop
  @is_lit and off_axis.abs() <= spread * drop
}

test "the beam narrows toward the bulb" {
  lamp = Lamp { is_lit: true, aim: 930 }

  // Halfway down, its middle is at 1130, and it's half as wide.
  expect [1024, 1025, 1235, 1236].map(x => lamp.reaches(Spot { x, y: 450 }))
    == [false, true, true, false]
  expect not lamp.reaches(Spot { x: bulb.x, y: bulb.y - 1 })
}
