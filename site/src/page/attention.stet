// Which colony's card shows. It's the one that a key or a finger has chosen, and with none chosen,
// the one that the pointer is on.
import shading { Vec2 }
import ../rules/colony { Colony }
import ../sea/life
import ../sea/stage { Viewport }
import ../sea/world { World }

// `pointer` is where the pointer rests, in the window. No other colony of a reef ever has the
// chosen one's id, so its card goes for good when it dies or is undone.
pub type Attention { pointer: (F64, F64)? = none, chosen_id: Int? = none }

// All that the viewer can do that bears on the card. A tap here is one that only looks, and so
// isn't on the lamp or the moon.
pub type Gesture =
  | press(F64, F64)
  | finger_move(F64, F64)
  | mouse_move(F64, F64)
  | drag
  | leave
  | finger_tap
  | mouse_tap
  | next_colony(by: Int)
  | escape
  | new_reef

pub fn Attention.new() -> Attention { Attention {} }

pub fn Attention.follow(edit self, gesture: Gesture, seen: Viewport, sea: World) {
  match gesture {
    // These leave a chosen colony alone.
    :press(x, y) | :finger_move(x, y) => @pointer = (x, y)
    :drag | :leave => @pointer = none

    // A mouse takes over once it's on a colony.
    :mouse_move(x, y) => {
      @pointer = (x, y)
      if @chosen_id is not none and @pointed_colony(seen, sea) is not none { @chosen_id = none }
    }

    // A finger leaves as soon as it lifts, so it chooses what it has tapped, which may be nothing.
    // A mouse goes on pointing.
    :finger_tap => @chosen_id = @pointed_colony(seen, sea)?.id
    :mouse_tap => @chosen_id = none
    :next_colony(by) => @chosen_id = life.colony_after(@shown_colony(seen, sea), by, sea.reef)?.id
    :escape => (@pointer, @chosen_id) = (none, none)

    // Another reef's colonies have the same ids.
    :new_reef => @chosen_id = none
  }
}

pub fn Attention.shown_colony(self, seen: Viewport, sea: World) -> Colony? {
  id = @chosen_id else return @pointed_colony(seen, sea)
  sea.reef.colonies.first_where(coral => coral.id == id)
}

// The ring is on the middle of a chosen colony, and otherwise follows the pointer.
pub fn Attention.ring_place(self, shown: Colony, seen: Viewport, sea: World) -> Vec2? {
  if @chosen_id is none { @pointer_place(seen) } else { life.heart(shown, sea.date.day) }
}

// Where the pointer rests, on the stage.
pub fn Attention.pointer_place(self, seen: Viewport) -> Vec2? {
  @pointer.map(((x, y)) => seen.to_stage(x, y))
}

fn Attention.pointed_colony(self, seen: Viewport, sea: World) -> Colony? {
  life.colony_at(try @pointer_place(seen), sea.reef, sea.date.day)
}
