// What the page knows, and what the viewer can do to it.
import shading { Vec2, vec2 }
import ../sea/hand { Grip }
import ../sea/stage
import ../sea/world { World }

pub var sea = World(1)

// What the pointer is holding. Any other finger is ignored until this one lifts.
var grip: Grip? = none
var grip_pointer = 0

pub fn step(seconds: F32) {
  @sea.step(seconds)
  if @grip is some(held) { held.hold(edit @sea) }
}

fn place_of(event: PointerEvent) -> Vec2 {
  size = vec2(F32(max(event.width, 1.0)), F32(max(event.height, 1.0)))
  seen = stage.camera(size.x / size.y)
  seen.top_left + vec2(F32(event.x), F32(event.y)) / size * seen.size
}

fn is_holding(event: PointerEvent) -> Bool { @grip is not none and event.id == @grip_pointer }

pub fn press(event: PointerEvent) {
  if @grip is not none or event.button != 0 { return }
  @grip = Grip(place_of(event))
  @grip_pointer = event.id
}

pub fn move(event: PointerEvent) {
  if is_holding(event) and edit @grip is some(held) { held.drag(place_of(event), edit @sea) }
}

pub fn let_go(event: PointerEvent) {
  if is_holding(event) and @grip.take() is some(held) { held.let_go(edit @sea) }
}

pub fn cancel(event: PointerEvent) {
  if is_holding(event) { @grip = none }
}
