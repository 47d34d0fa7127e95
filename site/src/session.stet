// What the page knows, and what the viewer can do to it.
import shading { Vec2, vec2 }
import ./sea/stage
import ./sea/world { World }

pub var sea = World(1)

// Where the pointer is on the stage, and whether it's down.
var pointer: Vec2? = none
var is_pressed = false

pub fn step(seconds: F32) { @sea.step(seconds) }

fn place_of(event: PointerEvent) -> Vec2 {
  size = vec2(F32(max(event.width, 1.0)), F32(max(event.height, 1.0)))
  seen = stage.camera(size.x / size.y)
  seen.top_left + vec2(F32(event.x), F32(event.y)) / size * seen.size
}

pub fn press(event: PointerEvent) { (@pointer, @is_pressed) = (place_of(event), true) }

pub fn move(event: PointerEvent) {
  at = place_of(event)
  if @is_pressed and @pointer is some(before) { @sea.stir(at, at - before) }
  @pointer = at
}

pub fn let_go() { @is_pressed = false }
