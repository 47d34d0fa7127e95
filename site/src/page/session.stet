// What the page knows, and what the viewer can do to it.
import shading { Vec2, direction, vec2 }
import ../rules/calendar { minutes_per_day, noon }
import ../rules/lamp { Lamp, least_aim, most_aim }
import ../sea/family { Tie }
import ../sea/hand { Grip }
import ../sea/life
import ../sea/stage
import ../sea/world { World }

// How many steps the world takes in each sixtieth of a second.
pub table Speed | steps: Int {
  paused        | 0
  normal        | 1
  fast          | 3
}

// The first reef is always the same one, and each new one has the next seed.
pub var seed = 1
pub var sea = World(1)
pub var speed = Speed.normal
pub live is_paused = @speed == :paused

// The picture starts afresh whenever this changes, since it keeps the pink clouds itself.
pub var times_gone_back = 0

// The page stops hinting once the viewer has found out that the picture can be touched.
pub var was_touched = false

// What the pointer is holding. Any other finger is ignored until this one lifts.
var grip: Grip? = none
var grip_pointer = 0
var grip_viewport: stage.Viewport? = none

// Where the pointer rests or the keys have pointed, both on the stage and in the window. `pixel` is
// the size of one of the window's pixels on the stage.
pub data Hover { at: Vec2, x: F64, y: F64, pixel: F32 }
pub var hover: Hover? = none

pub live pointed_colony =
  @hover.map(seen => life.colony_at(seen.at, @sea.reef, @sea.date.day)) else none

pub live family_ties: List<Tie> = @pointed_colony.map(coral => family.ties(coral, @sea)) else []

pub live pointed_target =
  @grip?.target else (@hover.map(seen => hand.target_at(seen.at)) else :water)

pub fn step(seconds: F32) {
  for _ in 0..@speed.steps { @sea.step(seconds) }
  if @grip is some(held) { held.hold(edit @sea) }
}

// ## Buttons and keys

pub fn found_new_reef() {
  @seed += 1
  @sea = World(@seed)
}

// A drag ends here, or it would carry its moon or its lamp into the new try.
pub fn go_back() {
  if not @sea.can_go_back() { return }
  @sea.go_back()
  @grip = none
  @times_gone_back += 1
}

pub fn toggle_speed(chosen: Speed) {
  @speed = if @speed == chosen { :normal } else { chosen }
}

pub fn switch_lamp() { @sea.switch_lamp() }

pub fn swing_lamp(by: Int) {
  @sea.set_lamp(Lamp { is_lit: true, aim: (@sea.lamp.aim + by).clamp(least_aim, most_aim) })
}

pub fn nudge_moon(minutes: Int) {
  turned = @sea.moon.hour_angle(@sea.date.minute) + minutes
  @sea.move_moon((turned + noon).floor_mod(minutes_per_day) - noon)
}

pub fn stir_anywhere() {
  at = vec2(F32(200 + Random.below(1200)), F32(380 + Random.below(160)))
  @sea.stir(at, direction(F32(Random.below(628)) / 100) * 130)
}

// A stroke across the middle of the water, which is to the left if `by` is negative.
pub fn sweep_water(by: F32) { @sea.stir(vec2(stage.width, stage.height) / 2, vec2(by, 0)) }

pub fn point_at_next_colony(by: Int) {
  coral = life.colony_after(@pointed_colony, by, @sea.reef) else return
  (width, height) = Window.size()
  at = life.heart(coral, @sea.date.day)
  viewport = stage.Viewport(F64(width), F64(height))
  seen = viewport.to_window(at)
  @hover = Hover { at, x: F64(seen.x), y: F64(seen.y), pixel: viewport.pixel }
}

pub fn stop_pointing() { @hover = none }

// ## The pointer

fn viewport_of(event: PointerEvent) -> stage.Viewport { stage.Viewport(event.width, event.height) }

fn place_of(event: PointerEvent) -> Vec2 { viewport_of(event).to_stage(event.x, event.y) }

fn is_holding(event: PointerEvent) -> Bool { @grip is not none and event.id == @grip_pointer }

pub fn press(event: PointerEvent) {
  if @grip is not none or event.button != 0 { return }
  @grip = Grip(place_of(event), viewport_of(event).pixel, moon: hand.moon_in_view(@sea, @is_paused))
  @grip_pointer = event.id
  @grip_viewport = viewport_of(event)
  @was_touched = true
  @hover = hover_of(event)
}

fn hover_of(event: PointerEvent) -> Hover {
  Hover {
    at: place_of(event),
    x: event.client_x,
    y: event.client_y,
    pixel: viewport_of(event).pixel,
  }
}

pub fn move(event: PointerEvent) {
  // Turning a phone slides the stage under a resting finger, which isn't a drag.
  if @grip_viewport != viewport_of(event) { @grip = none }
  if @grip is none { @hover = hover_of(event) }
  if is_holding(event) and edit @grip is some(held) {
    held.drag(place_of(event), edit @sea)
    if held.has_moved { @hover = none }
  }
}

pub fn let_go(event: PointerEvent) {
  if is_holding(event) and @grip.take() is some(held) { held.let_go(edit @sea) }
}

// A finger leaves as soon as it lifts, so what it tapped stays chosen.
pub fn leave(event: PointerEvent) {
  if not event.touch { @hover = none }
}

pub fn cancel(event: PointerEvent) {
  if is_holding(event) { @grip = none }
}
