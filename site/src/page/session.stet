// What the page knows, and what the viewer can do to it.
import shading { direction, vec2 }
import ../rules/calendar { minutes_per_day, noon }
import ../rules/lamp { Lamp, least_aim, most_aim }
import ../sea/family { Tie }
import ../sea/hand { Grip }
import ../sea/stage
import ../sea/world { World }
import ./attention { Attention, Gesture }
import ./moon_display { MoonDisplay }

// How many steps the world takes in each sixtieth of a second.
pub table Speed | steps: Int {
  paused        | 0
  normal        | 1
  fast          | 3
}

// The first reef is always the same one, and each new one has the next seed.
pub var seed = 1
pub var sea = World(1)
pub var speed = Speed.normal
pub live is_paused = @speed == :paused
pub live shown_moon = MoonDisplay.of(@sea, @is_paused)

// The picture starts afresh whenever this changes, since it keeps the pink clouds itself.
pub var times_gone_back = 0

// The page stops hinting once the viewer has found out that the picture can be touched.
pub var was_touched = false

// What the pointer is holding. Any other finger is ignored until this one lifts.
var grip: Grip? = none
var grip_pointer = 0

pub var viewport = stage.Viewport(F64(stage.width), F64(stage.height))

// Only `notice` changes this.
var card_attention = Attention()

pub live shown_colony = @card_attention.shown_colony(@viewport, @sea)

pub live ring_place =
  @shown_colony.map(coral => @card_attention.ring_place(coral, @viewport, @sea)) else none

pub live family_ties: List<Tie> = @shown_colony.map(coral => family.ties(coral, @sea)) else []

pub live is_dragging = @grip?.has_moved == true

live pointer_place = @card_attention.pointer_place(@viewport)

// This picks the mouse's cursor.
pub live pointed_target =
  @grip?.target else (@pointer_place.map(at => hand.target_at(at, @shown_moon.place)) else :water)

fn notice(gesture: Gesture) { @card_attention.follow(gesture, @viewport, @sea) }

// Turning a phone slides the stage under a resting finger, which isn't a drag, so that ends a
// press.
pub fn resize(width: F64, height: F64) {
  if stage.Viewport(width, height) == @viewport { return }
  @viewport = stage.Viewport(width, height)
  @grip = none
}

pub fn step(seconds: F32) {
  for _ in 0..@speed.steps { @sea.step(seconds) }
  if @grip is some(held) { held.hold(edit @sea) }
}

// ## Buttons and keys

pub fn found_new_reef() {
  @seed += 1
  @sea = World(@seed)
  notice(:new_reef)
}

// A drag ends here, or it would carry its moon or its lamp into the new try.
pub fn go_back() {
  if not @sea.can_go_back() { return }
  @sea.go_back()
  @grip = none
  @times_gone_back += 1
}

pub fn toggle_speed(wanted: Speed) {
  @speed = if @speed == wanted { :normal } else { wanted }
}

pub fn switch_lamp() { @sea.switch_lamp() }

pub fn swing_lamp(by: Int) {
  @sea.set_lamp(Lamp { is_lit: true, aim: (@sea.lamp.aim + by).clamp(least_aim, most_aim) })
}

pub fn nudge_moon(minutes: Int) {
  turned = @sea.moon.hour_angle(@sea.date.minute) + minutes
  @sea.move_moon((turned + noon).floor_mod(minutes_per_day) - noon)
}

pub fn stir_anywhere() {
  at = vec2(F32(200 + Random.below(1200)), F32(380 + Random.below(160)))
  @sea.stir(at, direction(F32(Random.below(628)) / 100) * 130)
}

// A stroke across the middle of the water, which is to the left if `by` is negative.
pub fn sweep_water(by: F32) { @sea.stir(vec2(stage.width, stage.height) / 2, vec2(by, 0)) }

pub fn choose_next_colony(by: Int) { notice(:next_colony(by)) }

pub fn put_card_away() { notice(:escape) }

// ## The pointer

fn is_holding(event: PointerEvent) -> Bool { @grip is not none and event.id == @grip_pointer }

// The canvas only reports a new size at the next frame, and the pointer's event may come first. It
// would then be put in the wrong place on the stage, or make a drag of a resting finger.
fn catch_up_with_window(event: PointerEvent) { resize(event.width, event.height) }

pub fn press(event: PointerEvent) {
  catch_up_with_window(event)
  if @grip is not none or event.button != 0 { return }
  @grip = Grip(@viewport.to_stage(event.x, event.y), @viewport.pixel, moon: @shown_moon.place)
  @grip_pointer = event.id
  @was_touched = true
  notice(:press(event.x, event.y))
}

pub fn move(event: PointerEvent) {
  catch_up_with_window(event)
  if @grip is none {
    notice(if event.touch { :finger_move(event.x, event.y) } else { :mouse_move(event.x, event.y) })
  }

  if is_holding(event) and edit @grip is some(held) {
    held.drag(@viewport.to_stage(event.x, event.y), edit @sea)
    if held.has_moved { notice(:drag) }
  }
}

pub fn let_go(event: PointerEvent) {
  if is_holding(event) and @grip.take() is some(held) {
    held.let_go(edit @sea)
    if held.is_looking() {
      notice(if event.touch { :finger_tap } else { :mouse_tap })
    }
  }
}

pub fn leave() {
  if @grip is none { notice(:leave) }
}

pub fn cancel(event: PointerEvent) {
  if is_holding(event) { @grip = none }
}
