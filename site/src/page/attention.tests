import ../sea/world_helpers { colony_with }

// In this window, a pixel is one unit of the stage.
const seen = Viewport(1600.0, 900.0)

fn on_colony(id: Int, sea: World) -> (F64, F64) {
  heart = life.heart(colony_with(id, sea), sea.date.day)
  (F64(heart.x), F64(heart.y))
}

test "which card shows after each gesture, if a finger had chosen a colony" {
  sea = World(1)
  ((x, y), (other_x, other_y)) = (on_colony(12, sea), on_colony(56, sea))
  cases: List<(List<Gesture>, Int?)> = [
    ([], 12),
    ([:mouse_move(800.0, 340.0)], 12),
    ([:finger_move(other_x, other_y)], 12),
    ([:press(other_x, other_y), :drag], 12),
    ([:mouse_move(other_x, other_y)], 56),
    ([:mouse_move(other_x, other_y), :leave], none),
    ([:press(other_x, other_y), :finger_tap, :leave], 56),
    ([:press(other_x, other_y), :mouse_tap], 56),
    ([:press(other_x, other_y), :mouse_tap, :leave], none),
    ([:press(800.0, 340.0), :finger_tap], none),
    ([:mouse_move(other_x, other_y), :escape], none),
    ([:next_colony(1), :next_colony(-1)], 12),
    ([:new_reef], none),
  ]

  for (gestures, shown_id) in cases {
    var looking = Attention()
    for gesture in [Gesture.press(x, y), :finger_tap, :leave] { looking.follow(gesture, seen, sea) }
    for gesture in gestures { looking.follow(gesture, seen, sea) }
    expect looking.shown_colony(seen, sea)?.id == shown_id
  }
}
