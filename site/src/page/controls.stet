// The buttons and the keys. The keys move the moon, the lamp and the water, in coarser steps than
// the pointer's, and show each colony's card.
import icons { Icon }
import widgets/dialog
import widgets/shortcuts { Command }
import widgets/tooltips
import ./logbook { Logbook }
import ./session

type Action =
  | moon_back
  | moon_on
  | lamp
  | aim_left
  | aim_right
  | stir
  | sweep_left
  | sweep_right
  | next_colony
  | previous_colony
  | hide_card
  | again
  | pause
  | hurry
  | logbook
  | help

const commands: List<Command<Action>> = [
  Command { id: :moon_back, label: "Move the moon an hour back", keys: "left" },
  Command { id: :moon_on, label: "Move the moon an hour on", keys: "right" },
  Command { id: :lamp, label: "Switch the lamp", keys: "l" },
  Command { id: :aim_left, label: "Swing the lamp left", keys: "a" },
  Command { id: :aim_right, label: "Swing the lamp right", keys: "d" },
  Command { id: :stir, label: "Stir the water", keys: "s" },
  Command { id: :sweep_left, label: "Sweep the water left", keys: "q" },
  Command { id: :sweep_right, label: "Sweep the water right", keys: "e" },
  Command { id: :next_colony, label: "Look at the next colony", keys: "c" },
  Command { id: :previous_colony, label: "Look at the one before", keys: "shift+c" },
  Command { id: :hide_card, label: "Put its card away", keys: "escape" },
  Command { id: :again, label: "Try the night again", keys: "r" },
  Command { id: :pause, label: "Pause", keys: "p" },
  Command { id: :hurry, label: "Go faster", keys: "f" },
  Command { id: :logbook, label: "Open the logbook", keys: "b" },
  Command { id: :help, label: "About this reef", keys: "?" },
]

var listener = shortcuts.Listener()
var shows_help = false
var shows_logbook = false

pub fn press_key(event: KeyEvent) {
  wanted = @listener.press(event, commands) else return
  acts_once = wanted is :lamp | :again | :pause | :hurry
  if not (acts_once and event.repeat) { run(wanted) }
}

fn run(wanted: Action) {
  match wanted {
    :moon_back => session.nudge_moon(-60)
    :moon_on => session.nudge_moon(60)
    :lamp => session.switch_lamp()
    :aim_left => session.swing_lamp(-80)
    :aim_right => session.swing_lamp(80)
    :stir => session.stir_anywhere()
    :sweep_left => session.sweep_water(-400)
    :sweep_right => session.sweep_water(400)
    :next_colony => session.choose_next_colony(1)
    :previous_colony => session.choose_next_colony(-1)
    :hide_card => session.put_card_away()
    :again => session.go_back()
    :pause => session.toggle_speed(:paused)
    :hurry => session.toggle_speed(:fast)
    :logbook => @shows_logbook = true
    :help => @shows_help = true
  }
}

pub view Buttons() {
  <div class="buttons">
    <Tool label="Lamp" is_on={session.sea.lamp.is_lit} on.press={run(:lamp)}>
      <Icon name={icons.lightbulb}/>
    </Tool>
    // A browser clicks a button over and over while Enter is held on it.
    <Tool
      label="Again"
      disabled={not session.sea.can_go_back()}
      on.press={run(:again)}
      on.keydown.enter={if event.repeat { event.prevent_default() }}
    >
      <Icon name={icons.rotate_ccw}/>
    </Tool>
    <Tool label="Pause" is_on={session.is_paused} on.press={run(:pause)}>
      <Icon name={icons.pause}/>
    </Tool>
    <Tool label="Faster" is_on={session.speed == :fast} on.press={run(:hurry)}>
      <Icon name={icons.fast_forward}/>
    </Tool>
    <Tool label="Logbook" on.press={run(:logbook)}><Icon name={icons.book_open}/></Tool>
    <Tool label="About" on.press={run(:help)}><Icon name={icons.info}/></Tool>
  </div>
  <tooltips.Tooltips/>
  if @shows_logbook { <Logbook on.close={@shows_logbook = false}/> }
  if @shows_help { <About on.close={@shows_help = false}/> }
}

view Tool(label: Str, is_on: Bool? = none, on.press, children: view(), ...button) {
  <button
    class="ghost icon"
    aria-label={label}
    data-tip={label}
    aria-pressed={is_on}
    on.click={on.press()}
    ...
  >
    children()
  </button>
}

view About(on.close) {
  <dialog.Dialog class="about" aria-label="About this reef" on.close={on.close()}>
    <h2 tabindex="-1" autofocus>"A coral can’t move to find a mate"</h2>
    <p>
      "So timing is everything. " <b>"Warmth"</b> " picks a colony’s season. "
      <b>"Darkness"</b> " after sunset, once there has been a bright evening, picks its night. The "
      <b>"scent"</b> " of a neighbor picks its minute."
    </p>
    <ul>
      <li>
        "In the evening, drag the moon low into the sky on the left, far from the sun, and the corals will wait for another night. Near the sun, it’s too thin for them to notice."
      </li>
      <li>
        "Tap the lamp to light it, or drag from it to aim. Colonies in its beam fall out of step."
      </li>
      <li>"Drag through the water to mix the clouds, or to sweep them off the reef."</li>
    </ul>
    <shortcuts.Sheet commands={commands}/>
    <footer><button class="primary" on.click={on.close()}>"Back to the reef"</button></footer>
  </dialog.Dialog>
}
