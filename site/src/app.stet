// The page: it steps the world 60 times a second, and draws it on each frame.
import browser
import gpu
import graphics
import ./draw/picture { Picture }
import ./page/card
import ./page/controls
import ./page/panels
import ./page/session
import ./rules/colony { Colony }
import ./rules/ledger { Ledger }
import ./rules/reef { Reef }
import ./sea/hand { Grip }
import ./sea/scent
import ./sea/spawn { Drifter, Spawn }
import ./sea/world { World }

// Whatever a handler does, time, scent and sperm only reach the reef by these ways, each of which
// has claims of its own.
claim never uses Reef.pass_day except [World.pass_minute]
claim never uses Reef.pass_minute except [World.pass_minute]
claim never uses Reef.begin_year except [World.pass_minute]
claim never uses Spawn.spread_scent except [World.pass_minute]
claim never uses Spawn.pass_minute except [World.pass_minute]
claim never uses scent.waft except [Spawn.pass_minute]
claim never uses Reef.smell except [scent.waft]
claim never uses Reef.release except [Spawn.release]
claim never uses Reef.fertilize except [Drifter.mingle]

// Nor can the reef's other methods give a colony a cue.
claim never uses Colony.pass_day except [Reef.pass_day]
claim never uses Colony.pass_minute except [Reef.pass_minute]
claim never uses Colony.smell except [Reef.smell]

// Only the passing of time writes in the ledger.
claim never uses Ledger.pass_minute except [World.pass_minute]
claim never uses Ledger.end_year except [World.pass_minute]

// Only a drag and its keys move the water or the moon.
claim never uses World.stir except [Grip.drag, session.stir_anywhere, session.sweep_water]
claim never uses World.move_moon except [Grip.hold, session.nudge_moon]

// Nothing founds new colonies in a world that's already there.
claim never uses Reef.new except [World.new]

const step_seconds = 1.0 / 60.0

var screen: HTMLCanvasElement? = none
var has_gpu: Bool? = none

// A browser may take its GPU away, as after a long sleep, and then have none for a while.
task find_gpu {
  loop {
    @has_gpu = await gpu.start()
    if @has_gpu == true {
      await gpu.lost()
      @has_gpu = none
    }

    await sleep(2s)
  }
}

task play {
  run while @has_gpu == true and @screen is some(canvas)
  restart on session.seed, session.times_gone_back

  var painter = Picture()
  var last_frame = await Window.next_frame(), unspent = step_seconds / 4.0
  loop {
    now = await Window.next_frame()

    // Steps are all the same length. A hidden tab gets no frames, so the gap is limited.
    unspent = min(unspent + (now - last_frame) / 1000.0, 6.5 * step_seconds)
    last_frame = now
    while unspent >= step_seconds {
      session.step(F32(step_seconds))
      unspent -= step_seconds
    }

    graphics.resize_to_display(canvas, most_pixels: 2_500_000)
    painter.follow(session.sea)
    painter.draw(session.sea, session.family_ties, session.shown_moon.place is not none, canvas)
  }
}

view Page() {
  fn use_canvas(canvas: HTMLCanvasElement) {
    @screen = canvas
    ResizeObserver(_ => session.resize(F64(canvas.client_width), F64(canvas.client_height)))
      .observe(canvas)
  }

  <main class="dark" class.dragging={session.is_dragging} on.keydown={controls.press_key(event)}>
    <canvas
      class="over-{session.pointed_target.name}"
      role="img"
      aria-label="A coral reef seen from the side, with the sky above it and a harbor lamp on the right"
      on.mount={use_canvas(element)}
      on.pointerdown={session.press(event)}
      on.pointermove={session.move(event)}
      on.pointerup={session.let_go(event)}
      on.pointerleave={session.leave()}
      on.pointercancel={session.cancel(event)}
    ></canvas>
    if @has_gpu == false {
      <p class="no-gpu">"This page needs a browser that has WebGPU."</p>
    } else {
      <panels.Heading/>
      <card.Card/>
      <footer><panels.Cues/><panels.Tally/><controls.Buttons/></footer>
    }
  </main>
}
