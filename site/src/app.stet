// The page: it finds a GPU, and has the town drawn on each frame.
import browser
import gpu
import graphics
import extra/gestures
import widgets/toasts
import ./game { Game }
import ./paint/painter { Painter }
import ./paint/scene
import ./state/hands
import ./state/map
import ./state/notices
import ./state/round
import ./traffic/traffic { Traffic, ticks_a_second }
import ./views/controls { Pen, PenKeys, Toolbar }
import ./views/labels { ErrandLabel, WorstHit }
import ./views/panels { Dashboard, Heading, Legend }
import ./views/popups { HouseholdCard, Notice, StrokeReport }

// No handler gets around the game's rules by starting it afresh, unless it's for a new town.
claim never uses Game.new except [round.first_game, round.found_town]

// Whatever is added to the game, its cars are only ever placed at the start, and moved by a tick.
claim never uses Traffic.new except [Game.new]
claim never uses Traffic.tick except [Game.tick]

// A stroke only reaches the game as the pointer or the pen lifts, as you take a household's side,
// or from a neighbor at a tick.
claim never uses Game.propose except [
  hands.lift,
  hands.stroke_with_pen,
  round.take_side,
  round.tick,
]

// Every notice is shown by the one action, which takes the last one away.
claim never uses toasts.show
claim never uses toasts.show_with_button except [notices.show]

const tick_seconds = 1.0 / F64(ticks_a_second)
const longest_frame = 0.21

var screen: HTMLCanvasElement? = none
var has_gpu: Bool? = none

// A browser may take its GPU away, as after a long sleep, and then have none for a while.
task find_gpu {
  loop {
    @has_gpu = await gpu.start()
    if @has_gpu == true {
      await gpu.lost()
      @has_gpu = none
    }

    await sleep(2s)
  }
}

task play {
  run while @has_gpu == true and @screen is some(canvas)
  restart on round.seed

  map.fit_town(round.game.town)
  var painter = Painter(round.game)
  var last_frame = await Window.next_frame(), unspent = tick_seconds / 4.0
  loop {
    now = await Window.next_frame()

    // Ticks are all the same length. A hidden tab gets no frames, so the gap is limited.
    unspent = min(unspent + (now - last_frame) / 1000.0, longest_frame)
    last_frame = now
    while unspent >= tick_seconds {
      round.tick()
      unspent -= tick_seconds
    }

    graphics.resize_to_display(canvas)
    map.fit_window()
    roofs = scene.roofs_for(round.game, round.report)
    overlay = scene.overlay_for(round.game, round.visit, round.report, round.stroke)
    painter.draw(canvas, map.viewport.camera(), round.game, roofs, overlay)
  }
}

view Page() {
  <main class="dark" on.keydown={controls.hear_key(event)}>
    <canvas
      role="img"
      aria-label="An old town at night, seen from above."
      on.mount={@screen = element}
      on.pointerdown={hands.press(event)}
      on.pointermove={hands.move(event)}
      on.pointerup={hands.lift(event)}
      on.pointercancel={hands.cancel(event)}
      // A tap would otherwise go on to click whatever button its card has put under the finger.
      on.touchend.prevent={}
      on.wheel.prevent={map.follow(gestures.wheel(event, always_zooms: true))}
      on.contextmenu.prevent={}
    ></canvas>
    // Where there's too little room, each of these is drawn over those before it.
    <Heading/>
    <Dashboard/>
    <Legend/>
    <PenKeys/>
    <ErrandLabel/>
    <WorstHit/>
    <StrokeReport/>
    <HouseholdCard/>
    <Pen/>
    <Toolbar/>
    <Notice/>
    if @has_gpu == false { <p class="no-gpu">"This page needs WebGPU."</p> }
  </main>
}
