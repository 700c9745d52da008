// The panels around the picture, which stay where they are.
import ../paint/tints { longest_detour }
import ../plan/effects { least_change }
import ../state/round
import ../units { unbroken }

data Figures { trips: Int = 0, speed: F64 = 0.0, creeping: Int = 0 }

pub view Heading() {
  <header class="heading">
    <h1>"An Old Town Goes One Way"</h1>
    <p>
      if round.is_two_way {
        "The lanes are too narrow to pass in. "
        <strong>"Stroke along a street"</strong>
        " to make it one-way, and the rest will follow."
      } else {
        best = round.game.council.best_detour else 0
        "Stroke more streets, and try to beat an average detour of "
        <strong>{unbroken("{best.with_commas()} m")}</strong>
        ". Tap a stroke to let it go, or a house to hear from its owner."
      }
    </p>
  </header>
}

// The figures change at every tick, which is too often to read.
pub view Dashboard() {
  var figures = Figures {}

  task refresh {
    loop {
      traffic = round.game.traffic
      @figures = Figures {
        trips: traffic.trips,
        speed: traffic.average_speed(),
        creeping: traffic.creeping(),
      }

      await sleep(500ms)
    }
  }

  <dl class="figures">
    <div><dt>"Trips made"</dt><dd>{@figures.trips.with_commas()}</dd></div>
    <div><dt>"Cars creeping"</dt><dd>{@figures.creeping}</dd></div>
    <div><dt>"Average speed"</dt><dd>{unbroken("{@figures.speed.to_fixed(0)} km/h")}</dd></div>
    <div>
      <dt>"Average detour"</dt>
      <dd>{unbroken("{round.game.council.plan.average_detour().with_commas()} m")}</dd>
    </div>
  </dl>
}

pub view Legend() {
  <aside class="legend" aria-label="Legend">
    <ul>
      <li class="yours">"Your stroke"</li>
      <li class="theirs">"A neighbor's stroke"</li>
      <li class="only-link">"The only link, so kept two-way"</li>
    </ul>
    <div class="roofs">
      if round.report is some(:held(_, :granted(_))) {
        <p class="turns">"A street that would turn"</p>
        <p class="gains">{unbroken("A house that gains {least_change} m or more")}</p>
        <p class="loses">{unbroken("A house that loses {least_change} m or more")}</p>
      } else {
        <p>"Detour to an errand and back"</p>
        <div class="scale"></div>
        <p class="ends">
          <span>"None"</span><span>{unbroken("{longest_detour.with_commas()} m")}</span>
        </p>
      }
    </div>
  </aside>
}
