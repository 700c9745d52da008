// The words and figures around the picture.
import icons { Icon }
import shading { Vec2 }
import widgets/toasts
import ./paint/tints { longest_detour }
import ./places
import ./plan/effects { least_change }
import ./state/map
import ./state/round
import ./town/names
import ./units { unbroken }

data Figures { trips: Int = 0, speed: F64 = 0.0, creeping: Int = 0 }

pub view Heading() {
  <header class="heading">
    <h1>"An Old Town Goes One Way"</h1>
    <p>
      if round.is_two_way {
        "The lanes are too narrow to pass in. "
        <strong>"Stroke along a street"</strong>
        " to make it one-way, and the rest will follow."
      } else {
        best = round.game.council.best_detour else 0
        "Stroke more streets, and try to beat an average detour of "
        <strong>{unbroken("{best.with_commas()} m")}</strong>
        ". Tap a stroke to let it go, or a house to hear from its owner."
      }
    </p>
  </header>
}

// The figures change at every tick, which is too often to read.
pub view Dashboard() {
  var figures = Figures {}

  task refresh {
    loop {
      traffic = round.game.traffic
      @figures = Figures {
        trips: traffic.trips,
        speed: traffic.average_speed(),
        creeping: traffic.creeping(),
      }

      await sleep(500ms)
    }
  }

  <dl class="figures">
    <div><dt>"Trips made"</dt><dd>{@figures.trips.with_commas()}</dd></div>
    <div><dt>"Cars creeping"</dt><dd>{@figures.creeping}</dd></div>
    <div><dt>"Average speed"</dt><dd>{unbroken("{@figures.speed.to_fixed(0)} km/h")}</dd></div>
    <div>
      <dt>"Average detour"</dt>
      <dd>{unbroken("{round.game.council.plan.average_detour().with_commas()} m")}</dd>
    </div>
  </dl>
}

pub view Legend() {
  <aside class="legend" aria-label="Legend">
    <ul>
      <li class="yours">"Your stroke"</li>
      <li class="theirs">"A neighbor's stroke"</li>
      <li class="only-link">"The only link, so kept two-way"</li>
    </ul>
    <div class="roofs">
      if round.report is some(:held(_, :granted(_))) {
        <p class="turns">"A street that would turn"</p>
        <p class="gains">{unbroken("A house that gains {least_change} m or more")}</p>
        <p class="loses">{unbroken("A house that loses {least_change} m or more")}</p>
      } else {
        <p>"Detour to an errand and back"</p>
        <div class="scale"></div>
        <p class="ends">
          <span>"None"</span><span>{unbroken("{longest_detour.with_commas()} m")}</span>
        </p>
      }
    </div>
  </aside>
}

fn window_place_of(house: Size) -> Vec2 {
  map.viewport.to_window(round.game.town.houses[house].plot.center)
}

// The nearer a label is to a side of the window, the more it leans away from that side.
fn lean_at(at: Vec2) -> F32 { (at.x / map.viewport.size.x).clamp(0, 1) * -100 }

pub view ErrandLabel() {
  grievance = round.visit else return
  at = window_place_of(grievance.errand.house)

  <div class="errand" style.left="{at.x}px" style.top="{at.y}px">
    <span style.translate="{lean_at(at)}%">{grievance.errand.name}</span>
  </div>
}

// How many pixels the errand's label reaches above its house, in style.css.
const errand_label_height: F32 = 34

// The ring goes round the whole house, and is large enough to find however small that's drawn. Its
// label is on the side away from the errand's.
pub view WorstHit() {
  house = round.worst_hit else return
  at = window_place_of(house)
  radius = max(round.game.town.houses[house].plot.half.length() * map.viewport.scale() + 3, 10)
  is_over_errand = round.visit is some(visit)
    and at.y - radius < window_place_of(visit.errand.house).y - errand_label_height

  <div class="worst-hit" style.left="{at.x}px" style.top="{at.y}px" style.width="{radius * 2}px">
    <span class.above={is_over_errand} style.translate="{lean_at(at)}%">"Loses most"</span>
  </div>
}

pub view Household() {
  grievance = round.visit else return
  detour = round.game.council.plan.detours[grievance.house]

  <section
    class="household"
    aria-live="polite"
    style.left="{places.card_place.x}px"
    style.top="{places.card_place.y}px"
  >
    <h2>{names.address_of(round.game.town, grievance.house)}</h2>
    <button class="ghost icon small" aria-label="Leave this house" on.click={round.call_on(none)}>
      <Icon name={icons.x}/>
    </button>
    <p>"“{unbroken(grievance.complaint())}”"</p>
    <p class="muted">{unbroken("An average errand is {detour.with_commas()} m longer.")}</p>
    <p class="ways">
      <span class="now">"The way now"</span><span class="before">"The old way"</span>
    </p>
    <button
      class="take-side small"
      data-tip="Make the old way there one-way"
      data-tip-keys="W"
      aria-disabled={round.is_stroking}
      on.click={round.take_side()}
    >
      "Take their side"
    </button>
  </section>
}

// The status is always there, so that a screen reader hears its first words too.
pub view StrokeReport() {
  <div role="status" aria-label="Your stroke">
    if round.report is some(report) {
      corner = places.report_place else Vec2.zero()
      <section class="report" style.left="{corner.x}px" style.top="{corner.y}px">
        if report is not :held(_, _) {
          <button
            class="ghost icon small"
            aria-label="Close the report"
            on.click={round.close_report()}
          >
            <Icon name={icons.x}/>
          </button>
        }

        for i, sentence in report.sentences(round.game.town, round.visit?.house) key i {
          <p>{unbroken(sentence)}</p>
        }
      </section>
    }
  </div>
}

pub view Notice() {
  <toasts.ToastList style.translate="{places.notice_shift.x}px {places.notice_shift.y}px"/>
}
