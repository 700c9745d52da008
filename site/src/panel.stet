// The words and figures around the picture.
import browser
import icons { Icon }
import page
import shading { Vec2, vec2 }
import widgets/toasts
import ./controls
import ./paint/tints { longest_detour }
import ./paint/tour
import ./placing { Box, Sights, is_well_placed, place_card }
import ./plan/effects { least_change }
import ./plan/grievance { Grievance }
import ./state/map
import ./state/notices
import ./state/round
import ./town/names
import ./town/town { half_width }
import ./units { unbroken }
import ./viewport { Viewport }

data Figures { trips: Int = 0, speed: F64 = 0.0, creeping: Int = 0 }

live is_two_way = round.game.council.plan.wishes.is_empty()

// The heading, the figures and the legend.
var panels: List<HTMLElement> = []

// The card chooses its place first, then a stroke's words, and then a notice.
var card_place = Vec2.zero()
var report_place: Vec2? = none

pub view Heading() {
  <header class="heading" on.mount={@panels.push(element)}>
    <h1>"An Old Town Goes One Way"</h1>
    <p>
      if @is_two_way {
        "The lanes are too narrow to pass in. "
        <strong>"Stroke along a street"</strong>
        " to make it one-way, and the rest will follow."
      } else {
        best = round.game.council.best_detour else 0
        "Stroke more streets, and try to beat an average detour of "
        <strong>{unbroken("{best.with_commas()} m")}</strong>
        ". Tap a stroke to let it go, or a house to hear from its owner."
      }
    </p>
  </header>
}

// The figures change at every tick, which is too often to read.
pub view Dashboard() {
  var figures = Figures {}

  task refresh {
    loop {
      traffic = round.game.traffic
      @figures = Figures {
        trips: traffic.trips,
        speed: traffic.average_speed(),
        creeping: traffic.creeping(),
      }

      await sleep(500ms)
    }
  }

  <dl class="figures" on.mount={@panels.push(element)}>
    <div><dt>"Trips made"</dt><dd>{@figures.trips.with_commas()}</dd></div>
    <div><dt>"Cars creeping"</dt><dd>{@figures.creeping}</dd></div>
    <div><dt>"Average speed"</dt><dd>{unbroken("{@figures.speed.to_fixed(0)} km/h")}</dd></div>
    <div>
      <dt>"Average detour"</dt>
      <dd>{unbroken("{round.game.council.plan.average_detour().with_commas()} m")}</dd>
    </div>
  </dl>
}

pub view Legend() {
  <aside class="legend" aria-label="Legend" on.mount={@panels.push(element)}>
    <ul>
      <li class="yours">"Your stroke"</li>
      <li class="theirs">"A neighbor's stroke"</li>
      <li class="only-link">"The only link, so kept two-way"</li>
    </ul>
    <div class="roofs">
      if round.report is some(:held(_, :granted(_))) {
        <p class="turns">"A street that would turn"</p>
        <p class="gains">{unbroken("A house that gains {least_change} m or more")}</p>
        <p class="loses">{unbroken("A house that loses {least_change} m or more")}</p>
      } else {
        <p>"Detour to an errand and back"</p>
        <div class="scale"></div>
        <p class="ends">
          <span>"None"</span><span>{unbroken("{longest_detour.with_commas()} m")}</span>
        </p>
      }
    </div>
  </aside>
}

fn box_of(element: HTMLElement) -> Box {
  rect = element.get_bounding_client_rect()
  Box { top_left: vec2(F32(rect.x), F32(rect.y)), size: vec2(F32(rect.width), F32(rect.height)) }
}

// The zoom buttons are between the toolbar and the window's corner.
fn buttons_beside(toolbar: HTMLElement) -> Box {
  corner = box_of(toolbar).top_left
  Box { top_left: corner, size: map.viewport.size - corner }
}

fn worst_hit_boxes() -> List<Box> { boxes_of([".worst-hit", ".worst-hit span"]) }

fn place_for(card: HTMLElement, toolbar: HTMLElement, grievance: Grievance) -> Vec2 {
  shown = map.viewport
  sights = Sights {
    barred: [[buttons_beside(toolbar)]],
    points: tour.places(round.game.town, grievance).map(at => shown.to_window(at))
      + boxes_of([".errand span"]).flat_map(label => label.corners()),
    clearance: tour.reach * shown.scale(),
    marks: worst_hit_boxes(),
    panels: @panels.map(panel => box_of(panel)),
  }

  place_card(box_of(card).size, shown.size, sights)
}

fn window_place_of(house: Size) -> Vec2 {
  map.viewport.to_window(round.game.town.houses[house].plot.center)
}

// The nearer a label is to a side of the window, the more it leans away from that side.
fn lean_at(at: Vec2) -> F32 { (at.x / map.viewport.size.x).clamp(0, 1) * -100 }

pub view ErrandLabel() {
  grievance = round.visit else return
  at = window_place_of(grievance.errand.house)

  <div class="errand" style.left="{at.x}px" style.top="{at.y}px">
    <span style.translate="{lean_at(at)}%">{grievance.errand.name}</span>
  </div>
}

// How many pixels the errand's label reaches above its house, in style.css.
const errand_label_height: F32 = 34

// The ring goes round the whole house, and is large enough to find however small that's drawn. Its
// label is on the side away from the errand's.
pub view WorstHit() {
  house = round.worst_hit else return
  at = window_place_of(house)
  radius = max(round.game.town.houses[house].plot.half.length() * map.viewport.scale() + 3, 10)
  is_over_errand = round.visit is some(visit)
    and at.y - radius < window_place_of(visit.errand.house).y - errand_label_height

  <div class="worst-hit" style.left="{at.x}px" style.top="{at.y}px" style.width="{radius * 2}px">
    <span class.above={is_over_errand} style.translate="{lean_at(at)}%">"Loses most"</span>
  </div>
}

pub view Household() {
  var card: HTMLElement? = none

  fn move_card() {
    if round.visit is some(visit) and @card is some(card) and controls.toolbar is some(toolbar) {
      @card_place = place_for(card, toolbar, visit)
    }
  }

  // The card stays still while the map is moved, until the whole town shows again.
  task find_place {
    restart on round.visit, @is_two_way, map.viewport.size, map.viewport.zoom == 1

    await next_draw()
    move_card()
  }

  // It only moves for a newly marked house if it's in the way.
  task make_way {
    restart on round.worst_hit

    await next_draw()
    if @card is some(card) and worst_hit_boxes().any(mark => mark.overlap(box_of(card)) > 0) {
      move_card()
    }
  }

  grievance = round.visit else return
  detour = round.game.council.plan.detours[grievance.house]

  <section
    class="household"
    aria-live="polite"
    style.left="{@card_place.x}px"
    style.top="{@card_place.y}px"
    on.mount={@card = element}
  >
    <h2>{names.address_of(round.game.town, grievance.house)}</h2>
    <button class="ghost icon small" aria-label="Leave this house" on.click={round.call_on(none)}>
      <Icon name={icons.x}/>
    </button>
    <p>"“{unbroken(grievance.complaint())}”"</p>
    <p class="muted">{unbroken("An average errand is {detour.with_commas()} m longer.")}</p>
    <p class="ways">
      <span class="now">"The way now"</span><span class="before">"The old way"</span>
    </p>
    <button
      class="take-side small"
      data-tip="Make the old way there one-way"
      data-tip-keys="W"
      aria-disabled={round.is_stroking}
      on.click={round.take_side()}
    >
      "Take their side"
    </button>
  </section>
}

// The boxes of whichever of these are showing.
fn boxes_of(selectors: [Str]) -> List<Box> {
  selectors.filter_map(selector => page.rect(selector)).map(rect => Box {
    top_left: vec2(F32(rect.x), F32(rect.y)),
    size: vec2(F32(rect.width), F32(rect.height)),
  })
}

// All that the place of a report or a notice depends on. Streets can only be kept clear while the
// whole town shows.
data Layout { size: Vec2, barred: List<List<Box>>, panels: List<Box>, whole_town: Viewport? }

// Besides the buttons, it keeps off these groups of elements, with the most important first.
fn layout_for(size: Vec2, barred: [List<Str>]) -> Layout? {
  Layout {
    size,
    barred: [[buttons_beside(try controls.toolbar)]]
      + barred.map(group => boxes_of(group))
      + [worst_hit_boxes(), boxes_of([".errand span"])],
    panels: boxes_of([".heading", ".figures", ".pen-keys"]),
    whole_town: if map.viewport.zoom == 1 { map.viewport } else { none },
  }
}

fn report_layout() -> Layout? {
  layout_for((try boxes_of([".report"]).first()).size, [[".household"], [".legend"]])
}

// It's `place` for as long as that will do, so that what's there is easy to keep reading.
fn next_place(place: Vec2?, layout: Layout) -> Vec2 {
  shown = map.viewport
  streets = if layout.whole_town is none { [] } else { round.game.town.street_points() }
  sights = Sights {
    barred: layout.barred,
    points: streets.map(at => shown.to_window(at)),
    clearance: (half_width + 2) * shown.scale(),
    panels: layout.panels,
  }

  if place is some(top_left)
      and is_well_placed(Box { top_left, size: layout.size }, shown.size, sights) {
    return top_left
  }

  place_card(layout.size, shown.size, sights)
}

// The status is always there, so that a screen reader hears its first words too.
pub view StrokeReport() {
  // Cards and marks come and go by themselves, so this looks at the page on each frame.
  task find_place {
    run while round.report is not none

    await next_draw()
    var settled: Layout? = none
    loop {
      if report_layout() is some(layout) and layout != settled {
        (@report_place, settled) = (next_place(@report_place, layout), layout)
      }

      _ = await Window.next_frame()
    }
  }

  <div role="status" aria-label="Your stroke">
    if round.report is some(report) {
      corner = @report_place else Vec2.zero()
      <section class="report" style.left="{corner.x}px" style.top="{corner.y}px">
        if report is not :held(_, _) {
          <button
            class="ghost icon small"
            aria-label="Close the report"
            on.click={round.close_report()}
          >
            <Icon name={icons.x}/>
          </button>
        }

        for i, sentence in report.sentences(round.game.town, round.visit?.house) key i {
          <p>{unbroken(sentence)}</p>
        }
      </section>
    }
  </div>
}

fn notice_layout(notice: Box) -> Layout? {
  never_covered: List<Str> = [".household", ".report button", ".confirm-buttons"]
  layout_for(notice.size, [never_covered, ["dialog"], [".report"], [".legend"]])
}

// A notice is shifted from its usual place, in style.css, if it would cover anything there.
pub view Notice() {
  var shift = Vec2.zero()

  // It gets out of a button's way at once, and otherwise looks at the page on each frame.
  task find_place {
    run while notices.show.running
    restart on notices.count,
      round.visit,
      round.report is none,
      controls.leave_town.running,
      @card_place,
      @report_place

    await next_draw()
    var settled: Layout? = none
    loop {
      if boxes_of([".toasts"]) is [box]
          and notice_layout(box) is some(layout)
          and layout != settled {
        usual = box.top_left - @shift
        (@shift, settled) = (next_place(usual, layout) - usual, layout)
      }

      _ = await Window.next_frame()
    }
  }

  <toasts.ToastList style.translate="{@shift.x}px {@shift.y}px"/>
}
