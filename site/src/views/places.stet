// Where the three popups go: a household's card, the report of a stroke, and a notice. They don't
// use widgets/floating, which keeps a box beside an anchor, since they have to keep away from a
// whole trip or the whole town.
import page
import shading { Vec2, vec2 }
import ../paint/tour
import ../state/map
import ../state/notices
import ../state/round
import ../town/town { half_width }
import ../viewport { Viewport }
import ./controls
import ./placing { Box, Obstacles, best_place, is_well_placed }

table Popup | part: Part {
  card      | :card
  report    | :report
  notice    | :notice
}

// What each popup keeps off, with the most important first. Parts in one list count alike.
fn Popup.keeps_off(self) -> Priorities {
  match self {
    :card => Priorities {
      first: [[:buttons]],
      then: :trip,
      last: [[:worst_hit], [:heading, :figures, :legend]],
    }
    :report => Priorities {
      first: [[:buttons], [:card], [:legend], [:worst_hit], [:errand_label]],
      then: :streets,
      last: [[:heading, :figures, :pen_keys]],
    }
    :notice => Priorities {
      first: [
        [:buttons],
        [:card, :report_button, :question_buttons],
        [:question],
        [:report],
        [:legend],
        [:worst_hit],
        [:errand_label],
      ],
      then: :streets,
      last: [[:heading, :figures, :pen_keys]],
    }
  }
}

data Priorities { first: List<List<Part>>, then: OnMap, last: List<List<Part>> }

// The trip is the card's two ways, with their houses and the errand's label. The streets can only
// be kept clear while the whole town shows.
type OnMap = trip | streets

// `worst_hit` is the mark on the house that loses most, and `question` is New town's.
table Part         | selectors: [Str] {
  buttons          | [".toolbar"]
  card             | [".household"]
  report           | [".report"]
  report_button    | [".report button"]
  notice           | [".toasts"]
  question         | ["dialog"]
  question_buttons | [".confirm-buttons"]
  worst_hit        | [".worst-hit", ".worst-hit span"]
  errand_label     | [".errand span"]
  heading          | [".heading"]
  figures          | [".figures"]
  legend           | [".legend"]
  pen_keys         | [".pen-keys"]
}

// There are none if the part isn't showing.
fn Part.boxes(self) -> List<Box> {
  @selectors.filter_map(selector => page.rect(selector)).map(rect => {
    (top_left, size) = (vec2(F32(rect.x), F32(rect.y)), vec2(F32(rect.width), F32(rect.height)))

    // The zoom buttons are between the toolbar and the window's corner.
    Box { top_left, size: if self == :buttons { map.viewport.size - top_left } else { size } }
  })
}

// What a popup's place depends on, in a form that's quick to compare on each frame. `whole_town` is
// the view of the map while all of that shows, and stands for the streets.
data Layout {
  size: Vec2,
  first: List<List<Box>>,
  then: OnMap,
  last: List<List<Box>>,
  whole_town: Viewport?,
}

fn Popup.layout(self) -> Layout? {
  priorities = @keeps_off()
  Layout {
    size: (try @part.boxes().first()).size,
    first: priorities.first.map(parts => parts.flat_map(part => part.boxes())),
    then: priorities.then,
    last: priorities.last.map(parts => parts.flat_map(part => part.boxes())),
    whole_town: if map.viewport.zoom == 1 { map.viewport } else { none },
  }
}

fn in_window(places: [Vec2]) -> List<Vec2> {
  shown = map.viewport
  places.map(at => shown.to_window(at))
}

fn trip_points() -> List<Vec2> {
  grievance = round.visit else return []
  in_window(tour.places(round.game.town, grievance))
    + Part.errand_label.boxes().flat_map(label => label.corners())
}

fn street_points() -> List<Vec2> {
  if map.viewport.zoom == 1 { in_window(round.game.town.street_points()) } else { [] }
}

fn Layout.obstacles(self) -> Obstacles {
  (points, meters) = match @then {
    :trip => (trip_points(), tour.reach)
    :streets => (street_points(), half_width + 2)
  }

  Obstacles { first: @first, points, clearance: meters * map.viewport.scale(), last: @last }
}

// It's the `preferred` place for as long as that covers nothing.
fn Layout.place(self, preferred: Vec2? = none) -> Vec2 {
  (window, obstacles) = (map.viewport.size, @obstacles())
  if preferred is some(top_left)
      and is_well_placed(Box { top_left, size: @size }, window, obstacles) {
    return top_left
  }

  best_place(@size, window, obstacles)
}

pub var card_place = Vec2.zero()
pub var report_place: Vec2? = none

// How far a notice is from its usual place, in style.css.
pub var notice_shift = Vec2.zero()

// The card always takes the best place. The report stays where it is if it can, so that it's easy
// to keep reading, and a notice goes back to its usual place.
fn move_to_fit(popup: Popup, layout: Layout) {
  match popup {
    :card => @card_place = layout.place()
    :report => @report_place = layout.place(preferred: @report_place)
    :notice => {
      usual = Part.notice.boxes()[0].top_left - @notice_shift
      @notice_shift = layout.place(preferred: usual) - usual
    }
  }
}

// What a popup keeps off can come and go by itself, so this looks at the page on each frame.
fn keep_placing(popup: Popup) {
  await next_draw()
  var settled: Layout? = none
  loop {
    if popup.layout() is some(layout) and layout != settled {
      move_to_fit(popup, layout)
      settled = layout
    }

    _ = await Window.next_frame()
  }
}

task place_report {
  run while round.report is not none

  await keep_placing(:report)
}

// The card stays still while the map is moved, until the whole town shows again.
task place_card {
  run while round.visit is not none
  restart on round.visit, round.is_two_way, map.viewport.size, map.viewport.zoom == 1

  await next_draw()
  if Popup.card.layout() is some(layout) { move_to_fit(:card, layout) }
}

// The card only moves for a newly marked house if it's in the way.
task make_way_for_worst_hit {
  restart on round.worst_hit

  await next_draw()
  if round.visit is not none
      and Part.card.boxes() is [card]
      and Part.worst_hit.boxes().any(mark => mark.overlap(card) > 0)
      and Popup.card.layout() is some(layout) {
    move_to_fit(:card, layout)
  }
}

// A notice doesn't wait for the next frame to get out of a button's way.
task place_notice {
  run while notices.show.running
  restart on notices.count,
    round.visit,
    round.report is none,
    controls.leave_town.running,
    @card_place,
    @report_place

  await keep_placing(:notice)
}
