// Chooses the roofs' tints and the signs over the town, from what you're in the middle of.
import ../game { Game }
import ../plan/grievance { Grievance }
import ../report { Report }
import ../rules/network { Lane }
import ../stroke { Stroke }
import ./marks { Marks }
import ./roofs { Roof }
import ./signs
import ./tints
import ./tour

pub fn roofs_for(game: Game, report: Report?) -> List<Roof> {
  some(:held(_, :granted(effects))) = report else return tints.roofs_of(game)
  tints.forecast_roofs(game.town, effects)
}

// A forecast takes the place of any refusal that's still fading.
pub fn overlay_for(game: Game, visit: Grievance?, report: Report?, held: Stroke?) -> Marks {
  var marks = Marks {}
  match (report, game.refusal) {
    (some(:held(lanes, :granted(effects))), _) => {
      add_backdrop(edit marks, game, visit, lanes + effects.turned)
      signs.add_forecast(edit marks, game, lanes, effects)
    }
    (some(:held(lanes, :refused(refusal))), _) => {
      add_backdrop(edit marks, game, visit, lanes)
      signs.add_refusal(edit marks, game, refusal, 1)
    }
    (_, some(refusal)) => {
      add_backdrop(edit marks, game, visit, refusal.lanes)
      signs.add_refusal(edit marks, game, refusal, game.alarm())
    }
    (_, none) => add_backdrop(edit marks, game, visit, [])
  }

  if held is some(stroke) {
    signs.add_stroke(edit marks, stroke)
  } else if not game.council.has_granted_a_stroke() {
    signs.add_ghost(edit marks, game)
  }

  marks
}

// The scheme and a household's trip lie under a forecast or a refusal, which has the `covered`
// lanes to itself.
fn add_backdrop(edit marks: Marks, game: Game, visit: Grievance?, covered: [Lane]) {
  signs.add_scheme(edit marks, game, covered)
  if visit is some(grievance) { tour.add(edit marks, game, grievance) }
}
