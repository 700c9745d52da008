// The two labels on the map: the errand's, and the mark on the house that loses most. They don't
// use widgets/floating, since each has to leave the window with its house, and lie under the card.
import shading { Vec2 }
import ../state/map
import ../state/round

fn window_place_of(house: Size) -> Vec2 {
  map.viewport.to_window(round.game.town.houses[house].plot.center)
}

// The nearer a label is to a side of the window, the more it leans away from that side.
fn lean_at(at: Vec2) -> F32 { (at.x / map.viewport.size.x).clamp(0, 1) * -100 }

pub view ErrandLabel() {
  grievance = round.visit else return
  at = window_place_of(grievance.errand.house)

  <div class="errand" style.left="{at.x}px" style.top="{at.y}px">
    <span style.translate="{lean_at(at)}%">{grievance.errand.name}</span>
  </div>
}

// How many pixels the errand's label reaches above its house, in style.css.
const errand_label_height: F32 = 34

// The ring goes round the whole house, and is large enough to find however small that's drawn. Its
// label is on the side away from the errand's.
pub view WorstHit() {
  house = round.worst_hit else return
  at = window_place_of(house)
  radius = max(round.game.town.houses[house].plot.half.length() * map.viewport.scale() + 3, 10)
  is_over_errand = round.visit is some(visit)
    and at.y - radius < window_place_of(visit.errand.house).y - errand_label_height

  <div class="worst-hit" style.left="{at.x}px" style.top="{at.y}px" style.width="{radius * 2}px">
    <span class.above={is_over_errand} style.translate="{lean_at(at)}%">"Loses most"</span>
  </div>
}
