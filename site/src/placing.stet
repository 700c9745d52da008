// Where a household's card goes. Everything here is in the window's pixels.
import shading { Vec2, vec2 }

// The card keeps this far from the window's edges.
const edge: F32 = 8

// How many steps are tried across the window, and as many down it.
const steps = 80

pub data Box { top_left: Vec2, size: Vec2 }

fn Box.bottom_right(self) -> Vec2 { @top_left + @size }

fn Box.overlap(self, other: Box) -> F32 {
  span =
    (@bottom_right().min(other.bottom_right()) - @top_left.max(other.top_left)).max(Vec2.zero())
  span.x * span.y
}

// What a card shouldn't cover. Each of the trip's points needs `clearance` all round it.
pub data Sights { buttons: Box, trip: List<Vec2>, clearance: F32, panels: List<Box> }

// The top left corner for a card of this size. It keeps off the buttons, then hides as little of
// the trip as it can, and then as little of the panels. Other things being equal, it stays at a
// side.
pub fn place_card(size: Vec2, window: Vec2, sights: Sights) -> Vec2 {
  room = (window - size - edge * 2).max(Vec2.zero())
  var choices = List<((F32, Int, F32, Int, Int), Vec2)>()
  for row in 0..=steps {
    top = edge + room.y * F32(row) / F32(steps)
    level = sights.trip.filter(at => -sights.clearance < at.y - top < size.y + sights.clearance)
    for column in 0..=steps {
      left = edge + room.x * F32(column) / F32(steps)
      card = Box { top_left: vec2(left, top), size }
      hidden = level.count(at => -sights.clearance < at.x - left < size.x + sights.clearance)
      covered = sights.panels.sum(panel => card.overlap(panel))
      cost = (card.overlap(sights.buttons), hidden, covered, min(column, steps - column), column)
      choices.push((cost, card.top_left))
    }
  }

  (choices.min_by(choice => choice.0) else panic("there's always a choice")).1
}
