// Where a card goes, for a household or a stroke. Everything here is in the window's pixels.
import shading { Vec2, vec2 }

// The card keeps this far from the window's edges.
const edge: F32 = 8

// How many steps are tried across the window, and as many down it.
const steps = 80

pub data Box { top_left: Vec2, size: Vec2 }

fn Box.bottom_right(self) -> Vec2 { @top_left + @size }

pub fn Box.corners(self) -> List<Vec2> {
  List.filled_by(4, i => @top_left + @size * vec2(F32(i % 2), F32(i / 2)))
}

pub fn Box.overlap(self, other: Box) -> F32 {
  span =
    (@bottom_right().min(other.bottom_right()) - @top_left.max(other.top_left)).max(Vec2.zero())
  span.x * span.y
}

// What a card shouldn't cover, with the most important first. Each of the map's `points` needs
// `clearance` all round it.
pub data Sights {
  barred: List<Box>,
  points: List<Vec2>,
  clearance: F32,
  marks: List<Box> = [],
  panels: List<Box>,
}

const nothing_covered = (F32(0), 0, F32(0), F32(0))

// How much of each kind of sight a card would cover. `points` has all that it might hide.
fn Sights.covered_by(self, card: Box, points: [Vec2]) -> (F32, Int, F32, F32) {
  (low, high) = (card.top_left - @clearance, card.bottom_right() + @clearance)
  (
    @barred.sum(box => card.overlap(box)),
    points.count(at => low.y < at.y < high.y and low.x < at.x < high.x),
    @marks.sum(mark => card.overlap(mark)),
    @panels.sum(panel => card.overlap(panel)),
  )
}

// The card is inside the window, and covers nothing.
pub fn is_well_placed(card: Box, window: Vec2, sights: Sights) -> Bool {
  room = window - card.bottom_right()
  min(room.x, room.y) >= 0 and sights.covered_by(card, sights.points) == nothing_covered
}

// The top left corner for a card of this size. It keeps off what's barred, then hides as few of the
// points as it can, and then as little of the marks and of the panels. Other things being equal, it
// stays at a side.
pub fn place_card(size: Vec2, window: Vec2, sights: Sights) -> Vec2 {
  room = (window - size - edge * 2).max(Vec2.zero())
  var choices = List<((F32, Int, F32, F32), Vec2)>()
  for turn in 0..=steps {
    column = if turn % 2 == 0 { turn / 2 } else { steps - turn / 2 }
    left = edge + room.x * F32(column) / F32(steps)
    level = sights.points.filter(at => -sights.clearance < at.x - left < size.x + sights.clearance)
    for row in 0..=steps {
      top_left = vec2(left, edge + room.y * F32(row) / F32(steps))
      covered = sights.covered_by(Box { top_left, size }, level)
      if covered == nothing_covered { return top_left }
      choices.push((covered, top_left))
    }
  }

  (choices.min_by(choice => choice.0) else panic("there's always a choice")).1
}
