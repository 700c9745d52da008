// Where a card goes, for a household or a stroke. Everything here is in the window's pixels.
import shading { Vec2, vec2 }

// The card keeps this far from the window's edges.
const edge: F32 = 8

// How many steps are tried across the window, and as many down it.
const steps = 80

pub data Box { top_left: Vec2, size: Vec2 }

fn Box.bottom_right(self) -> Vec2 { @top_left + @size }

pub fn Box.corners(self) -> List<Vec2> {
  List.filled_by(4, i => @top_left + @size * vec2(F32(i % 2), F32(i / 2)))
}

pub fn Box.overlap(self, other: Box) -> F32 {
  span =
    (@bottom_right().min(other.bottom_right()) - @top_left.max(other.top_left)).max(Vec2.zero())
  span.x * span.y
}

// What a card shouldn't cover, with the most important first, and `barred` has its groups in that
// order too. Each of the map's `points` needs `clearance` all round it.
pub data Sights {
  barred: List<List<Box>>,
  points: List<Vec2>,
  clearance: F32,
  marks: List<Box> = [],
  panels: List<Box>,
}

// How far down the window each point is that a card might hide, as it's slid up and down.
fn heights_in_column(points: [Vec2], left: F32, width: F32, clearance: F32) -> List<F32> {
  points.filter(at => -clearance < at.x - left < width + clearance).map(at => at.y)
}

// How much of each kind of sight a card would cover, in order. `heights` are those of its column,
// sorted.
fn Sights.covered_by(self, card: Box, heights: [F32]) -> List<F32> {
  (low, high) = (card.top_left.y - @clearance, card.bottom_right().y + @clearance)
  @barred.map(group => group.sum(box => card.overlap(box))) + [
    F32(heights.partition_point(y => y < high) - heights.partition_point(y => y <= low)),
    @marks.sum(mark => card.overlap(mark)),
    @panels.sum(panel => card.overlap(panel)),
  ]
}

fn is_nothing(covered: [F32]) -> Bool { covered.all(amount => amount == 0) }

// The card is inside the window, and covers nothing.
pub fn is_well_placed(card: Box, window: Vec2, sights: Sights) -> Bool {
  room = window - card.bottom_right()
  heights = heights_in_column(sights.points, card.top_left.x, card.size.x, sights.clearance)
  min(room.x, room.y) >= 0 and is_nothing(sights.covered_by(card, heights.sorted()))
}

// The top left corner for a card of this size. It keeps off what's barred, then hides as few of the
// points as it can, and then as little of the marks and of the panels. Other things being equal, it
// stays at a side.
pub fn place_card(size: Vec2, window: Vec2, sights: Sights) -> Vec2 {
  room = (window - size - edge * 2).max(Vec2.zero())
  var lefts = List<F32>(), tops = List<F32>()
  for turn in 0..=steps {
    column = if turn % 2 == 0 { turn / 2 } else { steps - turn / 2 }
    lefts.push(edge + room.x * F32(column) / F32(steps))
    tops.push(edge + room.y * F32(turn) / F32(steps))
  }

  // The steps could miss a gap that only just holds the card, so it's tried beside each box too.
  for box in sights.barred.flat_map(group => copy group) {
    for beside in [box.top_left - size - 1, box.bottom_right() + 1] {
      if 0 <= beside.x - edge <= room.x { lefts.push(beside.x) }
      if 0 <= beside.y - edge <= room.y { tops.push(beside.y) }
    }
  }

  from_top = sights.points.sorted_by(at => at.y)
  var choices = List<(List<F32>, Vec2)>()
  for left in lefts {
    heights = heights_in_column(from_top, left, size.x, sights.clearance)
    for top in tops {
      top_left = vec2(left, top)
      covered = sights.covered_by(Box { top_left, size }, heights)
      if is_nothing(covered) { return top_left }
      choices.push((covered, top_left))
    }
  }

  (choices.min_by(choice => choice.0[..]) else panic("there's always a choice")).1
}
