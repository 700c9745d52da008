// Finds the place where a popup covers least. Everything here is in the window's pixels.
import shading { Vec2, vec2 }

// The popup keeps this far from the window's edges.
const edge: F32 = 8

// How many steps are tried across the window, and as many down it.
const steps = 80

pub data Box { top_left: Vec2, size: Vec2 }

fn Box.bottom_right(self) -> Vec2 { @top_left + @size }

pub fn Box.corners(self) -> List<Vec2> {
  List.filled_by(4, i => @top_left + @size * vec2(F32(i % 2), F32(i / 2)))
}

pub fn Box.overlap(self, other: Box) -> F32 {
  span =
    (@bottom_right().min(other.bottom_right()) - @top_left.max(other.top_left)).max(Vec2.zero())
  span.x * span.y
}

// What a popup shouldn't cover, with the most important first. `first` and `last` have their groups
// of boxes in that order too. Each of the map's `points` needs `clearance` all round it.
pub data Obstacles {
  first: List<List<Box>>,
  points: List<Vec2>,
  clearance: F32,
  last: List<List<Box>>,
}

// How far down the window each point is that a popup might hide, as it's slid up and down.
fn heights_in_column(points: [Vec2], left: F32, width: F32, clearance: F32) -> List<F32> {
  points.filter(at => -clearance < at.x - left < width + clearance).map(at => at.y)
}

// How much of each obstacle a popup would cover, in order. `heights` are those of its column,
// sorted.
fn Obstacles.covered_by(self, popup: Box, heights: [F32]) -> List<F32> {
  (low, high) = (popup.top_left.y - @clearance, popup.bottom_right().y + @clearance)
  var covered = @first.map(group => group.sum(box => popup.overlap(box)))
  covered.push(F32(heights.partition_point(y => y < high) - heights.partition_point(y => y <= low)))
  for group in @last { covered.push(group.sum(box => popup.overlap(box))) }
  covered
}

fn is_nothing(covered: [F32]) -> Bool { covered.all(amount => amount == 0) }

// The popup is inside the window, and covers nothing.
pub fn is_well_placed(popup: Box, window: Vec2, obstacles: Obstacles) -> Bool {
  room = window - popup.bottom_right()
  heights = heights_in_column(obstacles.points, popup.top_left.x, popup.size.x, obstacles.clearance)
  min(room.x, room.y) >= 0 and is_nothing(obstacles.covered_by(popup, heights.sorted()))
}

// The top left corner for a popup of this size. It covers as little as it can of each obstacle in
// turn. Other things being equal, it stays at a side.
pub fn best_place(size: Vec2, window: Vec2, obstacles: Obstacles) -> Vec2 {
  room = (window - size - edge * 2).max(Vec2.zero())
  var lefts = List<F32>(), tops = List<F32>()
  for turn in 0..=steps {
    column = if turn % 2 == 0 { turn / 2 } else { steps - turn / 2 }
    lefts.push(edge + room.x * F32(column) / F32(steps))
    tops.push(edge + room.y * F32(turn) / F32(steps))
  }

  // The steps could miss a gap that only just holds the popup, so it's tried beside each of the
  // first boxes too.
  for box in obstacles.first.flat_map(group => copy group) {
    for beside in [box.top_left - size - 1, box.bottom_right() + 1] {
      if 0 <= beside.x - edge <= room.x { lefts.push(beside.x) }
      if 0 <= beside.y - edge <= room.y { tops.push(beside.y) }
    }
  }

  from_top = obstacles.points.sorted_by(at => at.y)
  var choices = List<(List<F32>, Vec2)>()
  for left in lefts {
    heights = heights_in_column(from_top, left, size.x, obstacles.clearance)
    for top in tops {
      top_left = vec2(left, top)
      covered = obstacles.covered_by(Box { top_left, size }, heights)
      if is_nothing(covered) { return top_left }
      choices.push((covered, top_left))
    }
  }

  (choices.min_by(choice => choice.0[..]) else panic("there's always a choice")).1
}
