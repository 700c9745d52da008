// Reads a finger's stroke as directions for the streets that it ran along.
import shading { Vec2 }
import ./rules/network { Lane }
import ./town/shapes { Capsule }
import ./town/town { Town }

// How far from a street a stroke may stray, and how finely it's read, in meters.
const reach: F32 = 17
const step_length: F32 = 3

// A stroke that crosses a street at more than about 50 degrees says nothing about it.
const least_alignment: F32 = 0.64

// A flick has to go farther than this, in meters. A stroke that comes back as far has turned back.
const shortest_flick: F32 = 5

// A place that the pointer passed, and the `farthest` that it has been from there since. The stroke
// is read in whole steps, which had got as far as `tip`. `travel` has the meters that the steps
// since the last waypoint took along a street, which are negative if they went backward.
data Waypoint { at: Vec2, tip: Vec2, travel: List<(Size, F32)> = [], farthest: F32 = 0 }

pub type Stroke { waypoints: List<Waypoint>, has_turned_back: Bool = false }

pub fn Stroke.new(at: Vec2) -> Stroke { Stroke { waypoints: [Waypoint { at, tip: at }] } }

pub fn Stroke.points(self) -> List<Vec2> { @waypoints.map(waypoint => waypoint.tip) }

fn Stroke.latest(self) -> Waypoint { @waypoints[@waypoints.size - 1] }

pub fn Stroke.extend(edit self, town: Town, to: Vec2) {
  @watch_for_turning_back(to)
  @rub_out_retraced(to)

  var next = Waypoint { at: to, tip: @latest().tip }
  while (to - next.tip).length() >= step_length {
    heading = (to - next.tip).normalize_or_zero()
    next.tip += heading * step_length
    (street, direction) = town.street_near(next.tip, reach) else continue
    alignment = heading.dot(direction)
    if alignment.abs() > least_alignment { next.travel.push((street, alignment * step_length)) }
  }

  @waypoints.push(next)
}

// A stroke turns back by coming back toward any place that it has passed.
fn Stroke.watch_for_turning_back(edit self, to: Vec2) {
  way = Capsule { from: @latest().at, to, radius: 0 }
  for edit passed in @waypoints {
    if passed.farthest - way.distance_to(passed.at) > shortest_flick { @has_turned_back = true }
    passed.farthest = max(passed.farthest, (to - passed.at).length())
  }
}

// Steps cut corners, so those of the way back wouldn't quite cancel those of the way out. What the
// pointer retraces is forgotten instead, whether it stops short of a waypoint or passes over it.
fn Stroke.rub_out_retraced(edit self, to: Vec2) {
  while @waypoints.size > 1 {
    (earlier, latest) = (@waypoints[@waypoints.size - 2].at, @latest().at)
    if not lies_between(to, earlier, latest) and not lies_between(earlier, latest, to) { return }
    @waypoints.truncate(@waypoints.size - 1)
  }
}

// It allows a centimeter for rounding.
fn lies_between(at: Vec2, from: Vec2, to: Vec2) -> Bool {
  Capsule { from, to, radius: 0.01 }.distance_to(at) < 0
}

// The streets that were stroked for a good part of their length, in order. A short flick counts for
// the one street that it covered most, but a stroke that has turned back is never a flick.
pub fn Stroke.lanes(self, town: Town) -> List<Lane> {
  var travel = Map<Size, F32>()
  for waypoint in @waypoints {
    for (street, meters) in waypoint.travel { travel.get_or_insert(street, 0) += meters }
  }

  touched = travel.map((street, meters) => (street, meters))
  var chosen = touched.filter(
    ((street, meters)) => meters.abs() > min(town.roads[street].path.length() * 0.5, 26)
  )
  if chosen.is_empty()
      and not @has_turned_back
      and touched.max_by(((_, meters)) => meters.abs()) is some(best)
      and best.1.abs() > shortest_flick {
    chosen.push(best)
  }

  chosen.map(((street, meters)) => Lane { street, is_forward: meters > 0 })
}
