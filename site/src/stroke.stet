// Reads a finger's stroke as directions for the streets that it ran along.
import shading { Vec2 }
import ./rules/network { Lane }
import ./town/town { Town }

// How far from a street a stroke may stray, and how finely it's read, in meters.
const reach: F32 = 17
const step_length: F32 = 3

// A stroke that crosses a street at more than about 50 degrees says nothing about it.
const least_alignment: F32 = 0.64

// `travel` has the meters stroked along each street, which are negative if it was backward.
pub type Stroke { pub readonly points: List<Vec2>, travel: Map<Size, F32> = Map() }

pub fn Stroke.new(at: Vec2) -> Stroke { Stroke { points: [at] } }

pub fn Stroke.tip(self) -> Vec2 { @points[@points.size - 1] }

pub fn Stroke.extend(edit self, town: Town, to: Vec2) {
  while (to - @tip()).length() >= step_length {
    heading = (to - @tip()).normalize_or_zero()
    @points.push(@tip() + heading * step_length)
    (street, direction) = town.street_near(@tip(), reach) else continue
    alignment = heading.dot(direction)
    if alignment.abs() > least_alignment {
      @travel.get_or_insert(street, 0) += alignment * step_length
    }
  }
}

// The streets that were stroked for a good part of their length, in order. A short flick counts for
// the one street that it covered most.
pub fn Stroke.lanes(self, town: Town) -> List<Lane> {
  touched = @travel.map((street, meters) => (street, meters))
  var chosen = touched.filter(
    ((street, meters)) => meters.abs() > min(town.roads[street].path.length() * 0.5, 26)
  )
  if chosen.is_empty()
      and touched.max_by(((_, meters)) => meters.abs()) is some(best)
      and best.1.abs() > 5 {
    chosen.push(best)
  }

  chosen.map(((street, meters)) => Lane { street, is_forward: meters > 0 })
}
