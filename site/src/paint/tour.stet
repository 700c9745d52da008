// The marks that show one household's trip, as it is now and as it used to be.
import shading { Vec2, fract, gray, rgb }
import ../game { Game }
import ../plan/grievance { Grievance }
import ../town/shapes { Pose }
import ../town/town { Town }
import ../traffic/routes { Leg }
import ./marks { Arrow, Marks }
import ./roofs { Roof }

const new_way = rgb(2.4, 0.75, 0.08)
const old_way = rgb(0.3, 0.55, 1.1)

// In meters.
pub const reach: F32 = 8

// In centimeters.
const arrow_spacing: F32 = 4500

pub fn add(edit marks: Marks, game: Game, grievance: Grievance) {
  town = game.town
  marks.dimming = max(marks.dimming, 0.68)
  marks.lit.push(Roof { plot: town.houses[grievance.house].plot, tint: gray(2.2) })
  marks.lit.push(Roof { plot: town.houses[grievance.errand.house].plot, tint: new_way })
  marks.add_line(trace(town, grievance.before, 0), 0.8, old_way)
  marks.add_line(trace(town, grievance.now, 2.6), 1, new_way)

  var next = fract(game.time() * 0.8) * arrow_spacing
  for leg in grievance.now {
    while next < F32(leg.to - leg.from) {
      pose = pose_on(town, leg, next)
      marks.arrows.push(Arrow {
        pose: Pose { ..pose, at: pose.beside(2.6) },
        size: 5.5,
        color: new_way,
      })

      next += arrow_spacing
    }

    next -= F32(leg.to - leg.from)
  }
}

// The two houses, and a place every few meters along both ways. The marks stay within `reach` of
// these.
pub fn places(town: Town, grievance: Grievance) -> List<Vec2> {
  var found = [grievance.house, grievance.errand.house].flat_map(
    house => town.houses[house].plot.key_points()
  )
  for leg in grievance.now + grievance.before {
    for along in 0..=leg.to - leg.from by 400 { found.push(pose_on(town, leg, F32(along)).at) }
  }

  found
}

// The line runs `offset` meters to the right, so that the ways there and back don't hide each
// other.
fn trace(town: Town, legs: [Leg], offset: F32) -> List<Vec2> {
  legs.flat_map(leg => List.filled_by(6, i => {
    pose_on(town, leg, F32(leg.to - leg.from) * (F32(i) + 0.5) / 6).beside(offset)
  }))
}

fn pose_on(town: Town, leg: Leg, centimeters: F32) -> Pose {
  town.pose(leg.lane, (F32(leg.from) + centimeters) / F32(town.network.length_of(leg.lane)))
}
