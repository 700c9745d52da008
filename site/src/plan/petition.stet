// A neighbor's own stroke. Somebody with a long detour tries to get their old way back.
import random { Rng }
import ../rules/network { Lane }
import ../town/names
import ../town/town { Town }
import ./council { Council }
import ./grievance { Grievance }

const most_streets = 3

// The angriest of this many households speaks up.
const households_asked = 6

pub data Petition { lanes: List<Lane>, plea: Text }

// Returns none if all that the household would like to turn are streets that you've stroked.
pub fn raise(town: Town, council: Council, edit rng: Rng) -> Petition? {
  var asked = List<Size>()
  for _ in 0..households_asked { asked.push(rng.below(town.houses.size)) }
  house = try asked.max_by(house => council.plan.detours[house])
  grievance = Grievance(town, council, house)
  lanes = wanted_lanes(council, grievance)
  if lanes.is_empty() { return none }

  (who, errand) = (names.address_of(town, house), grievance.errand.name)
  plea = if council.plan.wishes.is_empty() {
    "{who} is tired of creeping to the {errand}."
  } else {
    "{who} wants the old way to the {errand} back."
  }

  Petition { lanes, plea }
}

// The first few streets of the old trip that aren't as the household would like. While the town is
// two-way that's any of them, but one's own street is left out in case it's a blind alley.
fn wanted_lanes(council: Council, grievance: Grievance) -> List<Lane> {
  plan = council.plan
  var lanes = List<Lane>()
  for i, leg in grievance.before {
    street = leg.lane.street
    is_wanted = if plan.wishes.is_empty() {
      i > 0
    } else {
      not leg.lane.is_open(plan.routes.scheme.flows)
    }

    is_yours = plan.wishes.any(wish => wish.author == :you and wish.lane.street == street)
    is_new = lanes.all(lane => lane.street != street)
    if is_wanted and is_new and not is_yours and lanes.size < most_streets { lanes.push(leg.lane) }
  }

  lanes
}
