// What one household has to complain about: the errand that the plan has lengthened most.
import ../rules/links { is_only_link }
import ../rules/network { Address, Lane }
import ../rules/scheme { is_only_link_by_trial }
import ../town/errands { Errand }
import ../town/town { Town }
import ../traffic/routes { Leg, Routes, leads }
import ./council { Council }

// `now` and `before` both go from the house to the errand and back. `way_there` is the first part
// of `before`, as far as the errand.
pub data Grievance {
  house: Size,
  errand: Errand,
  now: List<Leg>,
  before: List<Leg>,
  way_there: List<Leg>,
}

pub fn Grievance.new(town: Town, council: Council, house: Size) -> Grievance {
  (home, now, before) = (town.houses[house].door, council.plan.routes, council.two_way)
  errand = town.errands.max_by(errand => {
    door = town.door_of(errand)
    (now.round_trip(home, door) - before.round_trip(home, door), before.round_trip(home, door))
  }) else panic("a town has errands")

  door = town.door_of(errand)
  Grievance {
    house,
    errand,
    now: there_and_back(now, home, door),
    before: there_and_back(before, home, door),
    way_there: before.legs(home, door),
  }
}

fn there_and_back(routes: Routes, home: Address, door: Address) -> List<Leg> {
  routes.legs(home, door) + routes.legs(door, home)
}

// The old way runs from the house's door to the errand's, and never along a street both ways.
pub spec fn Grievance.has_a_way(self, town: Town) -> Bool {
  @house < town.houses.size
    and @errand.house < town.houses.size
    and leads(town.network, @way_there, town.houses[@house].door, town.door_of(@errand))
    and every one in @way_there {
      every other in @way_there {
        one.lane.street != other.lane.street or one.lane == other.lane
      }
    }
}

// The stroke that would give the household its old way there. The only link to a district can't be
// one-way, and needn't be, since it's always open.
pub fn Grievance.demands(self, town: Town) -> List<Lane> {
  claim every lane: Lane {
    result.has(lane)
      == (@way_there.any(leg => leg.lane == lane) and not is_only_link(town.network, lane.street))
  }

  @way_there
    .map(leg => leg.lane)
    .filter(lane => not is_only_link_by_trial(town.network, lane.street))
}

fn meters(legs: [Leg]) -> Int { legs.sum(leg => leg.to - leg.from) / 100 }

pub fn Grievance.complaint(self) -> Text {
  (now, before) = (meters(@now), meters(@before))
  trip = "To the {@errand.name} and back is {now.with_commas()} m"
  if now == before {
    "{trip}, as it always was."
  } else {
    "{trip}. It used to be {before.with_commas()} m."
  }
}
