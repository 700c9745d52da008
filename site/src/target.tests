import shading { vec2 }
import ./town/town { half_width }

// From one edge of a roof or a street to the other.
type Percent = Int where -99 <= it <= 99

fn share(percent: Percent) -> F32 { F32(percent) / 100 }

fn every_street_stroked(town: Town) -> List<Wish> {
  town.network.lanes().filter(lane => lane.is_forward).map(lane => Wish { lane, author: :you })
}

test "a tap anywhere on a roof is for the house that's there" (across: Percent, back: Percent) {
  town = Town(1)
  wishes = every_street_stroked(town)
  for row in town.houses.chunks(25) {
    at = row[0].plot.to_world(row[0].plot.half * vec2(share(across), share(back)))

    // Roofs lean on one another, so it may be a neighbor's.
    expect find(town, wishes, at) is :house(found) and town.houses[found].plot.distance_to(at) < 0
  }
}

test "a tap between a street's curbs is for its stroke, if it has one" (across: Percent) {
  town = Town(1)
  wishes = every_street_stroked(town)
  for street, road in town.roads {
    at = road.path.pose(0.5).beside(half_width * share(across))
    expect find(town, wishes, at) == :stroked_street(street)
    expect find(town, [], at) is not :stroked_street(_)
  }
}

expect find(Town(1), [], vec2(300, 380)) == :nothing
