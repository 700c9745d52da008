// Everything about a town that never changes. A seed decides it all.
import random
import shading { Vec2 }
import ../rules/network { Address, Lane, Network }
import ./errands { Errand }
import ./houses { House }
import ./land { Land }
import ./layout
import ./scenery { Fixture }
import ./shapes { Capsule, Path, Pose }
import ./site { Site }

// From the middle of a street to its curb, in meters.
pub const half_width: F32 = 4

// The shape of one of the network's streets.
pub data Road { path: Path, is_bridge: Bool }

pub data Town {
  seed: Int,
  network: Network,
  roads: List<Road>,
  water: List<Capsule>,
  houses: List<House>,
  errands: List<Errand>,
  fixtures: List<Fixture>,
}

pub fn Town.new(seed: Int) -> Town {
  var rng = random.new(seed)
  land = Land { seed: seed * 3 }
  sketch = layout.draw_streets(edit rng)
  roads = sketch.lines.map(line => Road {
    path: land.path(6, share => sketch.place_on(line, share)),
    is_bridge: line.is_bridge,
  })

  network = sketch.network(street => (roads[street].path.length() * 100).to_int_clamped())
  water = embank(land.water(), roads)
  var site = Site(paving_of(roads) + water)
  monuments = scenery.monuments(edit site, land)
  homes = houses.build(edit site, edit rng, roads)
  fixtures = scenery.trees(edit site, edit rng, land) + monuments
  shops = errands.choose(edit rng, land, homes)
  Town { seed, network, roads, water, houses: homes, errands: shops, fixtures }
}

// The land bends the river and its quays a little differently, so the river is narrowed wherever it
// would come within two meters of a street's middle.
fn embank(water: [Capsule], roads: [Road]) -> List<Capsule> {
  ashore = roads.filter(road => not road.is_bridge).flat_map(road => copy road.path.points)
  water.map(reach => {
    room = ashore.map(point => reach.distance_to(point)).min() else panic("a town has streets")
    Capsule { ..reach, radius: reach.radius - max(2 - room, 0) }
  })
}

fn paving_of(roads: [Road]) -> List<Capsule> {
  roads.flat_map(road => road.path.pieces(half_width))
}

pub fn Town.paving(self) -> List<Capsule> { paving_of(@roads) }

// A place every four meters or less, along the middle of each street.
pub fn Town.street_points(self) -> List<Vec2> {
  @roads.flat_map(road => {
    count = (road.path.length() / 4).to_int_clamped() + 1
    List.filled_by(count + 1, i => road.path.pose(F32(i) / F32(count)).at)
  })
}

// Each street has a lamp or two, on alternate sides.
pub fn Town.lamps(self) -> List<Vec2> {
  @roads.flat_map(road => {
    count = (road.path.length() / 34).to_int_clamped(1, 9)
    List.filled_by(count, i => {
      side = if i % 2 == 0 { half_width } else { -half_width }
      road.path.pose((F32(i) + 0.5) / F32(count)).beside(side)
    })
  })
}

// `share` is 0 at the lane's start, and 1 at its end.
pub fn Town.pose(self, lane: Lane, share: F32) -> Pose {
  if lane.is_forward { return @roads[lane.street].path.pose(share) }
  pose = @roads[lane.street].path.pose(1 - share)
  Pose { ..pose, heading: pose.heading * -1 }
}

pub fn Town.door_of(self, errand: Errand) -> Address { @houses[errand.house].door }

// The nearest street that's within reach of a place, and the direction in which it runs there.
pub fn Town.street_near(self, at: Vec2, reach: F32) -> (Size, Vec2)? {
  var found: (Size, Vec2)? = none, nearest = reach
  for street, road in @roads {
    for piece in road.path.pieces(0) {
      if piece.distance_to(at) >= nearest { continue }
      nearest = piece.distance_to(at)
      found = (street, (piece.to - piece.from).normalize_or_zero())
    }
  }

  found
}

pub fn Town.house_near(self, at: Vec2, reach: F32) -> Size? {
  distances = @houses.map(house => house.plot.distance_to(at))
  nearest = try distances.min()
  if nearest < reach { distances.find(nearest) } else { none }
}
