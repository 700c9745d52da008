import ../rules/scheme { Scheme }

test "a town is all one piece, with loops to make one-way and a few only links" {
  network = Town(each(1..=30)).network
  var scheme = Scheme(network, network.all_two_way())
  scheme.complete(List.filled(network.streets.size, 0), (_, _) => true)
  expect 150 < network.streets.size < 260
  expect 4 <= scheme.flows.count(flow => flow == :both) < 20
}

test "only bridges cross the water" {
  town = Town(each(each(1..=30), 68, 96))
  for road in town.roads {
    is_wet = road.path.points.any(point => town.water.any(reach => reach.distance_to(point) < 0))
    expect is_wet == road.is_bridge
  }
}

test "streets meet only at junctions" {
  town = Town(each(1..=30))
  for i, road in town.roads {
    middle = road.path.pose(0.5).at
    for other in town.roads[..i] {
      expect other.path.pieces(half_width).all(piece => piece.distance_to(middle) > 0)
    }
  }
}

test "each house stands beside its own door, and off the streets and the water" {
  town = Town(each(1..=4))
  strips = town.paving() + town.water
  expect town.houses.size > 800
  for house in town.houses {
    length = town.network.streets[house.door.street].length
    door = town.roads[house.door.street].path.pose(F32(house.door.along) / F32(length)).at
    expect house.door.along < length and house.plot.distance_to(door) < half_width + 2
    expect strips.all(strip => strip.distance_to(house.plot.center) > 3)
  }
}

test "no monument stands over a street, where it would hide the cars" {
  town = Town(each(1..=30))
  built = town.fixtures.filter(fixture => fixture.form != :tree)
  for piece in town.paving() {
    expect built.all(fixture => fixture.plot.distance_to(piece.from) > 1)
  }
}

test "in any town, the middle of every street but a bridge is dry all along" (seed: u16) {
  set_time_limit(120s)
  town = Town(seed)
  for road in town.roads.filter(road => not road.is_bridge) {
    near = town.water.filter(reach => reach.distance_to(road.path.pose(0.5).at) < 150)
    for step in 0..=24 {
      at = road.path.pose(F32(step) / 24).at
      expect near.all(reach => reach.distance_to(at) > 0)
    }
  }
}
