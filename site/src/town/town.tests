import ../rules/scheme { Scheme }

test "a town is all one piece, with loops to make one-way and a few sole links" {
  network = Town(each(1..=30)).network
  var scheme = Scheme(network, network.all_two_way())
  scheme.complete(List.filled(network.streets.size, 0), (_, _) => true)
  expect 150 < network.streets.size < 260
  expect 4 <= scheme.flows.count(flow => flow == :both) < 20
}

test "only bridges cross the water" {
  town = Town(each(1..=30))
  for road in town.roads {
    is_wet = road.path.points.any(point => town.water.any(reach => reach.distance_to(point) < 0))
    expect is_wet == road.is_bridge
  }
}

test "streets meet only at junctions" {
  town = Town(each(1..=30))
  for i, road in town.roads {
    middle = road.path.pose(0.5).at
    for other in town.roads[..i] {
      expect other.path.pieces(half_width).all(piece => piece.distance_to(middle) > 0)
    }
  }
}
