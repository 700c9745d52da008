// Small towns for the tests of the rules, and a slow, plain way to see where a car can get.
import ./network { Flow, Lane, Network, Street }

pub type Junction = Int where 0 <= it < 6

pub fn forward(street: Size) -> Lane { Lane { street, is_forward: true } }
pub fn backward(street: Size) -> Lane { Lane { street, is_forward: false } }

pub fn network_of(junction_count: Size, ends: [(Size, Size)]) -> Network {
  streets = ends.map(((from, to)) => Street { from, to, length: 1000 })
  Network.new(junction_count, streets) else panic("the sample's streets join its junctions")
}

// Two triangles, which street 3 alone joins.
pub fn dumbbell() -> Network {
  network_of(6, [(0, 1), (1, 2), (2, 0), (2, 3), (3, 4), (4, 5), (5, 3)])
}

// For each junction, which junctions can be reached from it, by Warshall's method.
pub fn reaches(network: Network, flows: [Flow]) -> List<List<Bool>> {
  count = network.junction_count
  var ways = List.filled_by(count, from => List.filled_by(count, to => from == to))
  for i, street in network.streets {
    if flows[i] is :both | :forward { ways[street.from][street.to] = true }
    if flows[i] is :both | :backward { ways[street.to][street.from] = true }
  }

  for via in 0..count {
    for from in 0..count {
      for to in 0..count {
        if ways[from][via] and ways[via][to] { ways[from][to] = true }
      }
    }
  }

  ways
}

pub fn is_connected(network: Network, flows: [Flow]) -> Bool {
  reaches(network, flows).all(row => not row.has(false))
}
