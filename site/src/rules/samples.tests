// Small towns for the tests of the rules, and a slow, plain way to see where a car can get.
import ./network { Flow, Network, Street }

pub type Junction = Int where 0 <= it < 6

pub fn network_of(junction_count: Size, ends: [(Size, Size)]) -> Network {
  streets = ends.map(((from, to)) => Street { from, to, length: 1000 })
  Network.new(junction_count, streets) else panic("the sample's streets join its junctions")
}

// Two triangles, which street 3 alone joins.
pub fn dumbbell() -> Network {
  network_of(6, [(0, 1), (1, 2), (2, 0), (2, 3), (3, 4), (4, 5), (5, 3)])
}

// Whether each junction can be reached from each other one, by Warshall's method.
pub fn is_connected(network: Network, flows: [Flow]) -> Bool {
  count = network.junction_count
  var reaches = List.filled_by(count, from => List.filled_by(count, to => from == to))
  for i, street in network.streets {
    if flows[i] is :both | :forward { reaches[street.from][street.to] = true }
    if flows[i] is :both | :backward { reaches[street.to][street.from] = true }
  }

  for via in 0..count {
    for from in 0..count {
      for to in 0..count {
        if reaches[from][via] and reaches[via][to] { reaches[from][to] = true }
      }
    }
  }

  reaches.all(row => not row.has(false))
}
