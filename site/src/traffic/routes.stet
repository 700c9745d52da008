// The shortest legal ways around the town under one scheme. Distances are in centimeters.
import graph
import ../rules/network { Address, Lane, Network }
import ../rules/scheme { Scheme }

// `exits` has each junction's open lanes, and `distances` has a row for each junction.
pub type Routes { pub readonly scheme: Scheme, exits: List<List<Lane>>, distances: List<List<Int>> }
  claim every junction, lanes in @exits {
    every lane in lanes { @scheme.is_exit(lane, junction) }
  }
  claim @distances.size == @scheme.network.junction_count
  claim every from, row in @distances { has_no_shortcut(@scheme, from, row) }

// The row starts at this junction, and no open lane gets anywhere sooner than the row says.
spec fn has_no_shortcut(scheme: Scheme, from: Int, row: [Int]) -> Bool {
  network = scheme.network
  row.size == network.junction_count
    and 0 <= from < row.size
    and row[from] == 0
    and every lane: Lane {
      if lane.is_open(scheme.flows) {
        row[network.end_of(lane)] <= row[network.start_of(lane)] + network.length_of(lane)
      }
    }
}

pub fn Routes.new(take scheme: Scheme) -> Routes {
  claim result.scheme == scheme

  network = scheme.network
  lanes = network.lanes().filter(lane => lane.is_open(scheme.flows))
  prove every lane: Lane {
    if lane.is_open(scheme.flows) { lanes.has(lane) }
  } by {
    prove network.lanes()[lane.street * 2 + (if lane.is_forward { 0 } else { 1 })] == lane
  }

  map = graph_of(network, lanes)
  costs = lanes.map(lane => u32(network.length_of(lane)))
  distances = List.filled_by(network.junction_count, from => {
    paths = map.shortest_paths([from], costs)
    row = List.filled_by(
      network.junction_count,
      to => paths.cost(to) else panic("a scheme has no traps"),
    )
    prove every i, lane in lanes {
      row[network.end_of(lane)] <= row[network.start_of(lane)] + network.length_of(lane)
    } by {
      prove map.has_numbered_edge(network.start_of(lane), network.end_of(lane), i)
      prove map.out_edges_are_relaxed(paths, network.start_of(lane), costs)
    }

    row
  })

  var exits = List.filled(network.junction_count, List<Lane>())
  for lane in lanes { exits[network.start_of(lane)].push(lane) }
  Routes { scheme, exits, distances }
}

fn graph_of(network: Network, lanes: [Lane]) -> graph.Network {
  edges = lanes.map(lane => (Int(network.start_of(lane)), Int(network.end_of(lane))))
  graph.Network.from_edges(network.junction_count, edges) else panic("lanes join junctions")
}

// The lane to take at a junction for a door.
pub fn Routes.next_turn(self, junction: Size, door: Address) -> Lane {
  claim @scheme.is_exit(result, junction)

  @exits[junction].min_by(lane => @distance_from(lane, 0, door)) else panic("a scheme has no traps")
}

// The distance to a door for a car that's this far along a lane, which needn't be open.
pub fn Routes.distance_from(self, lane: Lane, along: Int, door: Address) -> Int {
  network = @scheme.network
  if lane.street == door.street and network.along(lane, door) >= along {
    return network.along(lane, door) - along
  }

  row = @distances[network.end_of(lane)]
  (one, other) = @lanes_past(door)
  network.length_of(lane)
    - along
    + min(
      row[network.start_of(one)] + network.along(one, door),
      row[network.start_of(other)] + network.along(other, door),
    )
}

// The open lanes of a door's street. They're the same lane if it's one-way.
fn Routes.lanes_past(self, door: Address) -> (Lane, Lane) {
  flow = @scheme.flows[door.street]
  (
    Lane { street: door.street, is_forward: flow != :backward },
    Lane { street: door.street, is_forward: flow == :forward },
  )
}

// The lane in which to set off from one door for another, and the distance by it.
pub fn Routes.set_off(self, from: Address, to: Address) -> (Lane, Int) {
  (one, other) = @lanes_past(from)
  by_one = @distance_from(one, @scheme.network.along(one, from), to)
  by_other = @distance_from(other, @scheme.network.along(other, from), to)
  if by_one <= by_other { (one, by_one) } else { (other, by_other) }
}

pub fn Routes.round_trip(self, home: Address, errand: Address) -> Int {
  @set_off(home, errand).1 + @set_off(errand, home).1
}

// The part of a lane that a trip drives, in centimeters from the lane's start.
pub data Leg { lane: Lane, from: Int, to: Int }

// The shortest legal trip from one door to another.
pub fn Routes.legs(self, from: Address, to: Address) -> List<Leg> {
  claim if is_on_its_street(@scheme.network, from) and is_on_its_street(@scheme.network, to) {
    leads(@scheme.network, result, from, to)
  }

  network = @scheme.network
  var lane = @set_off(from, to).0, legs = List<Leg>()
  var along = network.along(lane, from)
  while lane.street != to.street or network.along(lane, to) < along {
    legs.push(Leg { lane, from: along, to: network.length_of(lane) })
    (lane, along) = (@next_turn(network.end_of(lane), to), 0)
  }

  legs + [Leg { lane, from: along, to: network.along(lane, to) }]
}

spec fn is_on_its_street(network: Network, door: Address) -> Bool {
  door.street < network.streets.size and door.along <= network.streets[door.street].length
}

// The legs run end to end from one door to the other, whether or not their lanes are open.
pub spec fn leads(network: Network, legs: [Leg], from: Address, to: Address) -> Bool {
  first = legs.first() else return false
  last = legs[legs.size - 1]
  (every leg in legs {
    leg.lane.street < network.streets.size
      and 0 <= leg.from <= leg.to <= network.length_of(leg.lane)
  })
    and first.lane.street == from.street
    and first.from == network.along(first.lane, from)
    and last.lane.street == to.street
    and last.to == network.along(last.lane, to)
    and every i in 1..legs.size {
      legs[i - 1].to == network.length_of(legs[i - 1].lane)
        and network.end_of(legs[i - 1].lane) == network.start_of(legs[i].lane)
        and legs[i].from == 0
    }
}

// A drive is never longer than a way that's open.
pub proof fn no_open_way_is_shorter(routes: Routes, legs: [Leg], from: Address, to: Address) {
  require leads(routes.scheme.network, legs, from, to)
  require every leg in legs { leg.lane.is_open(routes.scheme.flows) }
  claim if routes.set_off(from, to) returns (_, distance) {
    distance <= legs.sum(leg => leg.to - leg.from)
  }

  if legs.size > 1 { gets_as_far(routes, legs, from, to, legs.size - 1) }
}

proof fn gets_as_far(routes: Routes, legs: [Leg], from: Address, to: Address, count: Size) {
  spec network = routes.scheme.network

  require leads(network, legs, from, to) and 1 <= count < legs.size
  require every leg in legs { leg.lane.is_open(routes.scheme.flows) }

  spec driven = legs[..count].sum(leg => leg.to - leg.from) - (legs[0].to - legs[0].from)
  claim 0 <= driven
  claim routes.distances[network.end_of(legs[0].lane)][network.start_of(legs[count].lane)] <= driven

  if count > 1 { gets_as_far(routes, legs, from, to, count - 1) }
}
