// What a town without traps means for its people: there's a legal drive from any street to any
// other. Nothing here runs. It's all for the prover.
import ./network { Lane }
import ./scheme { Scheme }
import ./traps { is_sealed, is_trap }

spec data Journey { lanes: List<Lane> }

// Each lane is open, and starts where the one before it ends.
spec fn is_legal(scheme: Scheme, lanes: [Lane]) -> Bool {
  (every lane in lanes { lane.is_open(scheme.flows) }) and every i in 1..lanes.size {
    scheme.network.end_of(lanes[i - 1]) == scheme.network.start_of(lanes[i])
  }
}

// The journey drives the whole of `from` and later the whole of `to`, past every door on both.
spec fn joins(scheme: Scheme, journey: Journey, from: Size, to: Size) -> Bool {
  lanes = journey.lanes
  is_legal(scheme, lanes)
    and lanes.size >= 2
    and lanes[0].street == from
    and lanes[lanes.size - 1].street == to
}

pub proof fn every_street_reaches_every_other(scheme: Scheme, from: Size, to: Size) {
  require from < scheme.flows.size and to < scheme.flows.size
  claim any journey: Journey { joins(scheme, journey, from, to) }

  first = Lane { street: from, is_forward: scheme.flows[from] != :backward }
  last = Lane { street: to, is_forward: scheme.flows[to] != :backward }
  entrance = scheme.network.start_of(last)
  gets_everywhere(scheme, first, entrance)
  prove every journey: Journey {
    if gets_to(scheme, journey, first, entrance) {
      any whole: Journey { joins(scheme, whole, from, to) }
    }
  } by {
    prove joins(scheme, Journey { lanes: journey.lanes + [last] }, from, to)
  }
}

spec fn gets_to(scheme: Scheme, journey: Journey, first: Lane, junction: Int) -> Bool {
  lanes = journey.lanes
  is_legal(scheme, lanes)
    and lanes.size > 0
    and lanes[0] == first
    and scheme.network.end_of(lanes[lanes.size - 1]) == junction
}

spec fn can_get_to(scheme: Scheme, first: Lane, junction: Int) -> Bool {
  any journey: Journey { gets_to(scheme, journey, first, junction) }
}

// No street leads out of the junctions that a car can get to. They aren't a trap, so they must be
// the whole town.
proof fn gets_everywhere(scheme: Scheme, first: Lane, junction: Size) {
  require first.is_open(scheme.flows) and junction < scheme.network.junction_count
  claim can_get_to(scheme, first, junction)

  network = scheme.network
  reached = range_list(0, network.junction_count).map(j => can_get_to(scheme, first, j))
  prove gets_to(scheme, Journey { lanes: [first] }, first, network.end_of(first))
  prove reached[network.end_of(first)]
  prove every street in 0..scheme.flows.size {
    carries_on(scheme, first, Lane { street, is_forward: true })
      and carries_on(scheme, first, Lane { street, is_forward: false })
  } by {
    extend(scheme, first, Lane { street, is_forward: true })
    extend(scheme, first, Lane { street, is_forward: false })
  }

  prove is_sealed(network, scheme.flows, reached)
  prove not is_trap(network, scheme.flows, reached)
  prove reached[junction]
}

// A car that can get to the start of an open lane can get to its end.
spec fn carries_on(scheme: Scheme, first: Lane, lane: Lane) -> Bool {
  if lane.is_open(scheme.flows) and can_get_to(scheme, first, scheme.network.start_of(lane)) {
    can_get_to(scheme, first, scheme.network.end_of(lane))
  }
}

proof fn extend(scheme: Scheme, first: Lane, lane: Lane) {
  claim carries_on(scheme, first, lane)

  if lane.is_open(scheme.flows) {
    (start, end) = (scheme.network.start_of(lane), scheme.network.end_of(lane))
    prove every journey: Journey {
      if gets_to(scheme, journey, first, start) { can_get_to(scheme, first, end) }
    } by {
      prove gets_to(scheme, Journey { lanes: journey.lanes + [lane] }, first, end)
    }
  }
}
