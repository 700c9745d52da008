// Chooses the directions that nobody asked for. The scheme keeps its own rules whatever is chosen
// here, so all that this affects is how long the detours are.
import graph
import ../rules/network { Flow, Lane, Network }
import ../rules/scheme { Scheme }
import ../town/town { Town }
import ../traffic/routes
import ./avenues

// What it costs to drive up a closed lane, in centimeters. A proposal may need that, though a
// scheme never does.
const penalty: u32 = 300_000

// A proposal is judged by the trips between every junction and this many of them.
const hub_count = 8

pub type Planner {
  network: Network,
  avenues: List<List<Lane>>,
  outward: graph.Network,
  inward: graph.Network,
}

pub fn Planner.new(town: Town) -> Planner {
  outward = routes.graph_of(town.network, town.network.lanes())
  Planner {
    network: town.network,
    avenues: avenues.find(town),
    outward,
    inward: outward.reversed(),
  }
}

// Starts from the `earlier` flows, so that a stroke only turns the avenues that it's worth turning.
pub fn Planner.complete(self, edit scheme: Scheme, earlier: [Flow]) {
  claim scheme.network == old scheme.network
  claim every i, flow in old scheme.flows { flow == :both or scheme.flows[i] == flow }
  claim scheme.is_complete()

  wishes = copy scheme.flows
  var proposal =
    List.filled_by(wishes.size, i => if wishes[i] == :both { earlier[i] } else { wishes[i] })
  var rank = List.filled(wishes.size, 0)
  for i, avenue in @avenues {
    proposal = @best_with(avenue, wishes, proposal)
    for lane in avenue { rank[lane.street] = i }
  }

  scheme.complete(rank, (_, street) => proposal[street] == :forward)
}

// Tries the avenue each way, and also as it is if that's already one-way.
fn Planner.best_with(self, avenue: [Lane], wishes: [Flow], proposal: List<Flow>) -> List<Flow> {
  var choices = List<List<Flow>>()
  if avenue.all(lane => proposal[lane.street] != :both) { choices.push(copy proposal) }
  for is_reversed in [false, true] {
    var choice = copy proposal
    for lane in avenue {
      way = if is_reversed { lane.reversed() } else { lane }
      if wishes[lane.street] == :both { choice[lane.street] = way.flow() }
    }

    if not choices.has(choice) { choices.push(choice) }
  }

  best = choices.min_by(choice => @cost(choice)) else panic("there's always a choice")
  copy best
}

fn Planner.cost(self, flows: [Flow]) -> Int {
  costs = @network.lanes()
    .map(lane => if lane.is_open(flows) { u32(@network.length_of(lane)) } else { penalty })
  hub_distances(@outward, costs, @network.junction_count)
    + hub_distances(@inward, costs, @network.junction_count)
}

fn hub_distances(map: graph.Network, costs: [u32], junction_count: Size) -> Int {
  var total = 0
  for hub in 0..hub_count {
    paths = map.shortest_paths([hub * junction_count / hub_count], costs)
    for junction in 0..junction_count {
      total += paths.cost(junction) else panic("a town is all one piece")
    }
  }

  total
}
