// Chooses the directions that nobody asked for. The scheme keeps its own rules whatever is chosen
// here, so all that this affects is how long the detours are.
import ../rules/network { Flow, Lane }
import ../rules/scheme { Scheme }
import ../town/town { Town }
import ./avenues
import ./mileage { Mileage }

// `ways` has each avenue in both directions, and `rank` has the number of each street's avenue.
// `opening` is how the planner would have the town if nobody else had a say.
pub type Planner { ways: List<List<Lane>>, rank: List<Int>, mileage: Mileage, opening: List<Flow> }

// The plan that's being replaced. `wishes` is two-way for each street that nobody had asked for.
pub data Earlier { flows: List<Flow>, wishes: List<Flow> }

fn Earlier.is_two_way(self) -> Bool { @flows.all(flow => flow == :both) }

pub fn Planner.new(town: Town) -> Planner {
  two_way = town.network.all_two_way()
  found = avenues.find(town)
  var rank = List.filled(town.roads.size, 0)
  for i, avenue in found {
    for lane in avenue { rank[lane.street] = i }
  }

  // What any complete scheme leaves two-way is a sole link, which no proposal may close.
  var sample = Scheme(town.network, two_way) catch _ { panic("a town is all one piece") }
  sample.complete(rank, (_, _) => true)
  choices = found.map(avenue => {
    way = avenue.filter(lane => sample.flows[lane.street] != :both)
    [copy way, way.map(lane => lane.reversed())]
  })

  // The longest avenues choose first, while the rest of the town is still two-way.
  mileage = Mileage(town)
  var draft = copy two_way
  for ways in choices {
    lawful =
      ways.filter_map(way => mileage.under(along(way, draft)).map(total => (total, copy way)))
    if lawful.min_by(choice => choice.0) is some((_, way)) { draft = along(way, draft) }
  }

  var planner = Planner { ways: choices.flat_map(ways => copy ways), rank, mileage, opening: draft }
  var scheme = Scheme(town.network, two_way) catch _ { panic("a town is all one piece") }
  planner.complete(edit scheme, Earlier { flows: two_way, wishes: two_way })
  planner.opening = copy scheme.flows
  planner
}

// Starts from the `earlier` flows, so that a stroke only turns the avenues that it's worth turning.
pub fn Planner.complete(self, edit scheme: Scheme, earlier: Earlier) {
  claim scheme.network == old scheme.network
  claim every i, flow in old scheme.flows { flow == :both or scheme.flows[i] == flow }
  claim scheme.is_complete()

  wishes = copy scheme.flows
  var draft = copy scheme
  if earlier.is_two_way() {
    @settle(edit draft, @opening_for(wishes))
  } else {
    @settle(edit draft, earlier.flows)
  }

  @settle(edit scheme, @improved(draft.flows, wishes, earlier))
}

// Reversing every street leaves each round trip as long, so the wishes decide which way it all
// goes.
fn Planner.opening_for(self, wishes: [Flow]) -> List<Flow> {
  mirrored = @opening.map(flow => match flow {
    :both => Flow.both
    :forward => Flow.backward
    :backward => Flow.forward
  })

  if agreement(mirrored, wishes) > agreement(@opening, wishes) { mirrored } else { copy @opening }
}

fn agreement(one: [Flow], other: [Flow]) -> Int {
  List.filled_by(one.size, i => one[i] == other[i]).count(it => it)
}

// Gives the scheme's two-way streets the proposal's directions, as far as that traps nobody.
fn Planner.settle(self, edit scheme: Scheme, proposal: [Flow]) {
  claim scheme.network == old scheme.network
  claim every i, flow in old scheme.flows { flow == :both or scheme.flows[i] == flow }
  claim scheme.is_complete()

  // Taking it whole saves a search for each street.
  whole = List.filled_by(scheme.flows.size, i => if scheme.flows[i] == :both {
    proposal[i]
  } else {
    scheme.flows[i]
  })

  scheme = Scheme(scheme.network, whole) catch _ { copy scheme }
  scheme.complete(@rank, (_, street) => proposal[street] == :forward)
}

// Turns one avenue after another, until a whole round finds none that's worth turning. A wish only
// rules ways out, so wishing for what's already there never leaves anything new to find.
fn Planner.improved(self, draft: [Flow], wishes: [Flow], earlier: Earlier) -> List<Flow> {
  ways = @ways.filter(way => way.all(lane => lane.is_open(wishes)))
  var flows: List<Flow> = copy draft
  var least = @mileage.under(flows) else panic("a scheme has no traps")
  var tries = 0, last_gain = 0
  while tries < last_gain + ways.size {
    way = ways[tries % ways.size]
    tries += 1
    if way.all(lane => lane.is_open(flows)) { continue }
    total = @mileage.under(along(way, flows)) else continue
    if total < least and not @is_second_thought(way, wishes, earlier) {
      (flows, least, last_gain) = (along(way, flows), total, tries)
    }
  }

  flows
}

// A stroke that follows the arrows ends a neighbor's without turning anything, which can leave an
// avenue worth turning back. That's no doing of a later stroke, unless it's on that very avenue.
fn Planner.is_second_thought(self, way: [Lane], wishes: [Flow], earlier: Earlier) -> Bool {
  not earlier.is_two_way()
    and way.all(lane => wishes[lane.street] == earlier.wishes[lane.street])
    and @mileage.under(along(way, earlier.flows)) is some(turned)
    and @mileage.under(earlier.flows) is some(kept)
    and turned < kept
}

// The flows, with each of the way's streets going along it.
fn along(way: [Lane], flows: [Flow]) -> List<Flow> {
  var turned: List<Flow> = copy flows
  for lane in way { turned[lane.street] = lane.flow() }
  turned
}
