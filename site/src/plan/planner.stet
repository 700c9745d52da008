// Chooses the directions that nobody asked for. The scheme keeps its own rules whatever is chosen
// here, so all that this affects is how long the detours are.
import ../rules/network { Flow, Lane }
import ../rules/scheme { Scheme }
import ../town/town { Town }
import ./avenues
import ./mileage { Mileage }

// `ways` has each avenue in both directions, and `avenue_of` has the number of each street's
// avenue, from the longest on. `opening` is how the planner would have the town if nobody else had
// a say.
pub type Planner {
  ways: List<List<Lane>>,
  pub readonly avenue_of: List<Int>,
  mileage: Mileage,
  opening: List<Flow>,
}

pub fn Planner.new(town: Town) -> Planner {
  two_way = town.network.all_two_way()
  found = avenues.find(town)
  var avenue_of = List.filled(town.roads.size, 0)
  for i, avenue in found {
    for lane in avenue { avenue_of[lane.street] = i }
  }

  // What any complete scheme leaves two-way is an only link, which no proposal may close.
  var sample = Scheme(town.network, two_way) catch _ { panic("a town is all one piece") }
  sample.complete(avenue_of, (_, _) => true)
  choices = found.map(avenue => {
    way = avenue.filter(lane => sample.flows[lane.street] != :both)
    [copy way, way.map(lane => lane.reversed())]
  })

  // The longest avenues choose first, while the rest of the town is still two-way.
  mileage = Mileage(town)
  var draft = copy two_way
  for ways in choices {
    lawful =
      ways.filter_map(way => mileage.under(along(way, draft)).map(total => (total, copy way)))
    if lawful.min_by(choice => choice.0) is some((_, way)) { draft = along(way, draft) }
  }

  var planner = Planner {
    ways: choices.flat_map(ways => copy ways),
    avenue_of,
    mileage,
    opening: draft,
  }

  var scheme = Scheme(town.network, two_way) catch _ { panic("a town is all one piece") }
  planner.complete(edit scheme, two_way)
  planner.opening = copy scheme.flows
  planner
}

// Chooses for the streets that are still two-way. It starts from the `earlier` flows, so that a
// stroke only turns the avenues that it's worth turning.
pub fn Planner.complete(self, edit scheme: Scheme, earlier: [Flow]) {
  claim scheme.network == old scheme.network
  claim every i, flow in old scheme.flows { flow == :both or scheme.flows[i] == flow }
  claim scheme.is_complete()

  wishes = copy scheme.flows
  var draft = copy scheme
  if earlier.all(flow => flow == :both) {
    @settle(edit draft, @opening_for(wishes))
  } else {
    @settle(edit draft, earlier)
  }

  @settle(edit scheme, @improved(draft.flows, wishes))
}

// Reversing every street leaves each round trip as long, so the wishes decide which way it all
// goes.
fn Planner.opening_for(self, wishes: [Flow]) -> List<Flow> {
  mirrored = @opening.map(flow => match flow {
    :both => Flow.both
    :forward => Flow.backward
    :backward => Flow.forward
  })

  if agreement(mirrored, wishes) > agreement(@opening, wishes) { mirrored } else { copy @opening }
}

fn agreement(one: [Flow], other: [Flow]) -> Int {
  List.filled_by(one.size, i => one[i] == other[i]).count(it => it)
}

// Gives the scheme's two-way streets the proposal's directions, as far as that traps nobody.
fn Planner.settle(self, edit scheme: Scheme, proposal: [Flow]) {
  claim scheme.network == old scheme.network
  claim every i, flow in old scheme.flows { flow == :both or scheme.flows[i] == flow }
  claim scheme.is_complete()

  // Taking it whole saves a search for each street.
  whole = List.filled_by(scheme.flows.size, i => if scheme.flows[i] == :both {
    proposal[i]
  } else {
    scheme.flows[i]
  })

  scheme = Scheme(scheme.network, whole) catch _ { copy scheme }
  scheme.complete(@avenue_of, (_, street) => proposal[street] == :forward)
}

// Turns one avenue after another, until a whole round finds none that's worth turning. A wish only
// rules ways out, so wishing for what's already there never leaves anything new to find.
fn Planner.improved(self, draft: [Flow], wishes: [Flow]) -> List<Flow> {
  ways = @ways.filter(way => way.all(lane => lane.is_open(wishes)))
  var flows: List<Flow> = copy draft
  var least = @mileage.under(flows) else panic("a scheme has no traps")
  var tries = 0, last_gain = 0
  while tries < last_gain + ways.size {
    way = ways[tries % ways.size]
    tries += 1
    if way.all(lane => lane.is_open(flows)) { continue }
    total = @mileage.under(along(way, flows)) else continue
    if total < least {
      (flows, least, last_gain) = (along(way, flows), total, tries)
    }
  }

  flows
}

// Whether the avenue could go some other way that the wishes allow, and shorten the trips.
pub fn Planner.is_worth_turning(self, avenue: Int, flows: [Flow], wishes: [Flow]) -> Bool {
  kept = @mileage.under(flows) else panic("a scheme has no traps")
  @ways.any(way => {
    way.all(lane => @avenue_of[lane.street] == avenue and lane.is_open(wishes))
      and @mileage.under(along(way, flows)) is some(turned)
      and turned < kept
  })
}

// The flows, with each of the way's streets going along it.
fn along(way: [Lane], flows: [Flow]) -> List<Flow> {
  var turned: List<Flow> = copy flows
  for lane in way { turned[lane.street] = lane.flow() }
  turned
}
