// The town's one-way scheme. Other modules can only get one from the functions here, so whatever
// they ask for, no district is ever trapped.
import ./links { is_only_link }
import ./network { Flow, Lane, Network }
import ./traps { find_trap, has_no_trap, is_trap }

pub type Scheme { pub readonly network: Network, pub readonly flows: List<Flow> }
  claim @flows.size == @network.streets.size
  claim has_no_trap(@network, @flows)

// No car could leave this district.
pub data Trapped { district: List<Bool> }

// The scheme that has just these flows.
pub fn Scheme.new(network: Network, flows: [Flow]) -> Scheme {
  require flows.size == network.streets.size
  claim succeeds == has_no_trap(network, flows)
  claim if succeeds { result.network == network and result.flows == flows }
  claim if fails Trapped { district } { is_trap(network, flows, district) }

  if find_trap(network, flows) is some(district) { fail Trapped { district } }
  Scheme { network, flows }
}

// A car at the junction may turn into the lane.
pub spec fn Scheme.is_exit(self, lane: Lane, junction: Int) -> Bool {
  lane.is_open(@flows) and @network.start_of(lane) == junction
}

// A street is two-way only if it's the only link to a district.
pub spec fn Scheme.is_complete(self) -> Bool {
  every i, flow in @flows { flow != :both or is_only_link(@network, i) }
}

// The only link to a district is always two-way, since either direction would trap one side.
pub proof fn only_links_stay_two_way(scheme: Scheme, street: Size) {
  require street < scheme.flows.size and is_only_link(scheme.network, street)
  claim scheme.flows[street] == :both

  prove every district: List<Bool> {
    if links.is_only_link_to(scheme.network, street, district) { scheme.flows[street] == :both }
  } by {
    rest = district.map(is_inside => not is_inside)
    prove not is_trap(scheme.network, scheme.flows, district)
    prove not is_trap(scheme.network, scheme.flows, rest)
  }
}

// Works out `is_only_link` by trying to make the street one-way, in a town that's all one piece.
pub fn is_only_link_by_trial(network: Network, street: Size) -> Bool {
  claim result == is_only_link(network, street)

  var trial = Scheme(network, network.all_two_way()) catch _ { panic("a town is all one piece") }
  trial.orient(Lane { street, is_forward: true })
  proof if is_only_link(network, street) { only_links_stay_two_way(trial, street) }
  trial.flows[street] == :both
}

// Makes every two-way street one-way, unless it's the only link to a district. Streets are taken in
// order of `rank`, and each goes the way that `prefers_forward` asks if that traps nobody.
pub fn Scheme.complete(edit self, rank: [Int], prefers_forward: pure fn([Flow], Size) -> Bool) {
  require rank.size == @flows.size
  claim @network == old @network
  claim every i, flow in old @flows { flow == :both or @flows[i] == flow }
  claim @is_complete()

  order = List.filled_by(@flows.size, street => street).sorted_by(street => rank[street])
  for done, street in order {
    invariant every i in order[..done] { @flows[i] != :both or is_only_link(@network, i) }

    if @flows[street] == :both {
      @orient(Lane { street, is_forward: prefers_forward(@flows, street) })
    }
  }
}

// Does the same for just one street, with this lane as the way that it's asked to go.
pub fn Scheme.prefer(edit self, lane: Lane) {
  if @flows[lane.street] == :both { @orient(lane) }
}

// Tries the preferred direction, and then the other. If both would trap, the street stays two-way.
fn Scheme.orient(edit self, preferred: Lane) {
  spec street = preferred.street
  require preferred.street < @flows.size and @flows[preferred.street] == :both
  claim @network == old @network
  claim every i, flow in old @flows { i == street or @flows[i] == flow }
  claim @flows[street] != :both or is_only_link(@network, street)

  first_trap = @try_one_way(preferred) else return
  second_trap = @try_one_way(preferred.reversed()) else return
  proof if preferred.is_forward {
    links.traps_both_ways(@network, @flows, street, first_trap, second_trap)
  } else {
    links.traps_both_ways(@network, @flows, street, second_trap, first_trap)
  }
}

// Leaves only this lane of its street open, or else returns the district that would be trapped.
fn Scheme.try_one_way(edit self, lane: Lane) -> List<Bool>? {
  require lane.street < @flows.size
  spec wanted = links.with_flow(old @flows, lane.street, lane.flow())
  claim @network == old @network
  claim if result is none { @flows == wanted }
  claim if result is some(district) { @flows == old @flows and is_trap(@network, wanted, district) }

  var flows = @flows
  flows[lane.street] = lane.flow()
  trap = find_trap(@network, flows)
  if trap is none { @flows = flows }
  trap
}
