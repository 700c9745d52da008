// Finding a district that cars couldn't leave. A district is any set of junctions, and is written
// as a Bool for each junction in the town.
import ./network { Flow, Network, Street }

// A car that starts along this street from inside the district is still inside at the other end.
spec fn keeps_in(street: Street, flow: Flow, district: [Bool]) -> Bool {
  match flow {
    :both => district[street.from] == district[street.to]
    :forward => if district[street.from] { district[street.to] }
    :backward => if district[street.to] { district[street.from] }
  }
}

// No street leads out of the district.
pub spec fn is_sealed(network: Network, flows: [Flow], district: [Bool]) -> Bool {
  flows.size == network.streets.size
    and district.size == network.junction_count
    and every i in 0..flows.size { keeps_in(network.streets[i], flows[i], district) }
}

// A trap is a sealed district that's neither empty nor the whole town. The rest of the town then
// has no way in, so this covers doors that can't be reached as well as doors that can't be left.
pub spec fn is_trap(network: Network, flows: [Flow], district: [Bool]) -> Bool {
  is_sealed(network, flows, district) and district.has(true) and district.has(false)
}

pub spec fn has_no_trap(network: Network, flows: [Flow]) -> Bool {
  every district: List<Bool> { not is_trap(network, flows, district) }
}

// Returns a trap if there's one.
pub fn find_trap(network: Network, flows: [Flow]) -> List<Bool>? {
  require flows.size == network.streets.size
  claim if result is some(district) { is_trap(network, flows, district) }
  claim if result is none { has_no_trap(network, flows) }

  reached_from_first = reached_from(network, flows, 0)
  if reached_from_first.has(false) { return reached_from_first }

  cut_off_from_first = cut_off_from(network, flows, 0)
  if cut_off_from_first.has(true) { return cut_off_from_first }

  none
}

// The junctions that a car could get to from this one.
pub fn reached_from(network: Network, flows: [Flow], junction: Size) -> List<Bool> {
  seal(network, flows, junction, is_inside: true)
}

// The junctions from which no car could get to this one.
pub fn cut_off_from(network: Network, flows: [Flow], junction: Size) -> List<Bool> {
  seal(network, flows, junction, is_inside: false)
}

// Puts the `first` junction alone on one side of a border, inside or outside, and moves others over
// to its side until no street leads out. It only moves those that it has to.
fn seal(network: Network, flows: [Flow], first: Size, is_inside: Bool = true) -> List<Bool> {
  require flows.size == network.streets.size and first < network.junction_count
  claim is_sealed(network, flows, result) and result[first] == is_inside
  claim moved_only_if_forced(network, flows, result, first, is_inside)

  var district = List.filled(network.junction_count, not is_inside)
  district[first] = is_inside
  loop {
    var has_moved = false
    for i, street in network.streets {
      // A whole pass that moves nothing has seen that no street leads out.
      invariant has_moved or every k in 0..i { keeps_in(network.streets[k], flows[k], district) }

      if leads_out(street, flows[i], district) {
        district[street.from] = is_inside
        district[street.to] = is_inside
        has_moved = true
      }
    }

    if not has_moved { return district }
  }
}

fn leads_out(street: Street, flow: Flow, district: [Bool]) -> Bool {
  (flow != :backward and district[street.from] and not district[street.to])
    or (flow != :forward and district[street.to] and not district[street.from])
}

// Whatever is on the `first` junction's side here is on its side in any sealed district.
spec fn moved_only_if_forced(
  network: Network,
  flows: [Flow],
  district: [Bool],
  first: Size,
  side: Bool,
) -> Bool {
  every other: List<Bool> {
    if is_sealed(network, flows, other) and other[first] == side {
      every j in 0..district.size { district[j] != side or other[j] == side }
    }
  }
}
