// Why a street that can't be made one-way must be the only link to a district. This is the theorem
// of Robbins, as Boesch and Tindell extended it to towns that already have some one-way streets.
import ./network { Flow, Network, Street }
import ./traps { has_no_trap, is_sealed, is_trap }

spec fn crosses_border(street: Street, district: [Bool]) -> Bool {
  district[street.from] != district[street.to]
}

// The street crosses the district's border, and no other street does.
pub spec fn is_only_link_to(network: Network, street: Size, district: [Bool]) -> Bool {
  district.size == network.junction_count and every i in 0..network.streets.size {
    crosses_border(network.streets[i], district) == (i == street)
  }
}

pub spec fn is_only_link(network: Network, street: Size) -> Bool {
  any district: List<Bool> { is_only_link_to(network, street, district) }
}

// The street traps `ahead` if it flows forward, and `behind` if it flows backward. Their overlap
// and their union are both sealed as the town is now, so one is empty and the other is everything.
// The two districts therefore split the town, and no other street can run between them.
pub proof fn traps_both_ways(
  network: Network,
  flows: [Flow],
  street: Size,
  ahead: [Bool],
  behind: [Bool],
) {
  require flows.size == network.streets.size and street < flows.size
  require has_no_trap(network, flows)
  require is_trap(network, with_flow(flows, street, :forward), ahead)
  require is_trap(network, with_flow(flows, street, :backward), behind)
  require flows[street] == :both
  claim is_only_link(network, street)

  link = network.streets[street]
  prove not is_trap(network, flows, ahead) and not is_trap(network, flows, behind)

  // Neither was a trap while the street was two-way, so it's the way out of each.
  prove ahead[link.to] and not ahead[link.from] and behind[link.from] and not behind[link.to]

  overlap = range_list(0, ahead.size).map(j => ahead[j] and behind[j])
  union = range_list(0, ahead.size).map(j => ahead[j] or behind[j])
  prove is_sealed(network, flows, overlap) and not is_trap(network, flows, overlap)
  prove is_sealed(network, flows, union) and not is_trap(network, flows, union)

  // So each junction is in just one of the two districts.
  prove every j in 0..ahead.size { ahead[j] != behind[j] }
  prove is_only_link_to(network, street, ahead)
}

pub spec fn with_flow(flows: [Flow], street: Size, flow: Flow) -> [Flow] {
  range_list(0, flows.size).map(i => if i == street { flow } else { flows[i] })
}
