// The ghost is a stroke that's drawn to show how, until somebody has made one.
import ../rules/network { Flow, Lane }
import ../rules/traps { find_trap, has_no_trap }
import ../town/town { Town }

// It's along the longest street in the middle of the town that can be one-way.
pub fn lane_in(town: Town) -> Lane? {
  // The town can have that street one-way, with nobody trapped.
  claim if result is some(lane) {
    any flows: List<Flow> {
      flows.size == town.network.streets.size
        and flows.get(lane.street) == lane.flow()
        and has_no_trap(town.network, flows)
    }
  }

  inside = town.network.lanes().filter(lane => {
    road = town.roads[lane.street]
    lane.is_forward and not road.is_bridge and road.path.points[0].length() < 300
  })

  lengths = town.roads.map(road => road.path.length())
  for lane in inside.sorted_by(lane => -lengths[lane.street]) {
    var flows = town.network.all_two_way()
    flows[lane.street] = lane.flow()
    if find_trap(town.network, flows) is none { return lane }
  }

  none
}
