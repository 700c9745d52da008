// The stroke that's shown as an example, until somebody has made one.
import ../rules/network { Flow, Lane }
import ../rules/traps { has_no_trap }
import ../town/town { Town }

// It's along the longest street in the middle of the town.
pub fn example_lane(town: Town) -> Lane? {
  // The town can have that street one-way, with nobody trapped.
  claim if result is some(lane) {
    any flows: List<Flow> {
      flows.size == town.network.streets.size
        and flows.get(lane.street) == lane.flow()
        and has_no_trap(town.network, flows)
    }
  }

  inside = town.network.lanes().filter(lane => {
    road = town.roads[lane.street]
    lane.is_forward and not road.is_bridge and road.path.points[0].length() < 300
  })

  inside.max_by(lane => town.roads[lane.street].path.length())
}
