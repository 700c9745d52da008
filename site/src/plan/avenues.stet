// An avenue is a run of streets that carry straight on from one another. Drivers lose least when
// each avenue flows one way from end to end, so the planner chooses directions an avenue at a time.
import ../rules/network { Lane }
import ../town/town { Town }

// A bend counts as straight on if the cosine of its angle is over this.
const straightness: F32 = 0.8

// Each street is in just one avenue, and the longest avenues come first.
pub fn find(town: Town) -> List<List<Lane>> {
  var avenues = List<List<Lane>>(), is_taken = List.filled(town.roads.size, false)
  for street in 0..town.roads.size {
    if is_taken[street] { continue }
    is_taken[street] = true
    first = Lane { street, is_forward: true }
    ahead = follow(town, first, edit is_taken)
    behind = follow(town, first.reversed(), edit is_taken)
    avenues.push(behind.reversed().map(lane => lane.reversed()) + [first] + ahead)
  }

  avenues.sorted_by(avenue => -avenue.sum(lane => Int(town.network.length_of(lane))))
}

// Takes the free lanes that carry straight on after this one.
fn follow(town: Town, first: Lane, edit is_taken: [Bool]) -> List<Lane> {
  lanes = town.network.lanes()
  var run = List<Lane>()
  loop {
    last = run.last() else first
    heading = town.pose(last, 1).heading
    next = lanes.first_where(lane => {
      not is_taken[lane.street]
        and town.network.start_of(lane) == town.network.end_of(last)
        and town.pose(lane, 0).heading.dot(heading) > straightness
    }) else return run

    is_taken[next.street] = true
    run.push(next)
  }
}
