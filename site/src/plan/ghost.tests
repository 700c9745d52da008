import ../stroke { Stroke }
import ./council { Council }

expect lane_in(Town(1)) == Lane { street: 52, is_forward: true }

test "every town has a ghost, and a stroke that follows it makes the town one-way" {
  set_time_limit(240s)
  for seed in 1..=200 {
    town = Town(seed)
    lane = lane_in(town) else panic("town {seed} has no ghost")
    var stroke = Stroke(town.pose(lane, 0).at), council = Council(town)
    for i in 1..=8 { stroke.extend(town, town.pose(lane, F32(i) / 8).at) }
    expect stroke.lanes(town) == [lane]
    expect council.grant(town, [lane], :you) succeeds
    expect council.plan.routes.scheme.flows[lane.street] == lane.flow()
  }
}
