import ./avenues

test "neighbors turn streets that are against them, and never one of yours" {
  town = Town(1)
  var council = Council(town), rng = random.new(7), granted = 0
  yours = avenues.find(town)[0]
  council.grant(town, yours, :you)
  for _ in 0..15 {
    petition = raise(town, council, edit rng) else continue
    expect 1 <= petition.lanes.size <= 3 and petition.plea.ends_with(" back.")
    expect petition.lanes.all(lane => not lane.is_open(council.plan.routes.scheme.flows))
    council.grant(town, petition.lanes, :neighbor) catch _ { continue }
    granted += 1
    expect yours.all(lane => council.plan.routes.scheme.flows[lane.street] == lane.flow())
  }

  expect granted > 8
}
