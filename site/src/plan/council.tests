import ../rules/samples { forward, is_connected }
import ../tests/helpers/first_town { against_arrow, isle_bridge, onto_isle, west_lane }

fn flows_of(council: Council) -> List<Flow> { council.plan.routes.scheme.flows }

test "one stroke makes the town one-way, apart from its only links, and undoing it goes back" {
  town = Town(1)
  var council = Council(town)
  expect council.plan.average_detour() == 0 and not council.can_undo()

  council.grant(town, [forward(3).reversed()], :you)
  expect flows_of(council)[3] == :backward and flows_of(council)[isle_bridge] == :both
  expect flows_of(council).count(flow => flow == :both) < 20
  expect council.plan.detours.all(detour => detour >= 0)
    and 200 < council.plan.average_detour() < 900

  council.undo()
  expect flows_of(council) == town.network.all_two_way() and council.plan.wishes.is_empty()
}

test "a stroke over the isle's bridge is refused whole" {
  town = Town(1)
  var council = Council(town)
  expect council.grant(town, [forward(3), onto_isle], :you) fails Trapped { .. }
  expect council.plan.wishes.is_empty() and not council.can_undo()
}

test "your wishes last until you change them, and a neighbor's only until the next stroke" {
  town = Town(1)
  var council = Council(town)
  council.grant(town, [forward(3), forward(40)], :you)
  council.grant(town, [forward(90)], :neighbor)
  council.grant(town, [forward(3).reversed()], :you)
  expect council.plan.wishes.map(wish => wish.lane) == [forward(40), forward(3).reversed()]

  council.let_go(town, 40)
  expect council.plan.wishes.map(wish => wish.lane) == [forward(3).reversed()]
  council.let_go(town, 3)
  expect flows_of(council) == town.network.all_two_way()
}

test "through a long run of strokes, each wish is kept and everywhere can be reached" {
  town = Town(2)
  var council = Council(town), refusals = 0
  for turn in 0..24 {
    lane = Lane { street: turn * 7 % town.roads.size, is_forward: turn % 3 == 0 }
    council.grant(town, [lane, forward((lane.street + 1) % town.roads.size)], :you) catch _ {
      refusals += 1
    }

    expect council.plan.wishes.all(wish => flows_of(council)[wish.lane.street] == wish.lane.flow())
    expect is_connected(town.network, flows_of(council))
  }

  expect 0 < refusals < 20
}

test "a detour is the extra length of an average errand, in meters" {
  town = Town(1)
  var council = Council(town)
  council.grant(town, [forward(3)], :you)
  home = town.houses[500].door
  doors = town.errands.map(errand => town.houses[errand.house].door)
  now = doors.sum(door => council.plan.routes.round_trip(home, door))
  before = doors.sum(door => council.two_way.round_trip(home, door))
  expect doors.size == 16 and council.plan.detours[500] == (now - before) / 1600 > 0
}

test "the best detour is the least of any one-way plan, even one that was undone" {
  town = Town(1)
  var council = Council(town), averages = List<Int>()
  expect council.best_detour is none
  for street in [3, 40, 90] {
    council.grant(town, [forward(street).reversed()], :you)
    averages.push(council.plan.average_detour())
  }

  council.undo()
  council.let_all_go(town)
  expect council.best_detour == averages.min() and averages.min() != averages.max()
}

test "a neighbor's stroke passes over a street of yours, and is granted elsewhere" {
  town = Town(1)
  var council = Council(town)
  council.grant(town, [west_lane], :you)
  council.grant(town, [each(west_lane.reversed(), west_lane), forward(90)], :neighbor)
  expect council.plan.wishes
    == [Wish { lane: west_lane, author: :you }, Wish { lane: forward(90), author: :neighbor }]
  expect flows_of(council)[9] == :forward and flows_of(council)[90] == :forward
}

test "if a stroke runs along a street twice, its last pass counts" {
  town = Town(1)
  var council = Council(town)
  council.grant(town, [west_lane, west_lane.reversed()], :you)
  expect council.plan.wishes == [Wish { lane: west_lane.reversed(), author: :you }]
  expect flows_of(council)[9] == :backward
}

test "a neighbor's stroke never gets yours refused, though an earlier one of your own does" {
  town = Town(1)
  junction = town.network.streets[9].to
  others =
    town.network.lanes().filter(lane => lane.street != 9 and town.network.end_of(lane) == junction)
  var council = Council(town)
  council.grant(town, others, :neighbor)
  council.grant(town, [west_lane], :you)
  expect council.plan.wishes == [Wish { lane: west_lane, author: :you }]

  corner = List.filled_by(town.network.junction_count, other => other == junction)
  expect council.grant(town, others, each(Author.you, Author.neighbor)) fails Trapped {
    district: corner,
  }
}

test "undo goes back through the last hundred changes, and no further" {
  set_time_limit(120s)
  town = Town(1)
  var council = Council(town), earlier = List<List<Wish>>()
  for turn in 0..102 {
    earlier.push(copy council.plan.wishes)
    if turn % 3 == 0 {
      council.grant(town, [Lane { street: 9, is_forward: turn % 2 == 0 }], :you)
    } else {
      council.let_go(town, if turn % 3 == 1 { 40 } else { 9 })
    }
  }

  for wishes in reverse earlier[2..] {
    council.undo()
    expect council.plan.wishes == wishes
  }

  expect not council.can_undo()
}

// After street 9, a neighbor turns these streets.
fn neighbors_plan(town: Town, streets: [Size]) -> Council {
  var council = Council(town)
  council.grant(town, [west_lane], :you)
  council.grant(town, streets.map(street => against_arrow(council, street)), :neighbor)
  council
}

test "a stroke along any arrow only makes that street yours, and ends a neighbor's stroke" {
  set_time_limit(120s)
  town = Town(1)
  var council = neighbors_plan(town, [40, 90, 120]), tried = 0
  if each(false, true) { council.undo() }
  before = copy council.plan
  for street, flow in before.routes.scheme.flows {
    if flow == :both { continue }
    lane = against_arrow(council, street).reversed()
    for _ in 0..3 {
      council.grant(town, [lane], :you)
      expect council.plan.routes == before.routes and council.plan.detours == before.detours
      expect council.plan.wishes.map(wish => wish.lane)
        == if street == 9 { [lane] } else { [west_lane, lane] }
      expect council.plan.wishes.all(wish => wish.author == :you)
    }

    for _ in 0..3 { council.undo() }
    expect council.plan == before
    tried += 1
  }

  expect tried == 169
}

test "what a neighbor's ended stroke left behind isn't put right by a stroke on the isle" {
  town = Town(1)
  var council = neighbors_plan(town, [each(3, 20, 40, 60, 90, 120, 140)])
  council.grant(town, [west_lane], :you)
  before = flows_of(council)
  council.grant(town, [against_arrow(council, 160)], :you)
  for street, flow in flows_of(council) {
    expect (flow != before[street]) == (160 <= street <= 163)
  }
}

test "a stroke against an arrow ends a neighbor's, and the planner takes those streets back" {
  town = Town(1)
  var council = neighbors_plan(town, [20])
  theirs = copy council.plan
  council.grant(town, [against_arrow(council, 160)], :you)
  expect flows_of(council)[20] != theirs.routes.scheme.flows[20]
  expect council.plan.average_detour() < theirs.average_detour()
}
