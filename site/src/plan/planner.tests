import random
import ../rules/samples { is_connected }
import ../tests/helpers/first_town { against_arrow, west_lane }
import ../traffic/routes { Routes }
import ./council { Council }
import ./petition
import ./wishes { flows_for }

fn total_distance(town: Town, scheme: Scheme) -> Int {
  ways = Routes(scheme)
  doors = town.houses.chunks(40).map(row => row[0].door)
  doors.sum(home => doors.sum(errand => ways.round_trip(home, errand)))
}

test "the planner's detours are at least a quarter shorter than a careless scheme's" {
  town = Town(each(1, 2, 3))
  two_way = Scheme(town.network, town.network.all_two_way())
  var planned = copy two_way, careless = copy two_way
  Planner(town).complete(edit planned, two_way.flows)
  careless.complete(List.filled(town.roads.size, 0), (_, street) => street % 2 == 0)

  usual = total_distance(town, two_way)
  expect (total_distance(town, planned) - usual) * 4 < (total_distance(town, careless) - usual) * 3
}

test "each street is in one avenue, whose lanes run end to end" {
  town = Town(1)
  found = avenues.find(town)
  streets = found.flat_map(avenue => avenue.map(lane => Int(lane.street)))
  expect streets.sorted() == List.filled_by(town.roads.size, street => Int(street))
  expect found[0].size > 8
  for avenue in found {
    for i in 1..avenue.size {
      expect town.network.end_of(avenue[i - 1]) == town.network.start_of(avenue[i])
    }
  }
}

test "street 9 gives a short detour, which most strokes against an arrow don't beat" {
  set_time_limit(240s)
  (seed, longest, one_way_count) = each((1, 533, 169), (2, 478, 175), (3, 520, 173))
  town = Town(seed)
  var council = Council(town), tried = 0, better = 0
  council.grant(town, [west_lane], :you)
  first = copy council.plan
  expect first.average_detour() <= longest

  for street, flow in first.routes.scheme.flows {
    if flow == :both { continue }
    council.grant(town, [against_arrow(council, street)], :you)
    tried += 1
    if council.plan.average_detour() < first.average_detour() { better += 1 }
    council.undo()
  }

  expect tried == one_way_count and better * 2 < tried
}

// No avenue is held still here, so the planner turns all that it would like to.
fn is_settled(town: Town, council: Council) -> Bool {
  flows = council.plan.routes.scheme.flows
  var again = Scheme(town.network, flows_for(town.network, council.plan.wishes))
  Planner(town).complete(edit again, flows)
  again.flows == flows
}

type Flicks = List<(u8, Bool)> where 1 <= it.size <= 4

test "in any town, and after any strokes, the planner has no second thoughts" (
  seed: u16,
  flicks: Flicks,
) {
  set_time_limit(120s)
  town = Town(seed)
  var council = Council(town)
  for (pick, is_forward) in flicks {
    lane = Lane { street: Int(pick) % town.roads.size, is_forward }
    council.grant(town, [lane], :you) catch _ { continue }
    expect is_settled(town, council)
  }
}

// In this town, an avenue that's worth turning was once mistaken for a second thought.
test "the first stroke in a town leaves nothing worth turning" {
  town = Town(41330)
  var council = Council(town)
  council.grant(town, [Lane { street: 0, is_forward: false }], :you)
  expect is_settled(town, council)
}

// Each way of turning an avenue that your strokes allow, and that would shorten the trips.
fn ways_worth_turning(town: Town, council: Council) -> List<List<Lane>> {
  (planner, flows) = (Planner(town), council.plan.routes.scheme.flows)
  kept = planner.mileage.under(flows) else panic("a scheme has no traps")
  planner.ways.filter(way => {
    way.all(lane => council.plan.wishes.all(wish => wish.lane != lane.reversed()))
      and planner.mileage.under(along(way, flows)) is some(turned)
      and turned < kept
  })
}

test "an avenue that a neighbor left worth turning stays as it is, unless that would trap anyone" {
  set_time_limit(240s)
  town = Town(each(1, 2))
  var rng = random.new(1), tried = 0
  for _ in 0..20 {
    var council = Council(town)
    council.grant(town, [west_lane], :you)
    asked = petition.raise(town, council, edit rng) else continue
    council.grant(town, asked.lanes, :neighbor) catch _ { continue }
    council.grant(town, [west_lane], :you)
    streets = ways_worth_turning(town, council).flat_map(way => way.map(lane => lane.street))
    kept = streets.map(street => against_arrow(council, street).reversed())
    for _ in 0..5 {
      street = rng.below(town.roads.size)
      if streets.is_empty() or streets.has(street) { continue }
      council.grant(town, [against_arrow(council, street)], :you) catch _ { continue }
      tried += 1
      if kept.all(lane => lane.is_open(council.plan.routes.scheme.flows)) { continue }
      expect not is_connected(
        town.network,
        along(kept, flows_for(town.network, council.plan.wishes)),
      )
      break
    }
  }

  expect tried > 40
}

test "such an avenue is the planner's again once it's stroked, or the town has gone two-way" {
  town = Town(1)
  var council = Council(town)
  council.grant(town, [west_lane], :you)
  council.grant(town, [against_arrow(council, 20)], :neighbor)
  council.grant(town, [west_lane], :you)
  council.grant(town, [against_arrow(council, 160)], :you)
  expect not is_settled(town, council)

  match each("stroke", "let go", "clear", "let all go") {
    "stroke" => council.grant(town, [against_arrow(council, 20)], :you)
    "let go" => {
      council.grant(town, [against_arrow(council, 20).reversed()], :you)
      council.let_go(town, 20)
    }
    "clear" => council.let_all_go(town)
    else => for street in [9, 160] { council.let_go(town, street) }
  }

  council.grant(town, [against_arrow(council, 3)], :you)
  expect is_settled(town, council)
}
