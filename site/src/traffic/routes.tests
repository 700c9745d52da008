import ../rules/network { Flow, Street }
import ../rules/samples { Junction, dumbbell }

// Each street of the sample is 1000 long.
fn routes_with(flows: [Flow]) -> Routes { Routes(Scheme(dumbbell(), flows)) }

const loops: List<Flow> = [:forward, :forward, :forward, :both, :forward, :forward, :forward]

test "a neighbor just behind is all the way around the block" {
  (near, far) = (Address { street: 0, along: 200 }, Address { street: 0, along: 700 })
  expect routes_with(loops).set_off(near, far).1 == 500
  expect routes_with(loops).set_off(far, near).1 == 2500
  expect routes_with(loops).round_trip(near, far) == 3000
  expect routes_with(dumbbell().all_two_way()).round_trip(near, far) == 1000
}

test "a trip to the other loop uses the link both ways" {
  (home, shop) = (Address { street: 2, along: 100 }, Address { street: 6, along: 750 })
  expect routes_with(loops).set_off(home, shop).1 == 2900 + 1000 + 2750
  expect routes_with(loops).set_off(shop, home).1 == 250 + 1000 + 100
  expect routes_with(loops).next_turn(2, shop) == Lane { street: 3, is_forward: true }
  expect routes_with(loops).next_turn(2, home) == Lane { street: 2, is_forward: true }
}

test "a car that's going the wrong way is routed from the end of its street" {
  wrong_way = Lane { street: 0, is_forward: false }
  expect routes_with(loops).distance_from(wrong_way, 400, Address { street: 1, along: 50 }) == 1650
}

type Spot = Int where 0 <= it < 7000

test "a trip's legs are legal, run end to end, and add up to its distance" (
  start: Spot,
  end: Spot,
) {
  (from, to) = (
    Address { street: start / 1000, along: start % 1000 },
    Address { street: end / 1000, along: end % 1000 },
  )
  routes = routes_with(each(loops, dumbbell().all_two_way()))
  legs = routes.legs(from, to)
  expect legs.all(leg => leg.lane.is_open(routes.scheme.flows) and leg.from <= leg.to)
  expect legs.sum(leg => leg.to - leg.from) == routes.set_off(from, to).1
  for i in 1..legs.size {
    expect dumbbell().end_of(legs[i - 1].lane) == dumbbell().start_of(legs[i].lane)
  }
}

type ShortLength = Int where 1 <= it <= 9

// The shortest legal drive by Floyd's method, on a map where each of the two doors is a junction.
fn plain_distance(network: Network, flows: [Flow], from: Address, to: Address) -> Int {
  (start, end) = (network.junction_count, network.junction_count + 1)
  var best =
    List.filled_by(end + 1, a => List.filled_by(end + 1, b => if a == b { 0 } else { 1_000_000 }))
  for i, street in network.streets {
    var stops: List<(Int, Int)> = [(street.from, 0)]
    if from.street == i { stops.push((start, from.along)) }
    if to.street == i { stops.push((end, to.along)) }
    stops.sort_by(((_, along)) => along)
    stops.push((street.to, street.length))
    for k in 1..stops.size {
      (a, b, gap) = (stops[k - 1].0, stops[k].0, stops[k].1 - stops[k - 1].1)
      if flows[i] != :backward { best[a][b] = min(best[a][b], gap) }
      if flows[i] != :forward { best[b][a] = min(best[b][a], gap) }
    }
  }

  for via in 0..=end {
    for a in 0..=end {
      for b in 0..=end { best[a][b] = min(best[a][b], best[a][via] + best[via][b]) }
    }
  }

  if from == to { 0 } else { best[start][end] }
}

test "in any small town, a trip is as short as the law allows" (
  extra: List<(Junction, Junction, ShortLength, Flow)>,
  is_completed: Bool,
  spots: (u8, u8),
) {
  spine = List.filled_by(5, i => Street { from: i, to: i + 1, length: 4 + i })
  streets = spine + extra.map(((from, to, length, _)) => Street { from, to, length })
  network = Network.new(6, streets) else panic("there are six junctions")
  var scheme = Scheme(network, List.filled(5, Flow.both) + extra.map(street => street.3))
  if is_completed {
    scheme.complete(List.filled(streets.size, 0), (_, street) => street % 2 == 0)
  }

  routes = Routes(scheme)
  for one in 0..min(streets.size, 10) {
    for other in 0..min(streets.size, 10) {
      from = Address { street: one, along: Int(spots.0) % (streets[one].length + 1) }
      to = Address { street: other, along: Int(spots.1) % (streets[other].length + 1) }
      (there, back) = (
        plain_distance(network, scheme.flows, from, to),
        plain_distance(network, scheme.flows, to, from),
      )
      expect routes.set_off(from, to).1 == there and routes.round_trip(from, to) == there + back

      legs = routes.legs(from, to)
      expect legs.all(leg => leg.lane.is_open(scheme.flows))
      expect legs.sum(leg => leg.to - leg.from) == there
    }
  }
}
