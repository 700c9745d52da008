import ../rules/network { Flow }
import ../rules/samples { dumbbell }

// Each street of the sample is 1000 long.
fn routes_with(flows: [Flow]) -> Routes { Routes(Scheme(dumbbell(), flows)) }

const loops: List<Flow> = [:forward, :forward, :forward, :both, :forward, :forward, :forward]

test "a neighbor just behind is all the way around the block" {
  (near, far) = (Address { street: 0, along: 200 }, Address { street: 0, along: 700 })
  expect routes_with(loops).set_off(near, far).1 == 500
  expect routes_with(loops).set_off(far, near).1 == 2500
  expect routes_with(loops).round_trip(near, far) == 3000
  expect routes_with(dumbbell().all_two_way()).round_trip(near, far) == 1000
}

test "a trip to the other loop uses the link both ways" {
  (home, shop) = (Address { street: 2, along: 100 }, Address { street: 6, along: 750 })
  expect routes_with(loops).set_off(home, shop).1 == 2900 + 1000 + 2750
  expect routes_with(loops).set_off(shop, home).1 == 250 + 1000 + 100
  expect routes_with(loops).next_turn(2, shop) == Lane { street: 3, is_forward: true }
  expect routes_with(loops).next_turn(2, home) == Lane { street: 2, is_forward: true }
}

test "a car that's going the wrong way is routed from the end of its street" {
  wrong_way = Lane { street: 0, is_forward: false }
  expect routes_with(loops).distance_from(wrong_way, 400, Address { street: 1, along: 50 }) == 1650
}

type Spot = Int where 0 <= it < 7000

test "a trip's legs are legal, run end to end, and add up to its distance" (
  start: Spot,
  end: Spot,
) {
  (from, to) = (
    Address { street: start / 1000, along: start % 1000 },
    Address { street: end / 1000, along: end % 1000 },
  )
  routes = routes_with(each(loops, dumbbell().all_two_way()))
  legs = routes.legs(from, to)
  expect legs.all(leg => leg.lane.is_open(routes.scheme.flows) and leg.from <= leg.to)
  expect legs.sum(leg => leg.to - leg.from) == routes.set_off(from, to).1
  for i in 1..legs.size {
    expect dumbbell().end_of(legs[i - 1].lane) == dumbbell().start_of(legs[i].lane)
  }
}
