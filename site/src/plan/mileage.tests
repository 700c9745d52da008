import ../rules/network { Address, Lane }
import ../tests/helpers/first_town { isle_bridge }
import ../traffic/routes { Routes }
import ./council { Council }

// The centimeters from door to door. Mileage takes a house that's on its errand's own street to go
// round the block both ways, even the errand's own house.
fn driven(town: Town, routes: Routes) -> Int {
  town.houses.sum(house => town.errands.sum(errand => {
    (street, door) = (house.door.street, town.door_of(errand))
    if door.street != street { return routes.round_trip(house.door, door) }
    2 * routes.round_trip(Address { street, along: 1 }, Address { street, along: 2 })
  }))
}

test "from one plan to another, the mileage changes by just as much as the trips do" {
  town = Town(each(1, 2, 3))
  var council = Council(town), unexplained = List<Int>()
  for street in [9, 3, 40, 90] {
    is_forward = council.plan.routes.scheme.flows[street] == :backward
    council.grant(town, [Lane { street, is_forward }], :you)
    total = Mileage(town).under(council.plan.routes.scheme.flows) else panic("it has no traps")
    unexplained.push(driven(town, council.plan.routes) - total)
  }

  expect unexplained.min() == unexplained.max()
}

test "flows that trap the isle have no mileage" {
  town = Town(1)
  var flows = town.network.all_two_way()
  expect Mileage(town).under(flows) is not none
  flows[isle_bridge] = each(Flow.forward, Flow.backward)
  expect Mileage(town).under(flows) is none
}
