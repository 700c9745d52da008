import ../plan/council { Council }
import ../rules/network { Lane }

fn run_for(edit traffic: Traffic, town: Town, council: Council, seconds: Int) {
  for _ in 0..seconds * ticks_a_second { traffic.tick(town, council.plan.routes) }
}

test "two-way lanes creep, and one-way ones flow" {
  set_time_limit(120s)
  town = Town(1)
  var council = Council(town), traffic = Traffic(town, council.two_way)
  run_for(edit traffic, town, council, 20)
  (two_way_speed, two_way_creeping) = (traffic.average_speed(), traffic.creeping())
  expect two_way_creeping > car_count / 3

  council.grant(town, [Lane { street: 3, is_forward: true }], :you)
  run_for(edit traffic, town, council, 30)
  expect traffic.average_speed() > two_way_speed * 1.8 and traffic.creeping() < two_way_creeping / 3
}

test "while streets are reversed under them, all the cars keep moving, and each gets there and back" {
  set_time_limit(120s)
  town = Town(2)
  var council = Council(town), traffic = Traffic(town, council.two_way)
  var arrivals = List.filled(car_count, 0)
  for tick in 0..360 * ticks_a_second {
    if tick % 300 == 0 and tick < 3000 {
      council.grant(town, [Lane { street: 3, is_forward: tick % 600 == 0 }], :you)
    }

    before = copy traffic
    traffic.tick(town, council.plan.routes)
    for i, driver in before.drivers {
      (was, now) = (before.fleet.cars[i], traffic.fleet.cars[i])
      expect driver.rest > 0 or now != was
      if driver.rest == 0 and traffic.drivers[i].rest > 0 {
        arrivals[i] += 1
        expect now.lane.street == driver.goal.street
        expect (town.network.along(now.lane, driver.goal) - now.along).abs() <= pace.cruise

        // Odd trips are to an errand, and even ones are home. A shop's owner may already be there.
        is_errand = town.errands.any(errand => town.door_of(errand) == driver.goal)
        is_at_own_shop = town.errands.any(errand => town.door_of(errand) == driver.home)
        expect if is_at_own_shop {
          is_errand
        } else if arrivals[i] % 2 == 1 {
          is_errand
        } else {
          driver.goal == driver.home
        }
      }
    }
  }

  expect arrivals.all(count => count >= 2) and traffic.trips == arrivals.sum() > 1500
}

test "a car that's parked right at its next goal still sets off before it arrives" {
  town = Town(1)
  (routes, door) = (Council(town).two_way, town.door_of(town.errands[0]))
  parked = Car { lane: Lane { street: door.street, is_forward: true }, along: door.along }
  var traffic = Traffic {
    fleet: Fleet([parked]),
    drivers: [Driver { home: door, goal: door, rest: 1 }],
    rng: random.new(1),
  }

  traffic.tick(town, routes)
  expect traffic.drivers[0].rest == 0 and traffic.trips == 0 and traffic.fleet.cars == [parked]
  traffic.tick(town, routes)
  expect traffic.trips == 1 and traffic.fleet.cars[0].along == door.along + 1
}

// Each car of a heap is this far along the lane, and going at this speed.
type Heap = List<(u8, Speed)> where 2 <= it.size <= 6

test "cars that are heaped together soon part, and follow one another" (heap: Heap) {
  set_time_limit(120s)
  town = Town(1)
  (routes, castle) = (Council(town).two_way, town.door_of(town.errands[1]))
  var traffic = Traffic {
    fleet: Fleet(heap.map(((along, _)) => Car {
      lane: Lane { street: 90, is_forward: true },
      along,
    })),
    drivers: heap.map(((_, speed)) => Driver { home: castle, goal: castle, speed }),
    rng: random.new(1),
  }

  // They have to turn round at the junction, and so spend some of this creeping past one another.
  for _ in 0..15 * ticks_a_second { traffic.tick(town, routes) }

  // A car is 440 cm long.
  to_go = traffic.fleet.cars.map(car => routes.distance_from(car.lane, car.along, castle)).sorted()
  for i in 1..to_go.size { expect to_go[i] - to_go[i - 1] > 440 }
}
