// The drivers, who go from home to an errand and back for ever. They decide, and the fleet moves.
import random { Rng }
import ../rules/fleet { Car, Fleet, Move, has_turned, is_lawful }
import ../rules/network { Address }
import ../rules/scheme { Scheme }
import ../town/town { Town }
import ./pace { File, Occupancy, Speed }
import ./routes { Routes }

pub const ticks_a_second = 60
pub const car_count = 420

// The town's clock runs this many times as fast as the viewer's.
const time_lapse = 3.24

// The ticks until a parked car sets off, which is never more than three seconds.
type Rest = Int where 0 <= it <= 180

pub data Driver {
  home: Address,
  goal: Address,
  speed: Speed = 0,
  file: File = :middle,
  rest: Rest = 0,
  is_meeting: Bool = false,
}

pub type Traffic {
  pub readonly fleet: Fleet,
  pub readonly drivers: List<Driver>,
  pub readonly trips: Int = 0,
  rng: Rng,
}
  claim @drivers.size == @fleet.cars.size

// Each car starts outside its own house.
pub fn Traffic.new(town: Town, routes: Routes) -> Traffic {
  claim result.fleet.cars.size == min(car_count, town.houses.size)

  var rng = random.new(town.seed), cars = List<Car>(), drivers = List<Driver>()
  for house in rng.sample(town.houses, car_count) {
    goal = pick_errand(town, edit rng)
    (lane, _) = routes.set_off(house.door, goal)
    cars.push(Car { lane, along: town.network.along(lane, house.door) })
    drivers.push(Driver { home: house.door, goal })
  }

  Traffic { fleet: Fleet(cars), drivers, rng }
}

fn pick_errand(town: Town, edit rng: Rng) -> Address {
  town.door_of(town.errands[rng.below(town.errands.size)])
}

// The same cars are there after a tick, and each has made a lawful move at no more than top speed.
pub spec fn Traffic.follows_from(self, before: Traffic, scheme: Scheme) -> Bool {
  @fleet.cars.size == before.fleet.cars.size
    and every i, car in before.fleet.cars { is_lawful(scheme, car, @fleet.cars[i], pace.cruise) }
}

// Nobody is stuck, whether behind a queue, at a junction or at the curb. Each car gets farther
// along its lane or turns out of it, unless it's parked, and then its rest runs down.
pub spec fn Traffic.has_got_on_since(self, before: Traffic, scheme: Scheme) -> Bool {
  @drivers.size == before.drivers.size and every i, driver in before.drivers {
    (was, now) = (before.fleet.cars[i], @fleet.cars[i])
    if driver.rest > 0 {
      @drivers[i].rest == driver.rest - 1
    } else {
      (now.lane == was.lane and now.along > was.along) or has_turned(scheme, was, now, pace.cruise)
    }
  }
}

// A driver keeps their home, and only parks or changes their goal on getting to it.
pub spec fn Traffic.keeps_goals_of(self, before: Traffic, routes: Routes) -> Bool {
  @drivers.size == before.drivers.size and every i, was in before.drivers {
    (now, car) = (@drivers[i], before.fleet.cars[i])
    carries_on = now.goal == was.goal and now.rest <= was.rest
    now.home == was.home
      and (carries_on or routes.distance_from(car.lane, car.along, was.goal) <= pace.cruise)
  }
}

pub fn Traffic.tick(edit self, town: Town, routes: Routes) {
  claim @follows_from(old self, routes.scheme)
  claim @has_got_on_since(old self, routes.scheme)
  claim @keeps_goals_of(old self, routes)

  var occupancy = Occupancy(town.network), moves = List<Move>()
  for i, car in @fleet.cars {
    if @drivers[i].rest == 0 { occupancy.add(i, car, @drivers[i].file) }
  }

  for i, car in @fleet.cars {
    // The prover can find these for itself, but takes half a minute to.
    invariant moves.size == i and @drivers.size == @fleet.cars.size
    invariant every k in i..@drivers.size { @drivers[k].rest == (old @drivers)[k].rest }
    invariant every k, move in moves {
      move.distance <= pace.cruise
        and if (old @drivers)[k].rest > 0 {
          @drivers[k].rest == (old @drivers)[k].rest - 1
        } else {
          move.distance > 0
            and routes.scheme.is_exit(move.turn, routes.scheme.network.end_of(@fleet.cars[k].lane))
        }
    }

    edit driver = @drivers[i]
    move = driver.decide(i, car, routes, occupancy)
    if move.distance > 0
        and routes.distance_from(car.lane, car.along, driver.goal) <= move.distance {
      driver.arrive(town, edit @rng)
      @trips += 1
    }

    moves.push(move)
  }

  @fleet.drive(routes.scheme, moves)
}

// The turn is chosen afresh at each tick, so a driver follows a new scheme from the next junction.
fn Driver.decide(edit self, number: Int, car: Car, routes: Routes, occupancy: Occupancy) -> Move {
  if @rest > 0 {
    @rest -= 1
    return Move { distance: 0, turn: car.lane }
  }

  network = routes.scheme.network
  turn = routes.next_turn(network.end_of(car.lane), @goal)
  @is_meeting = occupancy.is_meeting(network, car)
  (file, limit) = occupancy.gaps(network, number, car, @file, turn).way_on(@file, @is_meeting)
  (@file, @speed) = (file, pace.next_speed(@speed, limit, @is_meeting))
  Move { distance: @speed, turn }
}

fn Driver.arrive(edit self, town: Town, edit rng: Rng) {
  goal = if @goal == @home { pick_errand(town, edit rng) } else { @home }
  rest = ticks_a_second + rng.below(2 * ticks_a_second)
  self = Driver { home: @home, goal, file: :curb, rest }
}

// The average speed of the cars that aren't parked, in kilometers an hour by the town's clock.
pub fn Traffic.average_speed(self) -> F64 {
  moving = @drivers.count(driver => driver.rest == 0)
  centimeters_a_tick = F64(@drivers.sum(driver => Int(driver.speed))) / F64(max(moving, 1))
  centimeters_a_tick * F64(ticks_a_second) * 0.036 / time_lapse
}

// How many cars are squeezing past another.
pub fn Traffic.creeping(self) -> Int { @drivers.count(driver => driver.is_meeting) }
