// Where every car is. Drivers only say how far they'd like to go and where they'd like to turn, and
// `drive` is the one way to move them. So these rules hold however they choose.
import ./network { Lane, Network }
import ./scheme { Scheme }

// `along` is the car's distance from the start of its lane.
pub data Car { lane: Lane, along: Size }

// The turn only matters if the distance takes the car to the end of its lane.
pub data Move { distance: Size, turn: Lane }

pub type Fleet { pub readonly cars: List<Car> }

pub fn Fleet.new(take cars: List<Car>) -> Fleet { Fleet { cars } }

// The car is somewhere on one of the town's streets.
pub fn Car.is_on(self, network: Network) -> Bool {
  @lane.street < network.streets.size and @along <= network.streets[@lane.street].length
}

// Makes one move for each car.
pub fn Fleet.drive(edit self, scheme: Scheme, moves: [Move]) {
  require moves.size == @cars.size
  require @cars.all(car => car.is_on(scheme.network))

  // No car vanishes, or leaves the streets.
  claim @cars.size == old @cars.size
  claim every car in @cars { car.is_on(scheme.network) }
  claim every i, car in old @cars { is_lawful(scheme, car, @cars[i], moves[i].distance) }
  claim every i, car in old @cars { is_as_asked(scheme, car, @cars[i], moves[i]) }

  for i, move in moves { @cars[i] = moved(scheme, @cars[i], move) }
}

// A car at a junction waits there if its turn isn't allowed.
fn moved(scheme: Scheme, car: Car, move: Move) -> Car {
  network = scheme.network
  left = network.length_of(car.lane) - car.along
  if move.distance < left { return Car { ..car, along: car.along + move.distance } }

  can_turn =
    move.turn.is_open(scheme.flows) and network.start_of(move.turn) == network.end_of(car.lane)
  if not can_turn { return Car { ..car, along: car.along + left } }
  Car { lane: move.turn, along: min(move.distance - left, network.length_of(move.turn)) }
}

// A car either carries on along its lane, even one that has been closed since it entered, or else
// finishes it and enters an open lane at the same junction. It never backs up, or jumps farther
// than it drives.
pub spec fn is_lawful(scheme: Scheme, before: Car, after: Car, distance: Int) -> Bool {
  carries_on = after.lane == before.lane and 0 <= after.along - before.along <= distance
  carries_on or has_turned(scheme, before, after, distance)
}

pub spec fn has_turned(scheme: Scheme, before: Car, after: Car, distance: Int) -> Bool {
  network = scheme.network
  scheme.is_exit(after.lane, network.end_of(before.lane))
    and network.length_of(before.lane) - before.along + after.along <= distance
}

// A car isn't held up by a change of scheme, and gets any legal turn that it asks for.
spec fn is_as_asked(scheme: Scheme, before: Car, after: Car, move: Move) -> Bool {
  network = scheme.network
  if before.along + move.distance < network.length_of(before.lane) {
    after.lane == before.lane and after.along == before.along + move.distance
  } else if move.turn.is_open(scheme.flows)
      and network.start_of(move.turn) == network.end_of(before.lane) {
    after.lane == move.turn
  } else {
    after.lane == before.lane and after.along == network.length_of(before.lane)
  }
}
