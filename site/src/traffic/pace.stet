// How fast a driver goes, given the cars nearby. Speeds are in centimeters a tick.
import ../rules/fleet { Car }
import ../rules/network { Lane, Network }

pub const cruise = 45
pub const creep = 7

pub type Speed = Int where 0 <= it <= cruise

// Even the tightest queue inches forward, so a jam can never lock solid.
const inch = 1

// The room that a car takes up in a queue, and the ticks that a driver leaves beyond that.
const car_spacing = 560
const following_ticks = 8

// A driver slows when an oncoming car is this near, and until it's this far behind.
const meeting_ahead = 1300
const meeting_behind = 450

// Where the moving cars are in each lane. Parked ones have pulled in, and hold nobody up.
pub type Occupancy { lanes: List<List<Int>> }

pub fn Occupancy.new(network: Network) -> Occupancy {
  Occupancy { lanes: List.filled(network.streets.size * 2, List<Int>()) }
}

pub fn Occupancy.add(edit self, car: Car) { @lanes[slot(car.lane)].push(car.along) }

fn slot(lane: Lane) -> Int {
  lane.street * 2 + (if lane.is_forward { 0 } else { 1 })
}

// Whether the car has to squeeze past one that's coming the other way.
pub fn Occupancy.is_meeting(self, network: Network, car: Car) -> Bool {
  left = network.length_of(car.lane) - car.along
  @lanes[slot(car.lane.reversed())].any(along => -meeting_behind < left - along < meeting_ahead)
}

// The fastest that the car may go, if it will take this turn at the next junction.
pub fn Occupancy.limit(self, network: Network, car: Car, turn: Lane) -> Int {
  left = network.length_of(car.lane) - car.along
  var gap = car_spacing + cruise * following_ticks
  for along in @lanes[slot(car.lane)] {
    if along > car.along { gap = min(gap, along - car.along) }
  }

  for along in @lanes[slot(turn)] { gap = min(gap, left + along) }
  max((gap - car_spacing) / following_ticks, inch)
}

// A driver brakes faster than they speed up.
pub fn next_speed(speed: Speed, limit: Int, is_meeting: Bool) -> Speed {
  wanted = if is_meeting { max(speed - 3, creep) } else { cruise }
  max(min(min(speed + 1, wanted), limit), inch)
}
