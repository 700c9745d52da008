// How fast a driver goes, and in which file, given the cars nearby. Speeds are in centimeters a
// tick.
import ../rules/fleet { Car }
import ../rules/network { Lane, Network }

pub const cruise = 45
pub const creep = 7

pub type Speed = Int where 0 <= it <= cruise

// Even the tightest queue inches forward, so a jam can never lock solid.
const inch = 1

// The room that a car takes up in a queue, and the ticks that a driver leaves beyond that.
const car_spacing = 560
const following_ticks = 8

// In a jam, cars close up to this. With much more room, a full loop of streets would seize up.
const jam_spacing = 150

// A driver slows when an oncoming car is this near, and until it's this far behind.
const meeting_ahead = 1300
const meeting_behind = 450

// Cars keep to the middle of their lane, but a second file can just get by along the curb.
pub type File = middle | curb

// The top speed for squeezing through a jam. While cars come the other way it's less than a creep,
// and least at the curb, so that a creeping queue opens out into single file.
table squeeze_speed(file: File, is_meeting: Bool) -> Int {
  _       | false => 30
  :middle | true  => 6
  :curb   | true  => 4
}

// Of two cars that are exactly level, the one with the lower number counts as ahead.
data Occupant { number: Int, along: Int, file: File }

// Where the moving cars are in each lane. Parked ones have pulled in, and hold nobody up.
pub type Occupancy { lanes: List<List<Occupant>> }

pub fn Occupancy.new(network: Network) -> Occupancy {
  Occupancy { lanes: List.filled(network.streets.size * 2, List<Occupant>()) }
}

pub fn Occupancy.add(edit self, number: Int, car: Car, file: File) {
  @lanes[slot(car.lane)].push(Occupant { number, along: car.along, file })
}

fn slot(lane: Lane) -> Int {
  lane.street * 2 + (if lane.is_forward { 0 } else { 1 })
}

// Whether the car has to squeeze past one that's coming the other way.
pub fn Occupancy.is_meeting(self, network: Network, car: Car) -> Bool {
  left = network.length_of(car.lane) - car.along
  @lanes[slot(car.lane.reversed())].any(
    other => -meeting_behind < left - other.along < meeting_ahead
  )
}

// How far it is to the next car in each file, as far ahead as a driver looks.
pub data Gaps { middle: Int = look_ahead, curb: Int = look_ahead }

const look_ahead = car_spacing + cruise * following_ticks

// The gaps ahead of the car with this number, if it will take this turn at the next junction. A car
// that's alongside leaves no gap in its file, so that nobody swerves into it.
pub fn Occupancy.gaps(
  self,
  network: Network,
  number: Int,
  car: Car,
  file: File,
  turn: Lane,
) -> Gaps {
  left = network.length_of(car.lane) - car.along
  var gaps = Gaps {}
  for other in @lanes[slot(car.lane)] {
    gap = other.along - car.along
    is_ahead = gap > 0 or (gap == 0 and other.number < number)
    is_alongside = other.file != file and gap > -car_spacing
    if is_ahead or is_alongside { gaps.narrow(other.file, gap) }
  }

  for other in @lanes[slot(turn)] { gaps.narrow(other.file, left + other.along) }
  gaps
}

fn Gaps.narrow(edit self, file: File, gap: Int) {
  match file {
    :middle => @middle = min(@middle, gap)
    :curb => @curb = min(@curb, gap)
  }
}

// The file to take next, and the fastest that the car may go there. A driver follows in the middle
// until that's slower than a creep. Then they squeeze on in the file that has more room, until
// following would be as quick.
pub fn Gaps.way_on(self, file: File, is_meeting: Bool) -> (File, Int) {
  following = (@middle - car_spacing) / following_ticks
  if file == :middle and following >= creep { return (:middle, following) }

  (roomier, gap) = if @curb > @middle { (File.curb, @curb) } else { (File.middle, @middle) }
  squeezing =
    ((gap - jam_spacing) / following_ticks).clamp(inch, squeeze_speed(roomier, is_meeting))
  if following >= squeezing { (:middle, following) } else { (roomier, squeezing) }
}

// A driver brakes faster than they speed up.
pub fn next_speed(speed: Speed, limit: Int, is_meeting: Bool) -> Speed {
  wanted = if is_meeting { max(speed - 3, creep) } else { cruise }
  max(min(min(speed + 1, wanted), limit), inch)
}
