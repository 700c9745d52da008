import ../rules/network { Street }

fn long_street() -> Network {
  Network.new(2, [Street { from: 0, to: 1, length: 10_000 }]) else panic("it has both junctions")
}

const east = Lane { street: 0, is_forward: true }

fn with_car(lane: Lane, along: Size) -> Occupancy {
  var occupancy = Occupancy(long_street())
  occupancy.add(Car { lane, along })
  occupancy
}

test "opposing cars meet only when they're near each other" {
  oncoming = with_car(east.reversed(), 3000)
  expect oncoming.is_meeting(long_street(), Car { lane: east, along: 6500 })
  expect not oncoming.is_meeting(long_street(), Car { lane: east, along: 3000 })
  expect not oncoming.is_meeting(long_street(), Car { lane: east, along: 7500 })
  expect not with_car(east, 7000).is_meeting(long_street(), Car { lane: east, along: 6500 })
}

test "a driver keeps back from the car ahead, even around a corner, but never stops" {
  (car, turn) = (Car { lane: east, along: 9500 }, east.reversed())
  expect with_car(east, 9000).limit(long_street(), car, turn) == cruise
  expect with_car(turn, 300).limit(long_street(), car, turn) == 30
  expect with_car(east, 9600).limit(long_street(), car, turn) == 1
}

expect next_speed(cruise, cruise, false) == cruise
expect next_speed(cruise, cruise, true) == cruise - 3
expect next_speed(creep, cruise, true) == creep
