import ../rules/network { Street }

fn long_street() -> Network {
  Network.new(2, [Street { from: 0, to: 1, length: 10_000 }]) else panic("it has both junctions")
}

const east = Lane { street: 0, is_forward: true }

fn with_car(lane: Lane, along: Size) -> Occupancy {
  var occupancy = Occupancy(long_street())
  occupancy.add(0, Car { lane, along }, :middle)
  occupancy
}

test "opposing cars meet only when they're near each other" {
  oncoming = with_car(east.reversed(), 3000)
  expect oncoming.is_meeting(long_street(), Car { lane: east, along: 6500 })
  expect not oncoming.is_meeting(long_street(), Car { lane: east, along: 3000 })
  expect not oncoming.is_meeting(long_street(), Car { lane: east, along: 7500 })
  expect not with_car(east, 7000).is_meeting(long_street(), Car { lane: east, along: 6500 })
}

// The way on for car 1, which is in the middle and 5 m from the end of the street.
fn way_on(occupancy: Occupancy) -> (File, Int) {
  occupancy.gaps(long_street(), 1, Car { lane: east, along: 9500 }, :middle, east.reversed())
    .way_on(:middle, false)
}

test "a driver keeps back from the car ahead, even around a corner, but never stops" {
  expect way_on(with_car(east, 9000)) == (:middle, cruise)
  expect way_on(with_car(east.reversed(), 300)) == (:middle, 30)

  var blocked = with_car(east, 9600)
  blocked.add(2, Car { lane: east, along: 9600 }, :curb)
  expect way_on(blocked) == (:middle, 1)
}

test "of two cars that are exactly level, just one makes way" {
  (level, car) = (with_car(east, 9500), Car { lane: east, along: 9500 })
  expect way_on(level) == (:curb, 30)
  expect level.gaps(long_street(), 0, car, :middle, east.reversed()) == Gaps {}
}

test "a driver stays behind a creeping car, but squeezes past a slower one and pulls back in" {
  expect Gaps { middle: 616 }.way_on(:middle, false) == (:middle, creep)
  expect Gaps { middle: 615 }.way_on(:middle, false) == (:curb, 30)
  expect Gaps { middle: 700 }.way_on(:curb, false) == (:curb, 30)
  expect Gaps {}.way_on(:curb, false) == (:middle, cruise)
}

test "a driver doesn't swerve into a car that's alongside" {
  var jam = with_car(east, 9800)
  expect way_on(jam) == (:curb, 30)
  jam.add(2, Car { lane: east, along: 9200 }, :curb)
  expect way_on(jam) == (:middle, 18)
}

test "with a car coming the other way, two that are abreast drop back into single file" {
  (_, at_curb) = Gaps { middle: 0 }.way_on(:curb, true)
  (_, in_middle) = Gaps { middle: 500, curb: 0 }.way_on(:middle, true)
  expect at_curb < in_middle < creep
}

expect next_speed(cruise, cruise, false) == cruise
expect next_speed(cruise, cruise, true) == cruise - 3
expect next_speed(creep, cruise, true) == creep
