import ./samples { dumbbell, forward }

// The first triangle runs 0, 2, 1, so its streets all flow backward.
fn reversed_loop() -> Scheme {
  Scheme(dumbbell(), [:backward, :backward, :backward, :both, :both, :both, :both])
}

test "a car on a reversed street finishes it, and then follows the new scheme" {
  var fleet = Fleet([Car { lane: forward(0), along: 100 }])
  way_back = forward(0).reversed()
  fleet.drive(reversed_loop(), [Move { distance: 600, turn: way_back }])
  expect fleet.cars == [Car { lane: forward(0), along: 700 }]

  fleet.drive(reversed_loop(), [Move { distance: 340, turn: way_back }])
  expect fleet.cars == [Car { lane: way_back, along: 40 }]
}

test "a car waits at the junction if its turn is closed, elsewhere or no street at all" {
  var fleet = Fleet([Car { lane: forward(0), along: 900 }])
  turn = forward(each(1, 4, 99))
  fleet.drive(reversed_loop(), [Move { distance: 500, turn }])
  expect fleet.cars == [Car { lane: forward(0), along: 1000 }]
}
