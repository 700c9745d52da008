import ./samples { Junction, dumbbell, is_connected, network_of }

test "a one-way link traps the district that it points to" {
  var flows = dumbbell().all_two_way()
  expect find_trap(dumbbell(), flows) is none

  flows[3] = :forward
  expect find_trap(dumbbell(), flows) == [false, false, false, true, true, true]

  flows[3] = :backward
  expect find_trap(dumbbell(), flows) == [true, true, true, false, false, false]
}

test "a trap is found just when some trip is impossible" (
  streets: List<(Junction, Junction, Flow)>,
) {
  network = network_of(6, streets.map(((from, to, _)) => (from, to)))
  flows = streets.map(((_, _, flow)) => flow)
  expect (find_trap(network, flows) is none) == is_connected(network, flows)
}
