import ./samples { Junction, dumbbell, is_connected, network_of }

test "the link between two loops stays two-way, and the loops go round" {
  var scheme = Scheme(dumbbell(), [:backward, :both, :both, :both, :both, :both, :both])
  scheme.complete([0; 7], (_, _) => true)
  expect scheme.flows == [:backward, :backward, :backward, :both, :forward, :forward, :forward]
}

test "the street that's ranked first gets its way" {
  var scheme = Scheme(dumbbell(), dumbbell().all_two_way())
  scheme.complete([1, 0, 1, 1, 1, 1, 1], (_, street) => street != 1)
  expect scheme.flows[..3] == [:backward, :backward, :backward]
}

test "two streets that point at the same corner are refused" {
  flows: List<Flow> = [:forward, :backward, :both, :both, :both, :both, :both]
  expect Scheme(dumbbell(), flows) fails Trapped {
    district: [false, true, false, false, false, false],
  }
}

test "any connected town can be completed" (
  extra: List<(Junction, Junction, Flow)>,
  prefers_forward: Bool,
) {
  spine: List<(Size, Size)> = [(0, 1), (1, 2), (2, 3), (3, 4), (4, 5)]
  network = network_of(6, spine + extra.map(((from, to, _)) => (from, to)))
  wishes = List.filled(5, Flow.both) + extra.map(((_, _, flow)) => flow)
  var scheme = Scheme(network, wishes)
  scheme.complete(List.filled(wishes.size, 0), (_, _) => prefers_forward)
  expect is_connected(network, scheme.flows)

  for street, flow in scheme.flows {
    var others = network.streets
    _ = others.remove(street)
    without = Network.new(6, others) else panic("the junctions are the same")
    expect (flow == :both) == not is_connected(without, without.all_two_way())
    expect is_only_link_by_trial(network, street) == (flow == :both)
    expect wishes[street] == :both or flow == wishes[street]
  }
}
