import ../traffic/routes { Routes }

fn total_distance(town: Town, scheme: Scheme) -> Int {
  ways = Routes(scheme)
  doors = town.houses.chunks(40).map(row => row[0].door)
  doors.sum(home => doors.sum(errand => ways.round_trip(home, errand)))
}

test "the planner's detours are at least a quarter shorter than a careless scheme's" {
  town = Town(each(1, 2, 3))
  two_way = Scheme(town.network, town.network.all_two_way())
  var planned = copy two_way, careless = copy two_way
  Planner(town).complete(edit planned, two_way.flows)
  careless.complete(List.filled(town.roads.size, 0), (_, street) => street % 2 == 0)

  usual = total_distance(town, two_way)
  expect (total_distance(town, planned) - usual) * 4 < (total_distance(town, careless) - usual) * 3
}

test "each street is in one avenue, whose lanes run end to end" {
  town = Town(1)
  found = avenues.find(town)
  streets = found.flat_map(avenue => avenue.map(lane => Int(lane.street)))
  expect streets.sorted() == List.filled_by(town.roads.size, street => Int(street))
  expect found[0].size > 8
  for avenue in found {
    for i in 1..avenue.size {
      expect town.network.end_of(avenue[i - 1]) == town.network.start_of(avenue[i])
    }
  }
}
