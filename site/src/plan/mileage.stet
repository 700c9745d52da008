// How far everybody drives under some flows, for the planner to compare its proposals by. It tries
// a hundred or so for each forecast, so this goes by junctions where a detour goes by doors.
import ../rules/network { Flow, Network }
import ../town/town { Town }

// `doors` has the number of houses on each street, and `errands` has each errand's street.
pub type Mileage { network: Network, doors: List<Int>, errands: List<Size> }

pub fn Mileage.new(town: Town) -> Mileage {
  var doors = List.filled(town.roads.size, 0)
  for house in town.houses { doors[house.door.street] += 1 }
  errands = town.errands.map(errand => town.door_of(errand).street)
  Mileage { network: town.network, doors, errands }
}

// The centimeters that it takes every house to run every errand, leaving out the streets that the
// doors are on, whose lengths are the same either way. It's none if the flows trap a district.
pub fn Mileage.under(self, flows: [Flow]) -> Int? {
  (try @from_errands(flows, is_reversed: false)) + (try @from_errands(flows, is_reversed: true))
}

data Link { to: Size, length: Int }

// The ways home. With every street reversed, they're as long as the ways out.
fn Mileage.from_errands(self, flows: [Flow], is_reversed: Bool = false) -> Int? {
  var exits = List.filled(@network.junction_count, List<Link>())
  var arrivals = List.filled(@network.junction_count, 0), ends = List<Size>()
  for i, street in @network.streets {
    is_forward = (flows[i] != :backward) != is_reversed
    (start, end) = if is_forward { (street.from, street.to) } else { (street.to, street.from) }
    exits[start].push(Link { to: end, length: street.length })
    if flows[i] == :both { exits[end].push(Link { to: start, length: street.length }) }
    arrivals[start] += @doors[i]
    ends.push(end)
  }

  var total = 0
  for errand in @errands {
    for junction, distance in distances_from(exits, ends[errand]) {
      if distance == unreached { return none }
      total += distance * arrivals[junction]
    }
  }

  total
}

const unreached = 1_000_000_000

// In a town this small, searching again from any junction that gets nearer beats keeping a heap.
fn distances_from(exits: [List<Link>], first: Size) -> List<Int> {
  var distances = List.filled(exits.size, unreached), queue: List<Size> = [first], done = 0
  distances[first] = 0
  while done < queue.size {
    junction = copy queue[done]
    for exit in exits[junction] {
      distance = distances[junction] + exit.length
      if distance < distances[exit.to] {
        distances[exit.to] = distance
        queue.push(exit.to)
      }
    }

    done += 1
  }

  distances
}
