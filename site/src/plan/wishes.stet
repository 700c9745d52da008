// The strokes that stand, and how a new stroke changes them.
import ../rules/network { Flow, Lane, Network }
import ../rules/traps { is_trap }

pub type Author = you | neighbor

pub data Wish { lane: Lane, author: Author }

// No street has two wishes.
pub spec fn are_distinct(wishes: [Wish]) -> Bool {
  every later in 0..wishes.size {
    every earlier in 0..later { wishes[earlier].lane.street != wishes[later].lane.street }
  }
}

// Each wished-for street is one-way, in the direction that was asked for.
pub spec fn is_honored(wishes: [Wish], flows: [Flow]) -> Bool {
  every wish in wishes {
    wish.lane.street < flows.size and flows[wish.lane.street] == wish.lane.flow()
  }
}

// Whether a wish stands once `author` has stroked `lanes`. An earlier wish stands if it's yours,
// and you haven't just stroked its street again. A new one stands unless it's a neighbor's for a
// street of yours. If a stroke runs along a street twice, its last pass counts.
pub spec fn stands(wish: Wish, earlier: [Wish], lanes: [Lane], author: Author) -> Bool {
  street = wish.lane.street
  is_kept = earlier.has(wish)
    and wish.author == :you
    and (author == :neighbor or every lane in lanes { lane.street != street })
  is_new = wish.author == author
    and is_last_pass(wish.lane, lanes)
    and (author == :you
      or every other in earlier { other.author != :you or other.lane.street != street })
  is_kept or is_new
}

pub spec fn is_last_pass(lane: Lane, lanes: [Lane]) -> Bool {
  any i in 0..lanes.size {
    lanes[i] == lane and every later in i + 1..lanes.size { lanes[later].street != lane.street }
  }
}

// A stroke that only runs one way along a street has that for its last pass.
pub proof fn only_pass_is_last(lane: Lane, lanes: [Lane]) {
  require lanes.has(lane) and every other in lanes { other.street != lane.street or other == lane }
  claim is_last_pass(lane, lanes)

  if lanes[lanes.size - 1] != lane { only_pass_is_last(lane, lanes[..lanes.size - 1]) }
}

// The flows obey the stroke, and whichever of your earlier strokes it leaves standing.
pub spec fn grants(flows: [Flow], earlier: [Wish], lanes: [Lane], author: Author) -> Bool {
  every wish: Wish {
    if stands(wish, earlier, lanes, author) {
      wish.lane.street < flows.size and flows[wish.lane.street] == wish.lane.flow()
    }
  }
}

// The district is a trap under any flows at all that would grant the stroke.
pub spec fn is_trapped_by(
  network: Network,
  district: [Bool],
  earlier: [Wish],
  lanes: [Lane],
  author: Author,
) -> Bool {
  every flows: List<Flow> {
    if flows.size == network.streets.size and grants(flows, earlier, lanes, author) {
      is_trap(network, flows, district)
    }
  }
}

pub fn after_stroke(earlier: [Wish], lanes: [Lane], author: Author) -> List<Wish> {
  proved require are_distinct(earlier)
  claim are_distinct(result)
  claim every wish: Wish { result.has(wish) == stands(wish, earlier, lanes, author) }

  var wishes = earlier.filter(wish => wish.author == :you)
  for lane in lanes {
    is_yours = earlier.any(wish => wish.author == :you and wish.lane.street == lane.street)
    if author == :neighbor and is_yours { continue }
    wishes = without(wishes, lane.street) + [Wish { lane, author }]
  }

  wishes
}

pub fn without(wishes: [Wish], street: Size) -> List<Wish> {
  wishes.filter(wish => wish.lane.street != street)
}

// Every street that nobody has wished for is two-way.
pub fn flows_for(network: Network, wishes: [Wish]) -> List<Flow> {
  proved require are_distinct(wishes)
  claim result.size == network.streets.size and is_honored(wishes, result)
  claim every street, flow in result {
    flow == :both or wishes.any(wish => wish.lane.street == street)
  }

  var flows = network.all_two_way()
  for wish in wishes { flows[wish.lane.street] = wish.lane.flow() }

  flows
}

// The flows trap just the districts that the stroke is bound to.
pub spec fn traps_as_stroked(
  network: Network,
  flows: [Flow],
  earlier: [Wish],
  lanes: [Lane],
  author: Author,
) -> Bool {
  flows.size == network.streets.size and every district: List<Bool> {
    is_trap(network, flows, district) == is_trapped_by(network, district, earlier, lanes, author)
  }
}

// The flows that would grant a stroke and close no other lane. What they trap, any others would.
pub fn loosest_flows(
  network: Network,
  earlier: [Wish],
  lanes: [Lane],
  author: Author,
) -> List<Flow> {
  proved require are_distinct(earlier)
  claim traps_as_stroked(network, result, earlier, lanes, author)

  flows_for(network, after_stroke(earlier, lanes, author))
}
