// Why a stroke was refused, in terms of streets and doors.
import ../rules/network { Flow, Lane, Network, Street }
import ../rules/traps { cut_off_from, is_trap, reached_from }
import ../town/town { Town }

pub table Plight | words: Str {
  no_way_out     | "no way out"
  no_way_in      | "no way in"
}

// `plights` says of each street how it would be cut off, if it would.
pub data Refusal { lanes: List<Lane>, plights: List<Plight?> }

pub fn Refusal.is_stranded(self, street: Size) -> Bool { @plights[street] is not none }

// A street that touches a trap has no way out, and one that touches the rest of the town has no way
// in.
pub spec fn suffers(street: Street, plight: Plight, trap: [Bool]) -> Bool {
  match plight {
    :no_way_out => trap[street.from] or trap[street.to]
    :no_way_in => not trap[street.from] or not trap[street.to]
  }
}

// Every street of the trap is stranded, or else every street of the rest of the town is.
pub spec fn Refusal.shows(self, network: Network, trap: [Bool]) -> Bool {
  any plight: Plight {
    every i, street in network.streets {
      if suffers(street, plight, trap) { @is_stranded(i) }
    }
  }
}

// A car could get from any of the part's junctions to any other, since no trap has just one of
// them.
spec fn hangs_together(network: Network, flows: [Flow], part: [Bool]) -> Bool {
  part.size == network.junction_count and every trap: List<Bool> {
    if is_trap(network, flows, trap) {
      every one in 0..part.size {
        every other in 0..part.size {
          if part[one] and part[other] { trap[one] == trap[other] }
        }
      }
    }
  }
}

spec fn is_largest_part(network: Network, flows: [Flow], part: [Bool]) -> Bool {
  hangs_together(network, flows, part) and every other: List<Bool> {
    if hangs_together(network, flows, other) { other.count(it => it) <= part.count(it => it) }
  }
}

// No car could get to the part from one of the street's ends.
spec fn is_shut_off(network: Network, flows: [Flow], street: Street, part: [Bool]) -> Bool {
  any trap: List<Bool> {
    is_trap(network, flows, trap)
      and suffers(street, :no_way_out, trap)
      and every junction in 0..part.size { not (part[junction] and trap[junction]) }
  }
}

// The streets that stay dark are just those within one largest part. Each of the others has no way
// out if it's shut off from that part, and otherwise no way in.
pub spec fn Refusal.spares_a_largest_part(self, network: Network, flows: [Flow]) -> Bool {
  any part: List<Bool> {
    is_largest_part(network, flows, part) and every i, street in network.streets {
      @is_stranded(i) == not (part[street.from] and part[street.to])
        and (@plights[i] == Plight.no_way_out) == is_shut_off(network, flows, street, part)
    }
  }
}

// One stroke can cut off several districts. People think of the largest part that still hangs
// together as the town, and of all the rest as what's cut off.
pub fn Refusal.new(network: Network, lanes: [Lane], flows: [Flow]) -> Refusal {
  require flows.size == network.streets.size
  claim result.lanes == lanes and result.plights.size == network.streets.size
  claim every trap: List<Bool> {
    if is_trap(network, flows, trap) { result.shows(network, trap) }
  }

  claim every i, street in network.streets {
    if result.plights[i] is some(plight) {
      any trap: List<Bool> {
        is_trap(network, flows, trap) and suffers(street, plight, trap)
      }
    }
  }

  claim result.spares_a_largest_part(network, flows)

  heart = heart_of(network, flows)
  (shut_in, reached) = (cut_off_from(network, flows, heart), reached_from(network, flows, heart))
  plights = network.streets.map(street => {
    if shut_in[street.from] or shut_in[street.to] {
      some(Plight.no_way_out)
    } else if not reached[street.from] or not reached[street.to] {
      some(Plight.no_way_in)
    } else {
      none
    }
  })

  spec part = part_around(network, flows, heart)
  prove every i, street in network.streets {
    (plights[i] is not none) == not (part[street.from] and part[street.to])
  }

  Refusal { lanes, plights }
}

// The junction from which a car could get to the most others and back.
fn heart_of(network: Network, flows: [Flow]) -> Size {
  require flows.size == network.streets.size
  claim result < network.junction_count
  claim is_largest_part(network, flows, part_around(network, flows, result))

  junctions = List.filled_by(network.junction_count, junction => junction)
  heart = junctions.max_by(junction => part_around(network, flows, junction).count(it => it))
    else panic("a network has a junction")

  // Any part that hangs together is within the part around one of its junctions.
  spec most = part_around(network, flows, heart).count(it => it)
  prove every other: List<Bool> {
    if hangs_together(network, flows, other) { other.count(it => it) <= most }
  } by {
    if hangs_together(network, flows, other) and other.find(true) is some(junction) {
      prove junctions[junction] == junction
      has_no_more(other, part_around(network, flows, junction))
    }
  }

  heart
}

// The junctions that a car could get to from this one, and back from.
fn part_around(network: Network, flows: [Flow], junction: Size) -> List<Bool> {
  require flows.size == network.streets.size and junction < network.junction_count
  claim hangs_together(network, flows, result) and result[junction]
  claim every other: List<Bool> {
    if hangs_together(network, flows, other) and other[junction] { is_within(other, result) }
  }

  (shut_in, reached) =
    (cut_off_from(network, flows, junction), reached_from(network, flows, junction))
  List.filled_by(network.junction_count, other => reached[other] and not shut_in[other])
}

spec fn is_within(part: [Bool], whole: [Bool]) -> Bool {
  part.size == whole.size and every i in 0..part.size {
    if part[i] { whole[i] }
  }
}

proof fn has_no_more(part: [Bool], whole: [Bool]) {
  require is_within(part, whole)
  claim part.count(it => it) <= whole.count(it => it)

  if part.size > 0 { has_no_more(part[..part.size - 1], whole[..part.size - 1]) }
}

// One of the things that a notice tells of.
data Harm { plight: Plight, doors: Size }

// The notice tells of each plight that a street would have, and counts just the houses that have
// it.
pub spec fn Refusal.is_told_by(self, town: Town, verdict: Str, notice: Str) -> Bool {
  any harms: List<Harm> {
    notice == in_words(verdict, harms)
      and (every plight: Plight {
        harms.any(harm => harm.plight == plight) == @plights.has(plight)
      })
      and every harm in harms {
        harm.doors == town.houses.count(house => @plights[house.door.street] == harm.plight)
      }
  }
}

pub fn Refusal.explanation(self, town: Town, verdict: Str = "Refused") -> Text {
  claim @is_told_by(town, verdict, result)

  harms = Plight.all.filter(plight => @plights.has(plight)).map(plight => {
    doors = town.houses.count(house => @plights[house.door.street] == plight)
    Harm { plight, doors }
  })

  in_words(verdict, harms)
}

fn in_words(verdict: Str, harms: [Harm]) -> Text {
  phrases = harms.map(harm => {
    who = if harm.doors == 0 { "a corner" } else { harm.doors.with_noun("house", "houses")[..] }
    "{who} with {harm.plight.words}"
  })

  "{verdict}: that would leave {phrases.join(", and ")}."
}
