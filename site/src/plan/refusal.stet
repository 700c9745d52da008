// Why a stroke was refused, in terms of streets and doors.
import ../rules/network { Flow, Lane, Network, Street }
import ../rules/traps { cut_off_from, is_trap, reached_from }
import ../town/town { Town }

pub table Plight | words: Str {
  no_way_out     | "no way out"
  no_way_in      | "no way in"
}

// `plights` says of each street how it would be cut off, if it would.
pub data Refusal { lanes: List<Lane>, plights: List<Plight?> }

pub fn Refusal.is_stranded(self, street: Size) -> Bool { @plights[street] is not none }

// A street that touches a trap has no way out, and one that touches the rest of the town has no way
// in.
pub spec fn suffers(street: Street, plight: Plight, trap: [Bool]) -> Bool {
  match plight {
    :no_way_out => trap[street.from] or trap[street.to]
    :no_way_in => not trap[street.from] or not trap[street.to]
  }
}

// Every street of the trap is stranded, or else every street of the rest of the town is.
pub spec fn Refusal.shows(self, network: Network, trap: [Bool]) -> Bool {
  any plight: Plight {
    every i, street in network.streets {
      if suffers(street, plight, trap) { @is_stranded(i) }
    }
  }
}

// One stroke can cut off several districts. People think of the largest part that still hangs
// together as the town, and of all the rest as what's cut off.
pub fn Refusal.new(network: Network, lanes: [Lane], flows: [Flow]) -> Refusal {
  require flows.size == network.streets.size
  claim result.lanes == lanes and result.plights.size == network.streets.size
  claim every trap: List<Bool> {
    if is_trap(network, flows, trap) { result.shows(network, trap) }
  }

  claim every i, street in network.streets {
    if result.plights[i] is some(plight) {
      any trap: List<Bool> {
        is_trap(network, flows, trap) and suffers(street, plight, trap)
      }
    }
  }

  heart = heart_of(network, flows)
  (shut_in, reached) = (cut_off_from(network, flows, heart), reached_from(network, flows, heart))
  plights = network.streets.map(street => {
    if shut_in[street.from] or shut_in[street.to] {
      some(Plight.no_way_out)
    } else if not reached[street.from] or not reached[street.to] {
      some(Plight.no_way_in)
    } else {
      none
    }
  })

  Refusal { lanes, plights }
}

// The junction from which a car could get to the most others and back.
fn heart_of(network: Network, flows: [Flow]) -> Size {
  require flows.size == network.streets.size
  claim result < network.junction_count

  junctions = List.filled_by(network.junction_count, junction => junction)
  junctions.max_by(junction => {
    (shut_in, reached) =
      (cut_off_from(network, flows, junction), reached_from(network, flows, junction))
    junctions.count(other => reached[other] and not shut_in[other])
  }) else panic("a network has a junction")
}

pub fn Refusal.explanation(self, town: Town) -> Text {
  harms = Plight.all.filter(plight => @plights.has(plight)).map(plight => {
    doors = town.houses.count(house => @plights[house.door.street] == plight)
    who = if doors == 0 { "a corner" } else { doors.with_noun("house", "houses")[..] }
    "{who} with {plight.words}"
  })

  "Refused: that would leave {harms.join(", and ")}."
}
