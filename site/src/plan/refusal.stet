// Why a stroke was refused, in terms of streets and doors.
import ../rules/network { Lane }
import ../town/town { Town }

pub type Plight = no_way_out | no_way_in

// `is_stranded` says of each street whether it's in the district, or runs to or from it.
pub data Refusal { lanes: List<Lane>, plight: Plight, is_stranded: List<Bool>, door_count: Int }

// The stranded streets are those that touch the trap if there's no way out, or the rest of the town
// if there's no way in.
pub spec fn Refusal.tells_of(self, town: Town, trap: [Bool]) -> Bool {
  streets = town.network.streets
  @is_stranded.size == streets.size
    and trap.size == town.network.junction_count
    and (every i, street in streets {
      @is_stranded[i] == match @plight {
        :no_way_out => trap[street.from] or trap[street.to]
        :no_way_in => not trap[street.from] or not trap[street.to]
      }
    })
}

// Either every street of the trap is stranded, or every street of the rest of the town, which
// nobody could enter.
pub spec fn Refusal.shows(self, town: Town, trap: [Bool]) -> Bool {
  streets = town.network.streets
  (every i, street in streets {
    if trap[street.from] or trap[street.to] { @is_stranded[i] }
  })
    or (every i, street in streets {
      if not trap[street.from] or not trap[street.to] { @is_stranded[i] }
    })
}

// If nobody could leave `trap`, then nobody could enter the rest of the town. People think of the
// smaller of the two as the district that's cut off.
pub fn Refusal.new(town: Town, lanes: [Lane], trap: [Bool]) -> Refusal {
  require trap.size == town.network.junction_count
  claim result.lanes == lanes and result.tells_of(town, trap)
  claim (result.plight == :no_way_out)
    == (trap.count(is_in => is_in) <= trap.count(is_in => not is_in))
  claim result.door_count == town.houses.count(house => result.is_stranded[house.door.street])

  is_trap_smaller = trap.count(is_inside => is_inside) * 2 <= trap.size
  is_stranded = town.network.streets.map(
    street => trap[street.from] == is_trap_smaller or trap[street.to] == is_trap_smaller
  )
  Refusal {
    lanes,
    plight: if is_trap_smaller { :no_way_out } else { :no_way_in },
    door_count: town.houses.count(house => is_stranded[house.door.street]),
    is_stranded,
  }
}

pub fn Refusal.explanation(self) -> Text {
  who = if @door_count == 0 { "a corner" } else { @door_count.with_noun("house", "houses")[..] }
  match @plight {
    :no_way_out => "Refused: that would leave {who} with no way out."
    :no_way_in => "Refused: that would leave {who} with no way in."
  }
}
