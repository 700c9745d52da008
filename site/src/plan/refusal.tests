import ../game { Game }
import ../rules/samples { Junction, network_of, reaches }
import ../tests/helpers/first_town { isle_bridge, onto_isle }

fn refusal_of(town: Town, lanes: [Lane]) -> Refusal? {
  var game = Game(town.seed)
  game.propose(lanes, :you)
}

test "the isle is what's cut off, whichever way its bridge is stroked" {
  town = Town(1)
  islanders = town.houses.count(
    house => house.plot.center.length() < 90 and isle_bridge - 5 < house.door.street < isle_bridge
  )
  expect islanders > 10
  expect refusal_of(town, [onto_isle])?.explanation(town)
    == "Refused: that would leave {islanders} houses with no way out."
  expect refusal_of(town, [onto_isle.reversed()])?.explanation(town)
    == "Refused: that would leave {islanders} houses with no way in."
}

test "pointing every street at one crossroads strands just those streets" {
  town = Town(1)
  junction = town.network.streets[9].to
  inward = town.network.lanes().filter(lane => town.network.end_of(lane) == junction)
  refusal = refusal_of(town, inward) else panic("it should be refused")
  expect refusal.plights.count(plight => plight is not none) == inward.size
  expect inward.all(lane => refusal.plights[lane.street] == Plight.no_way_out)
}

test "in any small town, what's stranded is all but a largest part that hangs together" (
  streets: List<(Junction, Junction, Flow)>,
) {
  network = network_of(6, streets.map(((from, to, _)) => (from, to)))
  flows = streets.map(((_, _, flow)) => flow)
  (refusal, ways) = (Refusal(network, [], flows), reaches(network, flows))
  junctions = List.filled_by(6, junction => junction)
  sizes = junctions.map(one => junctions.count(other => ways[one][other] and ways[other][one]))
  expect junctions.any(heart => {
    sizes[heart] == sizes.max()
      and refusal.plights == network.streets.map(street => {
        if not (ways[street.from][heart] and ways[street.to][heart]) {
          some(Plight.no_way_out)
        } else if not (ways[heart][street.from] and ways[heart][street.to]) {
          some(Plight.no_way_in)
        } else {
          none
        }
      })
  })
}

test "a stroke onto the isle lights up the isle and its bridge, and the rest stays dark" {
  town = Town(1)
  refusal = refusal_of(town, [onto_isle]) else panic("it's a trap")
  expect refusal.explanation(town) == "Refused: that would leave 23 houses with no way out."

  // The isle's loop is the four streets before its bridge.
  for street in 0..town.roads.size {
    expect refusal.is_stranded(street) == (160 <= street <= isle_bridge)
  }
}
