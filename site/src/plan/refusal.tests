import ../rules/scheme { Trapped }
import ./council { Council }

fn refusal_of(town: Town, lanes: [Lane]) -> Refusal? {
  var council = Council(town)
  council.grant(town, lanes, :you) catch Trapped(trapped) {
    return Refusal(town, lanes, trapped.district)
  }

  none
}

test "the isle is what's cut off, whichever way its bridge is stroked" {
  town = Town(1)
  bridge = town.roads.find_last_where(road => road.is_bridge) else panic("the isle has a bridge")
  onto_isle = Lane { street: bridge, is_forward: true }
  islanders = town.houses.count(
    house => house.plot.center.length() < 90 and bridge - 5 < house.door.street < bridge
  )
  expect islanders > 10
  expect refusal_of(town, [onto_isle])?.explanation()
    == "Refused: that would leave {islanders} houses with no way out."
  expect refusal_of(town, [onto_isle.reversed()])?.explanation()
    == "Refused: that would leave {islanders} houses with no way in."
}

test "pointing every street at one crossroads strands just those streets" {
  town = Town(1)
  junction = town.network.streets[9].to
  inward = town.network.lanes().filter(lane => town.network.end_of(lane) == junction)
  refusal = refusal_of(town, inward) else panic("it should be refused")
  expect refusal.plight == :no_way_out and refusal.is_stranded.count(is_in => is_in) == inward.size
  expect inward.all(lane => refusal.is_stranded[lane.street])
}
