// The streets of the first town that the tests know by name, and the games that they start from.
import ../../game { Game }
import ../../plan/council { Council }
import ../../rules/network { Lane }
import ../../rules/samples { forward }
import ../../town/town { Town }

// It's street 9, in the west of the town, and isn't the only link to anywhere.
pub const west_lane = forward(9)

// These are the only links to the isle, to the castle, and to the hamlet, which has the mill.
pub const isle_bridge: Size = 164
pub const onto_isle = forward(isle_bridge)
pub const to_castle = forward(170)
pub const to_hamlet = forward(177)

// It has another number in other towns.
pub fn isle_bridge_of(town: Town) -> Size {
  town.roads.find_last_where(road => road.is_bridge) else panic("a town has an isle")
}

expect isle_bridge_of(Town(1)) == isle_bridge

// The lane that runs against a one-way street's arrow.
pub fn against_arrow(council: Council, street: Size) -> Lane {
  Lane { street, is_forward: council.plan.routes.scheme.flows[street] == :backward }
}

// The game that the page should have after this long, if nobody touches it.
pub fn game_after(seconds: F64) -> Game {
  var game = Game(1)
  while F64(game.time()) < seconds { game.tick() }
  game
}

// The game once you've stroked the west lane, this long after the page opened.
pub fn after_street_9(seconds: F64 = 0.0) -> Game {
  var game = game_after(seconds)
  game.propose([west_lane], :you)
  game
}
