// Generated steps, for the tests of what has to hold in any town and after anything.
import random { Rng }
import ../../game { Game }
import ../../plan/grievance { Grievance }
import ../../plan/petition
import ../../rules/network { Lane }
import ./first_town { west_lane }

// Most picks are of a few streets that meet, so that strokes often overlap or add up to a trap.
pub type Pick = near(u8) | anywhere(u8)
pub type Picks = List<(Pick, Bool)> where 1 <= it.size <= 4

pub type Step = stroke(Picks) | side(u16) | neighbor | tap(u8) | clear | undo
pub type Steps = List<Step> where it.size <= 10

pub fn lanes_for(game: Game, picks: Picks) -> List<Lane> {
  network = game.town.network
  meeting = network.lanes().filter(lane => network.end_of(lane) == network.end_of(west_lane))
  picks.map(((pick, is_forward)) => match pick {
    :near(i) => Lane { street: meeting[Int(i) % meeting.size].street, is_forward }
    :anywhere(i) => Lane { street: Int(i) % network.streets.size, is_forward }
  })
}

pub fn house_for(game: Game, pick: u16) -> Size { Int(pick) * 31 % game.town.houses.size }

pub fn hear_neighbor(edit game: Game, edit rng: Rng) {
  asked = petition.raise(game.town, game.council, edit rng) else return
  game.propose(asked.lanes, :neighbor)
}

pub fn take_step(edit game: Game, step: Step, edit rng: Rng) {
  match step {
    :stroke(picks) => game.propose(lanes_for(game, picks), :you)
    :side(pick) => _ = game.take_side(Grievance(game.town, game.council, house_for(game, pick)))
    :neighbor => hear_neighbor(edit game, edit rng)
    :tap(pick) => {
      wishes = copy game.council.plan.wishes
      if not wishes.is_empty() { _ = game.let_go(wishes[Int(pick) % wishes.size].lane.street) }
    }
    :clear => game.let_all_go()
    :undo => game.undo()
  }
}
