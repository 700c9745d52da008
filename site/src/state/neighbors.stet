// When the neighbors speak up. They keep the town changing for someone who only watches, until that
// person joins in.
import random { Rng }
import ../game { Game }
import ../plan/petition { Petition }

// The seconds from one neighbor's stroke to the next.
const patience: F32 = 20

// What you're doing while they wait.
pub type Activity = stroking | visiting | watching

// `quiet_since` is their clock, which goes by the game's time.
pub type Neighbors { pub readonly do_argue: Bool, rng: Rng, quiet_since: F32 = 0 }

pub fn Neighbors.new() -> Neighbors { Neighbors { do_argue: true, rng: random.new(1) } }

// Only their clock starts afresh.
pub fn Neighbors.in_new_town(self) -> Neighbors { Neighbors { do_argue: @do_argue, rng: @rng } }

pub fn Neighbors.quiet(edit self) { @do_argue = false }

// The first of them speaks up at once.
pub fn Neighbors.stir_up(edit self, game: Game) {
  (@do_argue, @quiet_since) = (true, game.time() - patience)
}

// Returns what one of them asks for, if it's time. The game has just moved on by these `seconds`.
pub fn Neighbors.tick(edit self, game: Game, seconds: F32, you: Activity) -> Petition? {
  // Nobody runs out of patience while you hold a stroke, or they'd speak the moment it was dropped.
  if you == :stroking { @quiet_since += seconds }
  if not @do_argue or you != :watching or game.time() < @quiet_since + patience { return none }

  @quiet_since = game.time()
  petition.raise(game.town, game.council, edit @rng)
}
