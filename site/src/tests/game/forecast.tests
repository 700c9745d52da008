// The forecast, in the game: how it compares with what finishing the stroke then does.
import random
import ../../game { Game }
import ../../plan/council { Plan }
import ../../plan/effects { Effects }
import ../../rules/network { Lane }
import ../helpers/first_town { after_street_9, against_arrow, west_lane }
import ../helpers/steps { Picks, Step, Steps, lanes_for, take_step }

fn effects_of(game: Game, lane: Lane) -> Effects {
  :granted(effects) = game.forecast([lane]) else panic("it should be granted")
  effects
}

test "from two-way, street 9 would turn 168 others, and every house would lose" {
  effects = effects_of(Game(1), west_lane)
  expect (effects.turned.size, effects.gainers, effects.losers) == (168, 0, 1268)
  expect effects.before.average_detour() == 0 < effects.after.average_detour() <= 533
}

test "after street 9, stroking it again would do nothing, and the isle's ring would turn alone" {
  game = after_street_9()
  lane = each(west_lane, against_arrow(game.council, 160))
  others: List<Size> = if lane == west_lane { [] } else { [161, 162, 163] }
  effects = effects_of(game, lane)
  expect effects.turned == others.map(street => against_arrow(game.council, street))
  expect (effects.gainers, effects.losers) == (0, 0) and effects.worst_hit is none
  expect effects.after.average_detour() == game.council.plan.average_detour()
}

test "of the houses that lose most, the first in the town's list is named" {
  game = after_street_9()
  effects = effects_of(game, against_arrow(game.council, 20))
  losses = List.filled_by(1268, i => effects.after.detours[i] - effects.before.detours[i])
  tied = List.filled_by(1268, house => house).filter(i => losses[i] == losses.max())
  expect tied.size > 1 and effects.worst_hit == tied[0]
}

// A plain model of the effects. A street turns if its direction changes and it wasn't stroked. A
// house gains or loses if its detour changes by 10 m or more, and the first to lose most is named.
fn expect_effects(effects: Effects, before: Plan, after: Plan, stroked: [Lane]) {
  var turned = List<Lane>(), gainers = 0, losers = 0, worst: Size? = none, most = 0
  for street, flow in after.routes.scheme.flows {
    if flow == before.routes.scheme.flows[street] { continue }
    expect flow != :both
    if not stroked.any(lane => lane.street == street) {
      turned.push(Lane { street, is_forward: flow == :forward })
    }
  }

  for house, detour in after.detours {
    if before.detours[house] - detour >= 10 { gainers += 1 }
    loss = detour - before.detours[house]
    if loss >= 10 { losers += 1 }
    if loss >= 10 and loss > most { (worst, most) = (house, loss) }
  }

  expect effects.before == before and effects.after == after and effects.turned == turned
  expect effects.gainers == gainers and effects.losers == losers and effects.worst_hit == worst
}

fn forecast_and_finish(edit game: Game, lanes: [Lane]) {
  (forecast, before) = (game.forecast(lanes), copy game.council.plan)
  refusal = game.propose(lanes, :you)
  match forecast {
    :refused(foreseen) => expect refusal == foreseen and game.council.plan == before
    :granted(effects) => {
      expect refusal is none
      expect_effects(effects, before, game.council.plan, lanes)
    }
  }
}

test "in any town, and after anything, finishing a stroke does just what was forecast" (
  seed: u16,
  steps: Steps,
  last: Picks,
) {
  set_time_limit(240s)
  var game = Game(seed), rng = random.new(seed)
  for step in steps + [Step.stroke(last)] {
    match step {
      :stroke(picks) => forecast_and_finish(edit game, lanes_for(game, picks))
      else => take_step(edit game, step, edit rng)
    }
  }
}
