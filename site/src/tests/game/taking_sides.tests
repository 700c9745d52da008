// Taking a household's side, in the game.
import random
import ../../game { Game }
import ../../plan/effects { Effects }
import ../../plan/grievance { Grievance }
import ../../plan/wishes { flows_for }
import ../../rules/network { Lane }
import ../../rules/samples { backward, forward, is_connected }
import ../helpers/first_town { after_street_9, to_hamlet, west_lane }
import ../helpers/steps { Step, Steps, house_for, take_step }

fn card_of(game: Game, house: Size) -> Grievance { Grievance(game.town, game.council, house) }

fn yours(game: Game) -> List<Lane> {
  game.council.plan.wishes.filter(wish => wish.author == :you).map(wish => wish.lane)
}

// In centimeters.
fn drive(game: Game, card: Grievance) -> Int {
  (home, door) = (game.town.houses[card.house].door, game.town.door_of(card.errand))
  game.council.plan.routes.set_off(home, door).1
}

fn effects_of_siding(edit game: Game, card: Grievance) -> Effects {
  before = copy game.council.plan
  expect game.take_side(card) is none
  Effects(before, game.council.plan, card.demands(game.town))
}

test "16 Bell Alley gets its way to the pharmacy back, until one Undo" {
  var game = after_street_9()
  card = card_of(game, 500)
  expect card.errand.name == "pharmacy" and drive(game, card) / 100 == 486

  effects = effects_of_siding(edit game, card)
  expect yours(game) == [west_lane, forward(71), backward(29), backward(61)]
  expect drive(game, card) / 100 == 110 and game.council.plan.average_detour() == 528
  expect (effects.turned.size, effects.gainers, effects.losers) == (2, 47, 585)
  expect effects.worst_hit == 447 and effects.rise(447) == 167

  game.undo()
  expect game.council.plan == effects.before and yours(game) == [west_lane]
}

test "2 Pepper Wynd's old way follows the arrows, so its streets only become yours" {
  var game = after_street_9()
  card = card_of(game, 482)
  effects = effects_of_siding(edit game, card)
  expect card.errand.name == "grocer"
  expect yours(game) == [west_lane, backward(70), backward(69), backward(68)]
  expect effects.after.routes == effects.before.routes
  expect effects.after.detours == effects.before.detours
}

test "1 Anchor Walk's old way overrules your stroke on street 9, and keeps your other one" {
  var game = after_street_9()
  game.propose([forward(160)], :you)
  card = card_of(game, 66)
  expect card.errand.name == "tavern" and drive(game, card) / 100 == 867

  effects = effects_of_siding(edit game, card)
  expect yours(game).size == 11 and yours(game)[..2] == [forward(160), backward(9)]
  expect game.council.plan.routes.scheme.flows[9] == :backward and drive(game, card) / 100 == 506
  expect (effects.before.average_detour(), effects.after.average_detour()) == (515, 567)
}

test "taking 3 Pilgrim Lane's side makes a two-way town one-way" {
  var game = Game(1)
  card = card_of(game, 540)
  expect card.errand.name == "school" and drive(game, card) / 100 == 789

  effects = effects_of_siding(edit game, card)
  expect yours(game) == List.filled_by(11, i => backward(75 - i)) and effects.turned.size == 158
  expect drive(game, card) / 100 == 789 and game.council.plan.average_detour() == 515
}

test "the only road to the mill stays two-way, and the rest of the way there becomes yours" {
  var game = Game(1)
  card = card_of(game, 500)
  way = card.way_there.map(leg => leg.lane)
  expect card.errand.name == "mill" and way.has(to_hamlet)
  expect game.forecast(way) is :refused(_)

  before = drive(game, card)
  expect game.take_side(card) is none and drive(game, card) == before
  flows = game.council.plan.routes.scheme.flows
  expect flows[to_hamlet.street] == :both
    and yours(game) == way.filter(lane => flows[lane.street] != :both)
}

test "a side is refused if it would trap a district together with your earlier strokes" {
  var game = after_street_9()
  card = card_of(game, 500)

  // All the other streets at the corner where the way ends lead into it too.
  network = copy game.town.network
  others = network.lanes()
    .filter(lane => lane.street != 61 and network.end_of(lane) == network.end_of(backward(61)))
  expect game.propose(others, :you) is none
  before = copy game.council
  refusal = game.take_side(card) else panic("it should be refused")
  expect game.council == before and game.refusal == refusal and refusal.is_stranded(61)
}

// The streets that stay two-way in any plan.
fn only_links(seed: Int) -> List<Bool> {
  var game = Game(seed)
  for lane in game.town.network.lanes() {
    if game.propose([lane], :you) is none { break }
  }

  game.council.plan.routes.scheme.flows.map(flow => flow == :both)
}

// A plain model of taking a side. The old way, apart from any only link, joins your earlier
// strokes. That's refused only if it cuts the town up, and otherwise gives back the two-way drive.
fn take_side_and_check(edit game: Game, house: Size, is_only_link: [Bool]) {
  (card, before, town) = (card_of(game, house), copy game.council.plan, copy game.town)
  (home, door) = (town.houses[house].door, town.door_of(card.errand))
  way = game.council.two_way.legs(home, door).map(leg => leg.lane)
  var wanted = town.network.all_two_way()
  for lane in yours(game) + way.filter(lane => not is_only_link[lane.street]) {
    wanted[lane.street] = lane.flow()
  }

  if game.take_side(card) is not none {
    expect not is_connected(town.network, wanted) and game.council.plan == before
    return
  }

  expect drive(game, card) == game.council.two_way.set_off(home, door).1
  expect flows_for(town.network, game.council.plan.wishes) == wanted
  expect game.council.plan.wishes.all(wish => wish.author == :you)
  var undone = copy game
  undone.undo()
  expect undone.council.plan == before
}

test "from two-way or after street 9, houses all over the town get their old drives back" {
  set_time_limit(240s)
  var game = if each(false, true) { after_street_9() } else { Game(1) }
  (start, is_only_link) = (copy game.council.plan, only_links(1))
  for house in 0..game.town.houses.size by 7 {
    take_side_and_check(edit game, house, is_only_link)
    expect game.council.plan != start
    game.undo()
  }
}

test "in any town, and after anything, a household's drive is as short as it was" (
  seed: u16,
  steps: Steps,
  last: u16,
) {
  set_time_limit(240s)
  var game = Game(seed), rng = random.new(seed)
  is_only_link = only_links(seed)
  for step in steps + [Step.side(last)] {
    match step {
      :side(pick) => take_side_and_check(edit game, house_for(game, pick), is_only_link)
      else => take_step(edit game, step, edit rng)
    }
  }
}
