import random
import ./plan/petition

test "town after town survives its neighbors, undoing and clearing, and keeps its cars" {
  set_time_limit(120s)
  var game = Game(each(1..=40)), rng = random.new(3)
  for round in 0..4 {
    if petition.raise(game.town, game.council, edit rng) is some(asked) {
      game.propose(asked.lanes, :neighbor)
    }

    if round == 1 { game.undo() }
    if round == 2 { game.withdraw_all() }
    for _ in 0..60 { game.tick() }
  }

  expect game.sprites.size == traffic.car_count
  expect game.sprites.all(car => game.town.street_near(car.at, 6) is not none)
}

const west_lane = Lane { street: 9, is_forward: true }

fn run_for(edit game: Game, seconds: Int) {
  for _ in 0..seconds * ticks_a_second { game.tick() }
}

fn wrong_way_count(game: Game) -> Int {
  game.traffic.fleet.cars.count(car => not car.lane.is_open(game.council.plan.routes.scheme.flows))
}

test "a minute after each change of plan, no car is going the wrong way or blinking" {
  set_time_limit(120s)
  var game = Game(1)
  for change in 0..3 {
    match change {
      0 => game.propose([west_lane], :you)
      1 => game.propose([west_lane.reversed()], :you)
      else => game.undo()
    }

    game.tick()
    expect wrong_way_count(game) > 0
    expect game.sprites.count(car => car.hazards == 1) == wrong_way_count(game)

    run_for(edit game, 60)
    expect wrong_way_count(game) == 0 and game.sprites.all(car => car.hazards == 0)
  }
}

test "no change of plan, and no refusal, moves a car" {
  var game = Game(1)
  game.propose([west_lane], :you)
  run_for(edit game, 5)
  before = copy game
  match each("stroke", "refusal", "tap", "clear", "undo") {
    "stroke" => expect game.propose([west_lane.reversed()], :you) is none
    "refusal" => expect game.propose(lanes_into(game.town, west_lane), :you) is not none
    "tap" => expect game.withdraw(west_lane.street)
    "clear" => game.withdraw_all()
    else => game.undo()
  }

  expect game.traffic.fleet.cars.size == 420
  expect game.traffic.fleet.cars == before.traffic.fleet.cars and game.sprites == before.sprites
  expect game.traffic.drivers == before.traffic.drivers
}

// Every lane that ends where this one does.
fn lanes_into(town: Town, lane: Lane) -> List<Lane> {
  town.network.lanes().filter(other => town.network.end_of(other) == town.network.end_of(lane))
}
