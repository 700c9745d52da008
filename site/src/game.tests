import random
import ./plan/petition

test "town after town survives its neighbors, undoing and clearing, and keeps its cars" {
  set_time_limit(120s)
  var game = Game(each(1..=40)), rng = random.new(3)
  for round in 0..4 {
    if petition.raise(game.town, game.council, edit rng) is some(asked) {
      game.propose(asked.lanes, :neighbor)
    }

    if round == 1 { game.undo() }
    if round == 2 { game.withdraw_all() }
    for _ in 0..60 { game.tick() }
  }

  expect game.sprites.size == traffic.car_count
  expect game.sprites.all(car => game.town.street_near(car.at, 6) is not none)
}
