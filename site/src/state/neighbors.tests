// The seconds until one of them speaks, while you only watch.
fn seconds_to_speak(edit neighbors: Neighbors, edit game: Game) -> F32 {
  start = game.time()
  loop {
    game.tick()
    if neighbors.tick(game, 0, :watching) is not none { return (game.time() - start).round() }
  }
}

test "a new town gets twenty seconds of peace, even if the neighbors were about to speak" {
  var neighbors = Neighbors(), game = Game(1)
  expect seconds_to_speak(edit neighbors, edit game) == 20
  neighbors.stir_up(game)
  expect seconds_to_speak(edit neighbors, edit game) == 0

  neighbors.stir_up(game)
  (neighbors, game) = (neighbors.in_new_town(), Game(2))
  expect seconds_to_speak(edit neighbors, edit game) == 20
}
