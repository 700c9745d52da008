import ./game { Game }
import ./tests/helpers/first_town {
  after_street_9, against_arrow, onto_isle, to_castle, to_hamlet, west_lane,
}

test "a forecast and a finished stroke tell the same things, in different tenses" {
  game = after_street_9()
  lanes = [against_arrow(game.council, 3)]
  :granted(effects) = game.forecast(lanes) else panic("it should be granted")
  expect Report.held(lanes, :granted(effects)).sentences(game.town, 500) == [
    "Average detour would go from 515 m to 523 m.",
    "4 other streets would turn.",
    "473 houses would gain, and 581 would lose.",
    "2 Lantern Walk would lose most, by 291 m.",
    "16 Bell Alley's detour would go from 333 m to 538 m.",
  ]

  expect Report.made(effects).sentences(game.town, none) == [
    "Average detour went from 515 m to 523 m.",
    "4 other streets turned.",
    "473 houses gained, and 581 lost.",
    "2 Lantern Walk lost most, by 291 m.",
  ]
}

test "a stroke that changes nothing names nobody but the house that's being visited" {
  game = after_street_9()
  expect Report.held([west_lane], game.forecast([west_lane])).sentences(game.town, 500) == [
    "Average detour would stay at 515 m.",
    "No other street would turn.",
    "No house would gain, and none would lose.",
    "16 Bell Alley's detour would stay at 333 m.",
  ]
}

test "a stroke that would be refused gives the refusal's counts" {
  game = Game(1)
  lanes = [to_castle.reversed(), to_hamlet]
  expect Report.held(lanes, game.forecast(lanes)).sentences(game.town, 500) == [
    "Would be refused: that would leave 86 houses with no way out, and 58 houses with no way in.",
  ]
}

test "the house that's marked is the one that the sentences name, if they name one" {
  game = after_street_9()
  lanes = [against_arrow(game.council, 3)]
  :granted(effects) = game.forecast(lanes) else panic("it should be granted")
  for report in [Report.held(lanes, :granted(effects)), Report.made(effects)] {
    expect report.worst_hit().map(house => names.address_of(game.town, house)) == "2 Lantern Walk"
  }

  for lane in [west_lane, onto_isle] {
    expect Report.held([lane], game.forecast([lane])).worst_hit() is none
  }

  expect Report.dropped.worst_hit() is none
}

test counted {
  0, "house"    => "No house"
  1, "house"    => "1 house"
  1268, "house" => "1,268 houses"
}
