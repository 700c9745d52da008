// One town, with its plan and its traffic. It needs no GPU, so nothing in it is lost with one.
import ./paint/cars { Sprite }
import ./plan/council { Council }
import ./town/town { Town }
import ./traffic/traffic { Traffic, ticks_a_second }

pub type Game {
  pub readonly town: Town,
  pub readonly council: Council,
  pub readonly traffic: Traffic,
  pub readonly sprites: List<Sprite>,
  ticks: Int = 0,
}

pub fn Game.new(seed: Int) -> Game {
  town = Town(seed)
  council = Council(town)
  traffic = Traffic(town, council.plan.routes)
  Game { sprites: cars.sprites(town, traffic), town, council, traffic }
}

// The seconds since the game began.
pub fn Game.time(self) -> F32 { F32(@ticks) / F32(ticks_a_second) }

pub fn Game.tick(edit self) {
  @ticks += 1
  routes = @council.plan.routes
  @traffic.tick(@town, routes)
  for i, car in @traffic.fleet.cars {
    @sprites[i].follow(@town, routes.scheme.flows, car, @traffic.drivers[i])
  }
}
