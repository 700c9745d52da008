// One town, with its plan and its traffic. It needs no GPU, so nothing in it is lost with one.
import shading { Vec2, smoothstep }
import ./paint/cars { Sprite }
import ./plan/council { Author, Council, Plan }
import ./rules/network { Lane }
import ./town/town { Town }
import ./traffic/traffic { Traffic, ticks_a_second }

// A new plan holds everywhere at once, but it's shown spreading at this many meters a second.
const ripple_speed: F32 = 620

// The latest change of plan, with where and when it began.
pub data Change { before: Plan, origin: Vec2, time: F32 }

pub type Game {
  pub readonly town: Town,
  pub readonly council: Council,
  pub readonly traffic: Traffic,
  pub readonly sprites: List<Sprite>,
  pub readonly change: Change,
  ticks: Int = 0,
}

pub fn Game.new(seed: Int) -> Game {
  town = Town(seed)
  council = Council(town)
  traffic = Traffic(town, council.plan.routes)
  change = Change { before: council.plan, origin: Vec2.zero(), time: -100 }
  Game { sprites: cars.sprites(town, traffic), town, council, traffic, change }
}

// The seconds since the game began.
pub fn Game.time(self) -> F32 { F32(@ticks) / F32(ticks_a_second) }

pub fn Game.tick(edit self) {
  @ticks += 1
  routes = @council.plan.routes
  @traffic.tick(@town, routes)
  for i, car in @traffic.fleet.cars {
    @sprites[i].follow(@town, routes.scheme.flows, car, @traffic.drivers[i])
  }
}

// Asks the council for these directions.
pub fn Game.propose(edit self, lanes: [Lane], author: Author) {
  last = lanes.last() else return
  before = copy @council.plan
  @council.grant(@town, lanes, author) catch _ { return }
  @change = Change { before, origin: @town.pose(last, 0.5).at, time: @time() }
}

// Gives up the wish for a street. Returns false if there's none.
pub fn Game.withdraw(edit self, street: Size) -> Bool {
  wish = @council.plan.wishes.first_where(wish => wish.lane.street == street) else return false
  @change = Change { before: @council.plan, origin: @town.pose(wish.lane, 0.5).at, time: @time() }
  @council.withdraw(@town, street)
  true
}

// How far the latest change has got at a place, from 0 to 1.
pub fn Game.progress_at(self, at: Vec2) -> F32 {
  smoothstep(0, 0.7, @time() - @change.time - (at - @change.origin).length() / ripple_speed)
}
