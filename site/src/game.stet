// One town, with its plan and its traffic. It needs no GPU, so nothing in it is lost with one.
import shading { Vec2, smoothstep }
import ./paint/cars { Sprite }
import ./plan/council { Council, Plan }
import ./plan/effects { Effects }
import ./plan/ghost
import ./plan/grievance { Grievance }
import ./plan/refusal { Refusal, suffers }
import ./plan/wishes {
  Author, Wish, is_last_pass, is_trapped_by, loosest_flows, only_pass_is_last, stands,
  traps_as_stroked,
}
import ./rules/links { is_only_link }
import ./rules/network { Flow, Lane }
import ./rules/scheme { only_links_stay_two_way }
import ./town/town { Town }
import ./traffic/routes { no_open_way_is_shorter }
import ./traffic/traffic { Traffic, car_count, ticks_a_second }

part game/promises, game/proofs

// A new plan holds everywhere at once, but it's shown spreading at this many meters a second.
const ripple_speed: F32 = 620

const refusal_seconds: F32 = 3.5

// The latest change of plan, with where and when it began.
pub data Change { before: Plan, origin: Vec2, time: F32 }

// What finishing a stroke would do.
pub type Forecast = granted(Effects) | refused(Refusal)

pub type Game {
  pub readonly town: Town,
  pub readonly council: Council,
  pub readonly traffic: Traffic,
  pub readonly sprites: List<Sprite>,
  pub readonly change: Change,
  pub readonly refusal: Refusal? = none,
  refused_at: F32 = 0,
  ticks: Int = 0,
}
  // No car ever vanishes, and each has a sprite.
  claim @traffic.fleet.cars.size == @sprites.size == min(car_count, @town.houses.size)

pub fn Game.new(seed: Int) -> Game {
  town = Town(seed)
  council = Council(town)
  traffic = Traffic(town, council.plan.routes)
  change = Change { before: council.plan, origin: Vec2.zero(), time: -100 }
  Game { sprites: cars.sprites(town, traffic), town, council, traffic, change }
}

// The seconds since the game began.
pub fn Game.time(self) -> F32 { F32(@ticks) / F32(ticks_a_second) }

pub fn Game.tick(edit self) {
  spec in_force = (old @council).plan.routes.scheme
  claim identical(@town, old @town) and identical(@council, old @council)
  claim @traffic.follows_from(old @traffic, in_force)
  claim @traffic.has_got_on_since(old @traffic, in_force)
  claim @traffic.keeps_goals_of(old @traffic, @council.plan.routes)

  // A car is only ever going the wrong way on a street that it was already on.
  claim every i, car in @traffic.fleet.cars {
    car.lane.is_open(in_force.flows) or car.lane == (old @traffic).fleet.cars[i].lane
  }

  @ticks += 1
  if @time() > @refused_at + refusal_seconds { @refusal = none }

  routes = @council.plan.routes
  @traffic.tick(@town, routes)
  for i, car in @traffic.fleet.cars {
    @sprites[i].follow(@town, routes.scheme.flows, car, @traffic.drivers[i])
  }
}

// What would come of proposing these directions now, as your own.
pub fn Game.forecast(self, lanes: [Lane]) -> Forecast {
  after = @council.plan_after(@town, lanes, :you) catch _ {
    return :refused(@refusal_of(lanes, :you))
  }

  :granted(Effects(@council.plan, after, lanes))
}

fn Game.refusal_of(self, lanes: [Lane], author: Author) -> Refusal {
  Refusal(@town.network, lanes, loosest_flows(@town.network, @council.plan.wishes, lanes, author))
}

// Asks the council for these directions, and returns its refusal if there's one.
pub fn Game.propose(edit self, lanes: [Lane], author: Author) -> ignorable Refusal? {
  claim @has_cars_of(old self)
  claim @grants_all_or_nothing(old self, lanes, author, result)
  claim @refuses_only_traps(old self, lanes, author, result)
  claim @shows_who_is_cut_off(old self, lanes, author, result)
  claim @does_as_forecast(old self, lanes, author, result)
  claim @keeps_followed_arrows(old self, lanes, result)
  claim @grants_the_ghosts_stroke(old self, lanes, result)

  last = try lanes.last()
  before = copy @council.plan
  @council.grant(@town, lanes, author) catch _ {
    (@refusal, @refused_at) = (@refusal_of(lanes, author), @time())
    return copy @refusal
  }

  @begin_change(before, @town.pose(last, 0.5).at)
  none
}

// Asks for a household's old way to its errand, as a stroke of your own.
pub fn Game.take_side(edit self, grievance: Grievance) -> Refusal? {
  require @council.plan.is_for(@town)
  claim @has_cars_of(old self)
  claim if result is none and grievance.has_a_way(@town) { @has_old_way_of(grievance) }
  claim if grievance.demands(@town) returns lanes and not lanes.is_empty() {
    @grants_all_or_nothing(old self, lanes, :you, result)
      and @refuses_only_traps(old self, lanes, :you, result)
  }

  demands = grievance.demands(@town)
  verdict = @propose(demands, :you)
  proof if verdict is none and grievance.has_a_way(@town) {
    demands_open_the_old_way(self, grievance, demands)
  }

  verdict
}

// Gives up the wish for a street. Returns false if there's none.
pub fn Game.let_go(edit self, street: Size) -> Bool {
  spec earlier = (old @council).plan.wishes
  claim @has_cars_of(old self)
  claim result == earlier.any(wish => wish.lane.street == street)
  claim @council.plan.wishes == earlier.filter(wish => wish.lane.street != street)
  claim if result { @has_left_plan_of(old self) } else { identical(self, old self) }

  wish = @council.plan.wishes.first_where(wish => wish.lane.street == street) else return false
  @begin_change(@council.plan, @town.pose(wish.lane, 0.5).at)
  @council.let_go(@town, street)
  true
}

pub fn Game.let_all_go(edit self) {
  claim @has_cars_of(old self)
  claim @council.plan.wishes.is_empty()
  claim if (old @council).plan.wishes.is_empty() {
    identical(self, old self)
  } else {
    @has_left_plan_of(old self)
  }

  if @council.plan.wishes.is_empty() { return }
  @begin_change(@council.plan, Vec2.zero())
  @council.let_all_go(@town)
}

pub fn Game.undo(edit self) {
  claim @has_cars_of(old self)
  claim if (old @council).can_undo() {
    (old @council).can_go_back_to(@council.plan) and identical(@change.before, (old @council).plan)
  } else {
    identical(self, old self)
  }

  if not @council.can_undo() { return }
  @begin_change(@council.plan, @change.origin)
  @council.undo()
}

fn Game.begin_change(edit self, take before: Plan, take origin: Vec2) {
  @change = Change { before, origin, time: @time() }
  @refusal = none
}

// How far the latest change has got at a place, from 0 to 1.
pub fn Game.progress_at(self, at: Vec2) -> F32 {
  smoothstep(0, 0.7, @time() - @change.time - (at - @change.origin).length() / ripple_speed)
}

// How brightly the latest refusal shows, from 0 to 1.
pub fn Game.alarm(self) -> F32 {
  age = @time() - @refused_at
  smoothstep(0, 0.2, age) * smoothstep(refusal_seconds, refusal_seconds - 0.8, age)
}
