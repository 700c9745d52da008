import random
import ./rules/samples { is_connected }
import ./tests/helpers/first_town { after_street_9, isle_bridge, to_castle, to_hamlet, west_lane }
import ./tests/helpers/steps { hear_neighbor }

test "town after town survives its neighbors, undoing and clearing, and keeps its cars" {
  set_time_limit(120s)
  var game = Game(each(1..=40)), rng = random.new(3)
  for round in 0..4 {
    hear_neighbor(edit game, edit rng)
    if round == 1 { game.undo() }
    if round == 2 { game.let_all_go() }
    for _ in 0..60 { game.tick() }
  }

  expect game.sprites.size == traffic.car_count
  expect game.sprites.all(car => game.town.street_near(car.at, 6) is not none)
}

fn run_for(edit game: Game, seconds: Int) {
  for _ in 0..seconds * ticks_a_second { game.tick() }
}

fn wrong_way_count(game: Game) -> Int {
  game.traffic.fleet.cars.count(car => not car.lane.is_open(game.council.plan.routes.scheme.flows))
}

test "a minute after each change of plan, no car is going the wrong way or blinking" {
  set_time_limit(120s)
  var game = Game(1)
  for change in 0..3 {
    match change {
      0 => game.propose([west_lane], :you)
      1 => game.propose([west_lane.reversed()], :you)
      else => game.undo()
    }

    game.tick()
    expect wrong_way_count(game) > 0
    expect game.sprites.count(car => car.hazards == 1) == wrong_way_count(game)

    run_for(edit game, 60)
    expect wrong_way_count(game) == 0 and game.sprites.all(car => car.hazards == 0)
  }
}

test "no change of plan, and no refusal, moves a car" {
  var game = after_street_9()
  run_for(edit game, 5)
  before = copy game
  match each("stroke", "refusal", "tap", "clear", "undo") {
    "stroke" => expect game.propose([west_lane.reversed()], :you) is none
    "refusal" => expect game.propose(lanes_into(game.town, west_lane), :you) is not none
    "tap" => expect game.let_go(west_lane.street)
    "clear" => game.let_all_go()
    else => game.undo()
  }

  expect game.traffic.fleet.cars.size == 420
  expect game.traffic.fleet.cars == before.traffic.fleet.cars and game.sprites == before.sprites
  expect game.traffic.drivers == before.traffic.drivers
}

test "each car is shown within a few meters of where it is, through a change of plan" {
  var game = Game(1)
  for second in 0..20 {
    if second == 5 { game.propose([west_lane], :you) }
    run_for(edit game, 1)
    for i, car in game.traffic.fleet.cars {
      share = F32(car.along) / F32(game.town.network.length_of(car.lane))
      expect (game.sprites[i].at - game.town.pose(car.lane, share).at).length() < 6
    }
  }
}

test "a refusal shows for three and a half seconds, or until the plan changes" {
  var game = Game(1)
  run_for(edit game, 5)
  game.propose(lanes_into(game.town, west_lane), :you)
  run_for(edit game, 2)
  expect game.refusal is not none and game.alarm() == 1

  var changed = copy game
  changed.propose([west_lane], :you)
  expect changed.refusal is none

  run_for(edit game, 1)
  expect game.refusal is not none
  run_for(edit game, 1)
  expect game.refusal is none
}

// Every lane that ends where this one does.
fn lanes_into(town: Town, lane: Lane) -> List<Lane> {
  town.network.lanes().filter(other => town.network.end_of(other) == town.network.end_of(lane))
}

// Few streets are ever stroked, so that strokes often overlap or add up to a trap. They're those
// that meet at the end of the west lane, the isle's bridge, and one that's far from both.
type Pick = Int where 0 <= it < 6
type Picks = List<(Pick, Bool)> where 1 <= it.size <= 4
type Step = stroke(Author, Picks) | tap(Pick) | clear | undo
type Steps = List<Step> where it.size <= 12

fn street_of(town: Town, pick: Pick) -> Size {
  streets = lanes_into(town, west_lane).map(lane => lane.street) + [isle_bridge, 90]
  streets[pick % streets.size]
}

// The model has a wish or none for each street.
fn stroked(model: List<Wish?>, lanes: [Lane], author: Author) -> List<Wish?> {
  var after = model.map(wish => if wish?.author == Author.you { wish } else { none })
  for lane in lanes {
    if author == :you or model[lane.street]?.author != Author.you {
      after[lane.street] = Wish { lane, author }
    }
  }

  after
}

fn flows_asked_by(model: List<Wish?>) -> List<Flow> {
  model.map(found => match found {
    some(wish) => if wish.lane.is_forward { Flow.forward } else { Flow.backward }
    none => Flow.both
  })
}

test "strokes, taps, clearing and undoing agree with a plain model" (steps: Steps) {
  set_time_limit(120s)
  var game = Game(1), earlier = List<(List<Wish?>, Plan)>()
  var model = List.filled<Wish?>(game.town.roads.size, none)
  town = copy game.town
  for step in steps {
    before = (copy model, copy game.council.plan)
    match step {
      :stroke(author, picks) => {
        lanes =
          picks.map(((pick, is_forward)) => Lane { street: street_of(town, pick), is_forward })
        wanted = stroked(model, lanes, author)
        is_lawful = is_connected(town.network, flows_asked_by(wanted))
        expect (game.propose(lanes, author) is none) == is_lawful
        if is_lawful {
          earlier.push(before)
          model = wanted
        }
      }
      :tap(pick) => {
        street = street_of(town, pick)
        expect game.let_go(street) == (model[street] is not none)
        if model[street].take() is not none { earlier.push(before) }
      }
      :clear => {
        game.let_all_go()
        if model.any(wish => wish is not none) { earlier.push(before) }
        model.fill(none)
      }
      :undo => {
        game.undo()
        (wishes, plan) = earlier.pop() else before
        expect game.council.plan == plan
        model = wishes
      }
    }

    plan = copy game.council.plan
    expect plan.wishes.sorted_by(wish => wish.lane.street) == model.filter_map(wish => wish)
    expect game.council.can_undo() == not earlier.is_empty()
    expect plan.routes.scheme.network == town.network
    for street, flow in flows_asked_by(model) {
      expect flow == :both or plan.routes.scheme.flows[street] == flow
    }

    for house in [0, 500, 1000] {
      home = town.houses[house].door
      extra = town.errands
        .map(errand => town.houses[errand.house].door)
        .sum(
          door => plan.routes.round_trip(home, door) - game.council.two_way.round_trip(home, door)
        )
      expect plan.detours[house] == extra / 1600
    }

    game.tick()
  }
}

// The streets on which two cars are passing each other, closer than a car is wide. A car takes a
// moment to find its line when it has just turned a corner or pulled out, so those are left out.
fn collisions(game: Game) -> List<Size> {
  cars = game.traffic.fleet.cars
  settled = List
    .filled_by(cars.size, i => i)
    .filter(i => cars[i].along > 1000 and game.sprites[i].lights > 0.95)
  var streets = List<Size>()
  for one in settled {
    for other in settled {
      is_oncoming = cars[one].lane.is_forward and cars[other].lane == cars[one].lane.reversed()
      if is_oncoming and (game.sprites[one].at - game.sprites[other].at).length() < 2.1 {
        streets.push(cars[one].lane.street)
      }
    }
  }

  streets
}

fn run_without_collisions(edit game: Game, seconds: Int) {
  for tick in 0..seconds * ticks_a_second {
    game.tick()
    if tick % 10 == 0 { expect collisions(game).is_empty() }
  }
}

test "a car that's finishing a reversed street isn't driven through by those that it meets" {
  var game = Game(1)
  run_for(edit game, 5)
  game.propose([west_lane], :you)
  run_without_collisions(edit game, 10)
}

type Seed = Int where 1 <= it <= 30
type Flicks = List<(u8, Bool)> where it.size <= 3

test "in any town, and after any strokes, opposing cars pass side by side" (
  seed: Seed,
  flicks: Flicks,
) {
  set_time_limit(120s)
  var game = Game(seed)
  run_for(edit game, 1)
  run_without_collisions(edit game, 2)
  for (pick, is_forward) in flicks {
    game.propose([Lane { street: Int(pick) % game.town.roads.size, is_forward }], :you)
    run_without_collisions(edit game, 2)
  }
}

test "a stroke from the castle to the hamlet cuts off both, and both light up" {
  var game = Game(1)
  refusal = game.propose([to_castle.reversed(), to_hamlet], :you) else panic("it should be refused")
  [minster, castle, mill] = game.town.errands[..3].map(errand => game.town.door_of(errand).street)
    else panic("there are three")
  expect refusal.is_stranded(castle) and not refusal.is_stranded(minster)
  expect refusal.is_stranded(mill)

  shut_in = game.town.houses.count(house => house.door.street > to_castle.street)
  shut_out = game.town.houses.count(house => 165 <= house.door.street <= to_castle.street)
  expect (shut_in, shut_out) == (86, 58)
  expect refusal.explanation(game.town)
    == "Refused: that would leave {shut_in} houses with no way out, and {shut_out} houses with no way in."
}

// What a viewer sees who looks at the cars once a second. `running` has the seconds for which each
// pair that's hidden now has been so.
data Watch {
  looks: Int = 0,
  hidden: Int = 0,
  longest: Int = 0,
  running: Map<(Int, Int), Int> = Map(),
}

fn Watch.keep(edit self, edit game: Game, seconds: Int) {
  for _ in 0..seconds {
    run_for(edit game, 1)
    @running = Map.of(hidden_pairs(game), pair => (pair, (@running.get(pair) else 0) + 1))
    @longest = max(@longest, @running.values().max() else 0)
    @hidden += @running.size
    @looks += 1
  }
}

fn Watch.percent_hidden(self) -> F64 { 100.0 * F64(@hidden) / F64(@looks * car_count) }

// The pairs of moving cars that are in one lane, and are drawn within a meter of each other.
fn hidden_pairs(game: Game) -> List<(Int, Int)> {
  var seen = Map<Lane, List<Int>>(), pairs = List<(Int, Int)>()
  for one, car in game.traffic.fleet.cars {
    if game.traffic.drivers[one].rest > 0 { continue }
    edit others = seen.get_or_insert(car.lane, [])
    for other in others {
      if (game.sprites[one].at - game.sprites[other].at).length() <= 1 { pairs.push((one, other)) }
    }

    others.push(one)
  }

  pairs
}

test "for six minutes, two-way or one-way, few cars are hidden and none for long" {
  set_time_limit(240s)
  var two_way = Game(each(1, 2, 5, 12))
  var one_way = copy two_way
  expect one_way.propose([west_lane], :you) is none

  var before = Watch {}, after = Watch {}
  before.keep(edit two_way, 360)
  expect before.percent_hidden() < 1 and before.longest <= 10
  after.keep(edit one_way, 360)
  expect after.percent_hidden() < 1 and after.longest <= 10
  expect one_way.traffic.trips > two_way.traffic.trips
}

// The claims only promise a centimeter a tick, which a town that's locked solid would still meet.
// These two towns lock if cars are made to queue more strictly.
test "while the neighbors argue, the traffic never seizes up, and few cars are hidden" {
  set_time_limit(120s)
  var game = Game(each(5, 12)), rng = random.new(1), watch = Watch {}
  game.propose([west_lane], :you)
  for _ in 0..6 {
    earlier = copy game.traffic.trips
    for _ in 0..3 {
      watch.keep(edit game, 20)
      hear_neighbor(edit game, edit rng)
    }

    expect game.traffic.trips - earlier > 250
  }

  expect watch.percent_hidden() < 2 and watch.longest <= 10
}

test "in any town, and after any strokes, no car stays hidden and the trips go on" (
  seed: u16,
  flicks: Flicks,
) {
  set_time_limit(480s)
  var game = Game(seed), watch = Watch {}
  for (pick, is_forward) in flicks {
    watch.keep(edit game, 5)
    game.propose([Lane { street: Int(pick) % game.town.roads.size, is_forward }], :you)
  }

  watch.keep(edit game, 20)
  earlier = copy game.traffic.trips
  watch.keep(edit game, 10)
  expect watch.percent_hidden() < 2 and watch.longest <= 10

  // That's one trip a minute for every two cars.
  expect (game.traffic.trips - earlier) * 6 >= car_count / 2
}
