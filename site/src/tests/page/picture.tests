// What's drawn: the town, its cars, and the signs and tints of a plan.
import shading { vec2 }
import test_tabs { TestColor, css, wait }
import ../../rules/network { Lane }
import ../../town/town { Town }
import ../helpers/first_town { after_street_9, game_after, isle_bridge, onto_isle, west_lane }
import ../helpers/on_page {
  average_detour, brightness, color_at, curb_color, flick, look_after, open_town, tap,
}

with test_tabs

test "the river is blue, and the fields are dark" {
  set_time_limit(480s)
  (tab, town) = (open_town(), Town(1))
  river = color_at(tab, town.water[24].from)
  field = color_at(tab, vec2(200, 340))
  expect river.b > river.r + 30 and field.b < river.b - 20 and brightness(field) > 20
}

test "roofs, monuments and trees stand out from the yards" {
  set_time_limit(480s)
  (tab, town) = (open_town(), Town(1))
  for house in town.houses[..10] {
    roof = color_at(tab, house.plot.center)
    expect roof.b > 75 and roof.b > roof.r
  }

  hall = town.fixtures.last_where(fixture => fixture.form == :hall) else panic("no castle")
  expect color_at(tab, hall.plot.to_world(vec2(-6, -3))).r > 120
  for tree in town.fixtures.filter(fixture => fixture.plot.center.length() < 250)[..5] {
    leaves = color_at(tab, tree.plot.center)
    expect leaves.g > leaves.b and leaves.g > leaves.r + 10
  }
}

test "creeping cars show their brake lights, and empty lanes are dark" {
  set_time_limit(480s)
  (tab, twin) = (open_town(), game_after(3.2))
  look_after(tab, 3s)
  creeping = twin.sprites.filter(car => car.braking > 0.99 and car.lights > 0.99)[..20]
  tails = creeping.map(car => color_at(tab, car.at - car.heading * 2.2))
  expect tails.count(color => color.r > 170 and color.r > color.b + 40) >= 17

  middles = twin.town.roads.map(road => road.path.pose(0.3).at)
  empty = middles.filter(at => twin.sprites.all(car => (car.at - at).length() > 30))[..5]
  expect empty.all(at => color_at(tab, at).r < 120)
}

test "a car leaves a golden trail behind it" {
  set_time_limit(480s)
  (tab, earlier, twin) = (open_town(), game_after(1.5), game_after(2.7))
  tab.set_gpu_drawing(true)
  wait(2.5s)
  passed =
    earlier.sprites.filter(car => car.braking < 0.01 and car.lights > 0.99).map(car => car.at)
  left_behind = passed.filter(at => twin.sprites.all(car => (car.at - at).length() > 16))[..12]
  colors = left_behind.map(at => color_at(tab, at))
  expect colors.count(color => color.r > 95 and color.r > color.b + 15) >= 10
}

test "a stroked street turns green until it's tapped, and only links turn yellow" {
  set_time_limit(480s)
  (tab, town) = (open_town(), Town(1))
  flick(tab, town, west_lane)
  look_after(tab, 3s)
  (wished, link) = (curb_color(tab, town, west_lane.street), curb_color(tab, town, isle_bridge))
  expect wished.g > 180 and wished.g > wished.r + 50 and wished.g > wished.b + 15
  expect link.g > 140 and link.r > 140 and link.b < link.g - 30

  tap(tab, town.pose(west_lane, 0.5).at)
  look_after(tab, 3s)
  expect curb_color(tab, town, west_lane.street).g < 130
    and curb_color(tab, town, isle_bridge).g < 130
}

test "each of the other streets gets an arrow that points the way it flows" {
  set_time_limit(480s)
  (tab, town) = (open_town(), Town(1))
  twin = after_street_9()
  flick(tab, town, west_lane)
  look_after(tab, 3s)

  // An arrow is wide at its tail and narrow at its tip.
  var agreeing = 0
  for street in 20..40 {
    lane = Lane { street, is_forward: twin.council.plan.routes.scheme.flows[street] != :backward }
    pose = town.pose(lane, 0.5)
    barb = color_at(tab, pose.beside(1.9) - pose.heading * 1.9)
    beside_tip = color_at(tab, pose.beside(-1.9) + pose.heading * 1.9)
    if color_at(tab, pose.at).b > 190 and barb.b > beside_tip.b { agreeing += 1 }
  }

  expect agreeing >= 17
}

test "the houses with the longest detours turn red, and those with the shortest stay blue" {
  set_time_limit(480s)
  (tab, town) = (open_town(), Town(1))
  twin = after_street_9()
  flick(tab, town, west_lane)
  look_after(tab, 3s)

  detours = twin.council.plan.detours
  ranked = List.filled_by(detours.size, house => house).sorted_by(house => detours[house])
  for house in ranked[..5] {
    roof = color_at(tab, town.houses[house].plot.center)
    expect roof.b > roof.r + 40
  }

  for house in ranked[ranked.size - 5..] {
    roof = color_at(tab, town.houses[house].plot.center)
    expect roof.r > roof.b + 40
  }
}

test "a stroke onto the isle is refused, and the isle lights up for a while" {
  set_time_limit(480s)
  (tab, town) = (open_town(), Town(1))
  (islander, townsman) =
    (town.houses[town.errands[0].house].plot.center, town.houses[0].plot.center)
  usual = brightness(color_at(tab, townsman))
  flick(tab, town, onto_isle)
  look_after(tab, 1s)
  expect tab.has_text(css(".toast"), "houses with no way out.")
  expect average_detour(tab) == "0 m"
  expect brightness(color_at(tab, islander)) > 560
    and brightness(color_at(tab, townsman)) < usual * 2 / 3
  expect curb_color(tab, town, isle_bridge).r > curb_color(tab, town, isle_bridge).g + 60

  look_after(tab, 4s)
  expect brightness(color_at(tab, islander)) < 400
    and brightness(color_at(tab, townsman)) > usual - 20
}

test "cars that are finishing a reversed street blink amber" {
  set_time_limit(480s)
  tab = open_town()
  var twin = after_street_9(seconds: 0.2)
  flick(tab, twin.town, west_lane)
  while twin.time() < 2.2 { twin.tick() }
  look_after(tab, 2s)

  // Only half of them are lit at a time.
  finishing = twin.sprites.filter(car => car.hazards == 1)[..40]
  lawful = twin.sprites.filter(car => car.hazards == 0 and car.braking < 0.1)[..40]
  expect finishing.count(car => is_amber(color_at(tab, car.at))) >= 12
  expect lawful.count(car => is_amber(color_at(tab, car.at))) <= 4
}

fn is_amber(color: TestColor) -> Bool { color.r > 225 and color.g > 170 and color.b < color.g - 35 }
