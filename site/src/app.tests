import random
import shading { vec2 }
import test_tabs { BrowserTab, TestColor, css, open_tab, wait }
import ./plan/council { Council }
import ./plan/grievance { Grievance }
import ./plan/petition
import ./rules/network { Lane }
import ./tests/helpers/first_town { after_street_9, game_after, isle_bridge, onto_isle, west_lane }
import ./tests/helpers/on_page {
  average_detour, brightness, color_at, curb_color, flick, hold_with_pen, look_after, open_town,
  phone, steer_pen, tap,
}
import ./town/names
import ./town/town { Town }

with test_tabs

test "the river is blue, and the fields are dark" {
  set_time_limit(480s)
  (tab, town) = (open_town(), Town(1))
  river = color_at(tab, town.water[24].from)
  field = color_at(tab, vec2(200, 340))
  expect river.b > river.r + 30 and field.b < river.b - 20 and brightness(field) > 20
}

test "a browser without a GPU is told so" {
  expect open_tab("/").is_visible("This page needs WebGPU.")
}

test "roofs, monuments and trees stand out from the yards" {
  set_time_limit(480s)
  (tab, town) = (open_town(), Town(1))
  for house in town.houses[..10] {
    roof = color_at(tab, house.plot.center)
    expect roof.b > 75 and roof.b > roof.r
  }

  hall = town.fixtures.last_where(fixture => fixture.form == :hall) else panic("no castle")
  expect color_at(tab, hall.plot.to_world(vec2(-6, -3))).r > 120
  for tree in town.fixtures.filter(fixture => fixture.plot.center.length() < 250)[..5] {
    leaves = color_at(tab, tree.plot.center)
    expect leaves.g > leaves.b and leaves.g > leaves.r + 10
  }
}

test "creeping cars show their brake lights, and empty lanes are dark" {
  set_time_limit(480s)
  (tab, twin) = (open_town(), game_after(3.2))
  look_after(tab, 3s)
  creeping = twin.sprites.filter(car => car.braking > 0.99 and car.lights > 0.99)[..20]
  tails = creeping.map(car => color_at(tab, car.at - car.heading * 2.2))
  expect tails.count(color => color.r > 170 and color.r > color.b + 40) >= 17

  middles = twin.town.roads.map(road => road.path.pose(0.3).at)
  empty = middles.filter(at => twin.sprites.all(car => (car.at - at).length() > 30))[..5]
  expect empty.all(at => color_at(tab, at).r < 120)
}

test "a car leaves a golden trail behind it" {
  set_time_limit(480s)
  (tab, earlier, twin) = (open_town(), game_after(1.5), game_after(2.7))
  tab.set_gpu_drawing(true)
  wait(2.5s)
  passed =
    earlier.sprites.filter(car => car.braking < 0.01 and car.lights > 0.99).map(car => car.at)
  left_behind = passed.filter(at => twin.sprites.all(car => (car.at - at).length() > 16))[..12]
  colors = left_behind.map(at => color_at(tab, at))
  expect colors.count(color => color.r > 95 and color.r > color.b + 15) >= 10
}

test "a stroked street turns green until it's tapped, and sole links turn yellow" {
  set_time_limit(480s)
  (tab, town) = (open_town(), Town(1))
  flick(tab, town, west_lane)
  look_after(tab, 3s)
  (wished, link) = (curb_color(tab, town, west_lane.street), curb_color(tab, town, isle_bridge))
  expect wished.g > 180 and wished.g > wished.r + 50 and wished.g > wished.b + 15
  expect link.g > 140 and link.r > 140 and link.b < link.g - 30

  tap(tab, town.pose(west_lane, 0.5).at)
  look_after(tab, 3s)
  expect curb_color(tab, town, west_lane.street).g < 130
    and curb_color(tab, town, isle_bridge).g < 130
}

test "each of the other streets gets an arrow that points the way it flows" {
  set_time_limit(480s)
  (tab, town) = (open_town(), Town(1))
  twin = after_street_9()
  flick(tab, town, west_lane)
  look_after(tab, 3s)

  // An arrow is wide at its tail and narrow at its tip.
  var agreeing = 0
  for street in 20..40 {
    lane = Lane { street, is_forward: twin.council.plan.routes.scheme.flows[street] != :backward }
    pose = town.pose(lane, 0.5)
    barb = color_at(tab, pose.beside(1.9) - pose.heading * 1.9)
    beside_tip = color_at(tab, pose.beside(-1.9) + pose.heading * 1.9)
    if color_at(tab, pose.at).b > 190 and barb.b > beside_tip.b { agreeing += 1 }
  }

  expect agreeing >= 17
}

test "the houses with the longest detours turn red, and those with the shortest stay blue" {
  set_time_limit(480s)
  (tab, town) = (open_town(), Town(1))
  twin = after_street_9()
  flick(tab, town, west_lane)
  look_after(tab, 3s)

  detours = twin.council.plan.detours
  ranked = List.filled_by(detours.size, house => house).sorted_by(house => detours[house])
  for house in ranked[..5] {
    roof = color_at(tab, town.houses[house].plot.center)
    expect roof.b > roof.r + 40
  }

  for house in ranked[ranked.size - 5..] {
    roof = color_at(tab, town.houses[house].plot.center)
    expect roof.r > roof.b + 40
  }
}

test "the figures count trips, creeping cars, speed and the average detour" {
  set_time_limit(480s)
  tab = open_town()
  wait(9.9s)
  var twin = game_after(9.9)
  [trips, creeping, speed, detour] = tab.texts(css(".figures dd")) else panic("there are four")
  expect tab.texts(css(".figures dt"))
    == ["Trips made", "Cars creeping", "Average speed", "Average detour"]
  expect ((trips.to_int() else -99) - twin.traffic.trips).abs() <= 2 < twin.traffic.trips
  expect ((creeping.to_int() else -99) - twin.traffic.creeping()).abs() <= 10
  expect speed == "{twin.traffic.average_speed().to_fixed(0)} km/h" and detour == "0 m"

  flick(tab, twin.town, west_lane)
  twin.propose([west_lane], :you)
  expect average_detour(tab) == "{twin.council.plan.detours.sum() / twin.town.houses.size} m"
}

test "a stroke onto the isle is refused, and the isle lights up for a while" {
  set_time_limit(480s)
  (tab, town) = (open_town(), Town(1))
  (islander, townsman) =
    (town.houses[town.errands[0].house].plot.center, town.houses[0].plot.center)
  usual = brightness(color_at(tab, townsman))
  flick(tab, town, onto_isle)
  look_after(tab, 1s)
  expect tab.has_text(css(".toast"), "houses with no way out.")
  expect average_detour(tab) == "0 m"
  expect brightness(color_at(tab, islander)) > 560
    and brightness(color_at(tab, townsman)) < usual * 2 / 3
  expect curb_color(tab, town, isle_bridge).r > curb_color(tab, town, isle_bridge).g + 60

  look_after(tab, 4s)
  expect brightness(color_at(tab, islander)) < 400
    and brightness(color_at(tab, townsman)) > usual - 20
}

test "two fingers zoom in without stroking, and a button zooms out again" {
  set_time_limit(480s)
  (tab, town, canvas) = (open_town(), Town(1), css("canvas"))
  river = town.water[114].from
  tab.finger_down(canvas, 380.0, 300.0, finger: 1)
  tab.finger_down(canvas, 580.0, 300.0, finger: 2)
  tab.finger_move(canvas, 280.0, 300.0, finger: 1)
  tab.finger_move(canvas, 680.0, 300.0, finger: 2)
  tab.finger_up(1)
  tab.finger_up(2)
  look_after(tab, 200ms)
  expect average_detour(tab) == "0 m" and tab.count(css(".toast")) == 0
  expect is_water(color_at(tab, river * 2)) and not is_water(color_at(tab, river))

  tab.click("Zoom out")
  look_after(tab, 200ms)
  expect is_water(color_at(tab, river))
}

fn is_water(color: TestColor) -> Bool { color.r < 45 and color.b > 70 }

test "a tapped house tells of its detour, and shows its trip" {
  set_time_limit(480s)
  (tab, town) = (open_town(), Town(1))
  twin = after_street_9()
  grievance = Grievance(town, twin.council, 500)
  tap(tab, town.houses[500].plot.center)
  expect tab.has_text(css(".household"), "as it always was")

  flick(tab, town, west_lane)
  look_after(tab, 3s)
  expect tab.texts(css(".household h2")) == ["16 Bell Alley"]
  expect tab.texts(css(".household p:not(.ways)")) == [
    "“{grievance.complaint()}”",
    "An average errand is {twin.council.plan.detours[500]} m longer.",
  ]

  expect brightness(color_at(tab, town.houses[500].plot.center)) > 700
  on_the_way = grievance.now[2..12].map(leg => color_at(tab, town.pose(leg.lane, 0.25).beside(2.6)))
  expect on_the_way.count(color => color.r > 220 and color.b < 170) >= 8

  // The old way shows where the new one doesn't cover it.
  given_up =
    grievance.before.filter(was => grievance.now.all(leg => leg.lane.street != was.lane.street))
  old_colors = given_up.map(leg => color_at(tab, town.pose(leg.lane, 0.25).at))
  expect old_colors.count(color => color.b > 170 and color.b > color.r + 20) * 2 > given_up.size

  tab.click("Leave this house")
  expect tab.count(css(".household")) == 0
}

test "a scheme can be cleared and brought back, by button or by key" {
  set_time_limit(480s)
  (tab, town) = (open_town(), Town(1))
  expect tab.is_disabled("Undo") and tab.is_disabled("All two-way")
  flick(tab, town, west_lane)
  detour = average_detour(tab)
  expect detour != "0 m"
    and tab.texts(css(".heading"))[0].contains("beat an average detour of {detour}.")

  tab.click("All two-way")
  expect average_detour(tab) == "0 m" and tab.has_text(css(".heading"), "too narrow")
  tab.click("Undo")
  expect average_detour(tab) == detour
  tab.press("t")
  expect average_detour(tab) == "0 m"
  tab.press("ctrl+z")
  expect average_detour(tab) == detour
}

test "a new town has its own river and no scheme" {
  set_time_limit(480s)
  (tab, town, next) = (open_town(), Town(1), Town(2))
  newly_wet = next.water.first_where(reach => {
    at = reach.from
    at.length() < 350
      and next.street_near(at, 12) is none
      and town.water.all(was => was.distance_to(at) > 3)
  }) else panic("the rivers differ")

  expect not is_water(color_at(tab, newly_wet.from))
  flick(tab, town, west_lane)
  tab.set_gpu_drawing(true)
  tab.click("New town")
  tab.click("Leave")
  wait(400ms)
  expect is_water(color_at(tab, newly_wet.from))
  expect average_detour(tab) == "0 m" and tab.is_disabled("Undo")
}

test "the scheme and the traffic outlast a lost GPU" {
  set_time_limit(480s)
  (tab, town) = (open_town(), Town(1))
  flick(tab, town, west_lane)
  tab.lose_gpu(missing_for: 1s)
  tab.set_gpu_drawing(true)
  wait(2.5s)
  expect curb_color(tab, town, west_lane.street).g > 180
    and is_water(color_at(tab, town.water[24].from))
}

test "left alone, a neighbor makes a blue stroke, and your own stroke quiets them" {
  set_time_limit(480s)
  (tab, town) = (open_town(), Town(1))
  var rng = random.new(1)
  asked = petition.raise(town, Council(town), edit rng) else panic("somebody has a wish")
  wait(19s)
  expect average_detour(tab) == "0 m" and tab.attribute("Neighbors argue", "aria-pressed") == "true"
  look_after(tab, 3s)
  expect tab.texts(css(".toast"))[0].contains(asked.plea) and average_detour(tab) != "0 m"
  curb = curb_color(tab, town, asked.lanes[0].street)
  expect curb.b > 200 and curb.b > curb.g and curb.g > curb.r + 30

  flick(tab, town, west_lane)
  detour = average_detour(tab)
  wait(22s)
  expect average_detour(tab) == detour and tab.count(css(".toast")) == 0
  tab.click("Neighbors argue")
  wait(200ms)
  expect tab.has_text(css(".toast"), "wants the old way")
}

test "a green ghost shows how to stroke, until somebody has" {
  set_time_limit(480s)
  (tab, town) = (open_town(), Town(1))
  inside = town.roads.filter(road => not road.is_bridge and road.path.points[0].length() < 300)
  longest = inside.max_by(road => road.path.length()) else panic("the town has streets")
  look_after(tab, 800ms)
  ghost = color_at(tab, longest.path.pose(0.4).at)
  expect ghost.g > 200 and ghost.g > ghost.r + 50

  flick(tab, town, west_lane)
  look_after(tab, 2.6s)
  street = color_at(tab, longest.path.pose(0.4).at)
  expect street.g < street.r + 30
}

test "cars that are finishing a reversed street blink amber" {
  set_time_limit(480s)
  tab = open_town()
  var twin = after_street_9(seconds: 0.2)
  flick(tab, twin.town, west_lane)
  while twin.time() < 2.2 { twin.tick() }
  look_after(tab, 2s)

  // Only half of them are lit at a time.
  finishing = twin.sprites.filter(car => car.hazards == 1)[..40]
  lawful = twin.sprites.filter(car => car.hazards == 0 and car.braking < 0.1)[..40]
  expect finishing.count(car => is_amber(color_at(tab, car.at))) >= 12
  expect lawful.count(car => is_amber(color_at(tab, car.at))) <= 4
}

fn is_amber(color: TestColor) -> Bool { color.r > 225 and color.g > 170 and color.b < color.g - 35 }

test "neighbors stroke every twenty seconds, until you undo or clear, and A starts them again" {
  set_time_limit(480s)
  tab = open_town()
  wait(21s)
  first = average_detour(tab)
  wait(18s)
  expect first != "0 m" and average_detour(tab) == first and tab.count(css(".toast")) == 0
  wait(2s)
  expect tab.has_text(css(".toast"), "wants the old way")

  tab.click(each("Undo", "All two-way"))
  detour = average_detour(tab)
  expect tab.attribute("Neighbors argue", "aria-pressed") == "false"
  wait(22s)
  expect average_detour(tab) == detour and tab.count(css(".toast")) == 0

  tab.press("a")
  wait(200ms)
  expect tab.count(css(".toast")) == 1
}

test "the page's cars and trips carry on through a stroke, clearing and undoing" {
  set_time_limit(480s)
  tab = open_town()
  var twin = after_street_9(seconds: 0.2)
  flick(tab, twin.town, west_lane)
  wait(9.7s)
  while twin.time() < 9.9 { twin.tick() }

  tab.press("t")
  tab.press("ctrl+z")
  wait(1s)
  while twin.time() < 10.9 { twin.tick() }
  trips = tab.texts(css(".figures dd"))[0].to_int() else panic("it's a number")
  expect (trips - twin.traffic.trips).abs() <= 2 < twin.traffic.trips / 2

  tab.press("n")
  tab.click("Leave")
  wait(600ms)
  expect average_detour(tab) == "0 m" and tab.is_disabled("Undo")
  expect (tab.texts(css(".figures dd"))[0].to_int() else 99) < trips / 2
}

test "the wheel and the keys move the map, and a drag with Shift doesn't stroke" {
  set_time_limit(480s)
  (tab, town, canvas) = (open_town(), Town(1), css("canvas"))
  tab.key_down("shift")
  flick(tab, town, west_lane)
  tab.key_up("shift")
  expect average_detour(tab) == "0 m" and tab.is_disabled("Zoom out")

  tab.scroll_by(canvas, 0.0, -300.0)
  expect tab.is_enabled("Zoom out")
  tab.press("0")
  expect tab.is_disabled("Zoom out")
  tab.press("+")
  expect tab.is_enabled("Zoom out")

  // An arrow moves the map by a tenth of the window, which is 96 pixels.
  tab.point_at(canvas, 680.0, 330.0)
  tab.pointer_down()
  tab.pointer_up()
  address = tab.texts(css(".household h2"))
  tab.click("Leave this house")
  tab.press("arrowright")
  tab.point_at(canvas, 584.0, 330.0)
  tab.pointer_down()
  tab.pointer_up()
  expect address.size == 1 and tab.texts(css(".household h2")) == address
}

test "a tap on the front of a roof visits that house, and keeps the stroke on its street" {
  set_time_limit(480s)
  (tab, town) = (open_town(), Town(1))
  house = town.houses.filter(it => it.door.street == west_lane.street)[1]
  flick(tab, town, west_lane)
  detour = average_detour(tab)
  tap(tab, house.plot.to_world(vec2(0, 0.7 - house.plot.half.y)))
  expect detour != "0 m" and average_detour(tab) == detour
  expect tab.texts(css(".household h2"))
    == ["{house.number} {names.street_name(town, west_lane.street)}"]
}

test "after a click on Zoom in, 0 zooms out again" {
  tab = open_tab("/")
  tab.click("Zoom in")
  expect tab.is_enabled("Zoom out")
  tab.press("0")
  expect tab.is_disabled("Zoom out")
}

test "the keys do the same whichever button has the focus" {
  tab = open_tab("/")
  tab.click("Zoom in")
  tab.focus(each("Neighbors argue", "New town", "Zoom in", "Zoom out", "Show all"))
  tab.press("a")
  expect tab.attribute("Neighbors argue", "aria-pressed") == "false"
  tab.press(each("-", "0"))
  expect tab.is_disabled("Zoom out")
  tab.press("+")
  expect tab.is_enabled("Zoom out")
}

test "New town asks before it throws your strokes away" {
  set_time_limit(480s)
  tab = open_town()
  flick(tab, Town(1), west_lane)
  detour = average_detour(tab)
  tab.press("n")
  expect detour != "0 m" and average_detour(tab) == detour
  tab.click("Stay")
  expect average_detour(tab) == detour

  tab.click("New town")
  tab.click("Leave")
  expect average_detour(tab) == "0 m" and tab.is_disabled("Undo")

  // There's nothing to lose in this one.
  tab.press("n")
  expect tab.count(css("dialog")) == 0
}

test "no one key or button loses your strokes for good, even ones that only Undo still has" {
  set_time_limit(480s)
  tab = open_town()
  flick(tab, Town(1), west_lane)
  yours = average_detour(tab)
  is_cleared = each(false, true)
  for key in "abcdefghijklmnopqrstuvwxyz0123456789".chars {
    if is_cleared { tab.press("t") }
    tab.press("{key}")
    expect gets_back_to(tab, yours)
  }

  for button in tab.texts(css(".toolbar button")) {
    if is_cleared { tab.press("t") }
    if button != "Undo" and tab.is_enabled(button) { tab.click(button) }
    expect gets_back_to(tab, yours)
  }
}

// Declines any question, and undoes any change.
fn gets_back_to(tab: BrowserTab, detour: Str) -> Bool {
  tab.press("escape")
  if average_detour(tab) != detour { tab.press("ctrl+z") }
  average_detour(tab) == detour
}

test "a key that's held down gives its order once, apart from Undo" {
  set_time_limit(480s)
  (tab, town) = (open_town(), Town(1))
  tab.key_down("a")
  for _ in 0..3 {
    tab.key_repeat("a")
    expect tab.attribute("Neighbors argue", "aria-pressed") == "false"
  }

  tab.key_up("a")
  flick(tab, town, west_lane)
  flick(tab, town, west_lane.reversed())
  tab.key_down("ctrl")
  tab.key_down("z")
  tab.key_repeat("z")
  tab.key_up("z")
  tab.key_up("ctrl")
  expect tab.is_disabled("Undo")
}

test "with the keyboard alone, you can stroke a street, let it go and visit a house" {
  set_time_limit(480s)
  (tab, town) = (open_town(), Town(1))
  twin = after_street_9()
  hold_with_pen(tab, town, west_lane)
  expect average_detour(tab) == "0 m"
  tab.press("s")
  expect average_detour(tab) == "{twin.council.plan.average_detour()} m"

  steer_pen(tab, town.pose(west_lane, 0.5).at)
  tab.press("x")
  expect average_detour(tab) == "0 m"

  // Escape drops a stroke.
  tab.press("s")
  steer_pen(tab, town.pose(west_lane, 0.9).at)
  tab.press("escape")
  tab.press("s")
  tab.press("s")
  expect average_detour(tab) == "0 m"

  house =
    town.houses.find_where(it => it.door.street == west_lane.street) else panic("it has houses")
  steer_pen(tab, town.houses[house].plot.center)
  tab.press("x")
  expect tab.texts(css(".household h2")) == [names.address_of(town, house)]
}

test "on a phone, the castle and the mill can be tapped on opening and after Show all" {
  set_time_limit(480s)
  (tab, town) = (open_town(shown: phone), Town(1))
  for errand in town.errands[1..3] {
    tap(tab, town.houses[errand.house].plot.center, shown: phone)
    expect tab.texts(css(".household h2")) == [names.address_of(town, errand.house)]
    tab.click("Zoom in")
    tab.press("arrowleft")
    tab.click("Show all")
  }
}
