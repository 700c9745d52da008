// The forecast, on the page: holding a stroke, and then finishing it or dropping it.
import random
import shading { vec2 }
import test_tabs { BrowserTab, TestColor, css, wait }
import ../../game { Game }
import ../../plan/avenues
import ../../plan/effects { Effects }
import ../../plan/petition
import ../../report { Report }
import ../../rules/network { Lane }
import ../../town/town { Town }
import ../helpers/first_town {
  after_street_9, against_arrow, game_after, isle_bridge, onto_isle, west_lane,
}
import ../helpers/on_page {
  average_detour, brightness, color_at, covers_a_street, curb_color, flick, hold, hold_with_pen,
  look_after, open_quiet_town, open_town, phone, point_to, tap, words,
}

with test_tabs

const from_two_way: List<Text> = [
  "Average detour would go from 0 m to 515 m.",
  "168 other streets would turn.",
  "No house would gain, and 1,268 would lose.",
  "1 Maiden Lane would lose most, by 902 m.",
]

const dropped: List<Text> = ["Stroke dropped. It changed nothing."]

fn words_for(game: Game, lanes: [Lane], visited: Size? = none) -> List<Text> {
  Report.held(lanes, game.forecast(lanes)).sentences(game.town, visited)
}

test "a stroke that's held for 30 seconds and dropped leaves everything as it would have been" {
  set_time_limit(480s)
  twin = game_after(31.2)
  var outcomes = List<(List<Text>, List<Int>)>()

  // A test's first tab comes out a shade off from all its later ones, whatever is done in them.
  open_town().close()
  for is_touched in [false, true] {
    tab = open_quiet_town()
    if is_touched { hold(tab, twin.town, west_lane) }
    wait(30s)
    if is_touched {
      expect words(tab) == from_two_way and average_detour(tab) == "0 m"
      tab.press("escape")
      tab.pointer_up()
      expect words(tab) == dropped
    }

    look_after(tab, 1s)
    expect tab.is_disabled("Undo") and tab.is_disabled("All two-way")
    reds = twin.sprites[..40].map(car => Int(color_at(tab, car.at - car.heading * 2.2).r))
    expect reds.count(red => red > 170) > 20
    outcomes.push((tab.texts(css(".heading p, .figures dd")), reds))
    tab.close()
  }

  expect outcomes[0] == outcomes[1]
}

test "a finished stroke gives the detour that was forecast, and its words stay until Undo" {
  set_time_limit(480s)
  (tab, town) = (open_quiet_town(), Town(1))
  expect words(tab) == []
  hold(tab, town, west_lane)
  expect words(tab) == from_two_way
  tab.pointer_up()
  wait(6s)
  expect average_detour(tab) == "515 m"
  expect words(tab) == [
    "Average detour went from 0 m to 515 m.",
    "168 other streets turned.",
    "No house gained, and 1,268 lost.",
    "1 Maiden Lane lost most, by 902 m.",
  ]

  tap(tab, town.houses[500].plot.center)
  expect words(tab)[4] == "16 Bell Alley's detour went from 0 m to 333 m."
  tab.click("Undo")
  expect words(tab) == []
}

test "a stroke's words go with any change of plan, another stroke or their button, but not a pinch" {
  set_time_limit(480s)
  (tab, town, canvas) = (open_quiet_town(), Town(1), css("canvas"))
  for ending in ["clear", "tap", "neighbor", "refusal", "button", "new town"] {
    flick(tab, town, west_lane)
    told = words(tab)
    tab.finger_down(canvas, 380.0, 300.0, finger: 1)
    tab.finger_down(canvas, 580.0, 300.0, finger: 2)
    tab.finger_up(1)
    tab.finger_up(2)
    tab.press("escape")
    expect words(tab) == told and told[1].ends_with(" turned.")

    match ending {
      "clear" => tab.press("t")
      "tap" => tap(tab, town.pose(west_lane, 0.5).at)
      "neighbor" => tab.press("a")
      "refusal" => flick(tab, town, onto_isle)
      "button" => tab.click("Close the report")
      else => {
        tab.press("n")
        tab.click("Leave")
      }
    }

    wait(200ms)
    expect words(tab) == []
  }
}

test "stroking street 9 again and again changes nothing, and each Undo takes one back" {
  set_time_limit(480s)
  (tab, town) = (open_quiet_town(), Town(1))
  flick(tab, town, west_lane)
  for _ in 0..3 {
    hold(tab, town, west_lane)
    expect words(tab) == [
      "Average detour would stay at 515 m.",
      "No other street would turn.",
      "No house would gain, and none would lose.",
    ]

    tab.pointer_up()
    expect average_detour(tab) == "515 m"
  }

  for _ in 0..3 { tab.click("Undo") }
  expect average_detour(tab) == "515 m"
  tab.click("Undo")
  expect average_detour(tab) == "0 m"
}

test "the forecast follows a stroke as it grows and as it's taken back" {
  set_time_limit(480s)
  tab = open_quiet_town()
  twin = after_street_9()
  flick(tab, twin.town, west_lane)
  (first, second) = (avenues.find(twin.town)[0][2], avenues.find(twin.town)[0][3])
  way = if first.is_open(twin.council.plan.routes.scheme.flows) {
    [second.reversed(), first.reversed()]
  } else {
    [first, second]
  }

  hold(tab, twin.town, way[0])
  expect words(tab) == words_for(twin, way[..1])
  for share in [F32(0), 0.4, 0.8] { point_to(tab, twin.town.pose(way[1], share).at) }
  expect words(tab) == words_for(twin, way) and words(tab) != words_for(twin, way[..1])
  for share in [F32(0.4), 0] { point_to(tab, twin.town.pose(way[1], share).at) }
  expect words(tab) == words_for(twin, way[..1])
}

test "a stroke that's held onto the isle is only warned of, until it's finished" {
  set_time_limit(480s)
  (tab, town) = (open_quiet_town(), Town(1))
  (islander, townsman) = (town.houses[town.errands[0].house].plot, town.houses[0].plot)
  usual = brightness(color_at(tab, townsman.center))
  hold(tab, town, onto_isle)
  look_after(tab, 10s)
  expect words(tab) == ["Would be refused: that would leave 23 houses with no way out."]
  expect tab.count(css(".toast")) == 0
  expect brightness(color_at(tab, islander.center)) > 560
  expect brightness(color_at(tab, townsman.center)) < usual * 2 / 3
  expect curb_color(tab, town, isle_bridge).r > curb_color(tab, town, isle_bridge).g + 60

  point_to(tab, town.pose(onto_isle, 0.2).at)
  look_after(tab, 200ms)
  expect words(tab) == [] and brightness(color_at(tab, islander.center)) < 400
  expect brightness(color_at(tab, townsman.center)) > usual - 20
  tab.pointer_up()
  expect words(tab) == [] and tab.count(css(".toast")) == 0

  flick(tab, town, onto_isle)
  expect tab.texts(css(".toast"))[0]
    .contains("Refused: that would leave 23 houses with no way out.")
  expect words(tab) == [] and tab.is_disabled("Undo")
}

test "the pen's forecast tells of the house that's being visited, and follows an Undo" {
  set_time_limit(480s)
  (tab, backward) = (open_quiet_town(), west_lane.reversed())
  var twin = Game(1)
  flick(tab, twin.town, west_lane)
  tap(tab, twin.town.houses[500].plot.center)
  (card, place) = (tab.texts(css(".household")), tab.bounding_box(css(".household")))

  hold_with_pen(tab, twin.town, backward)
  expect words(tab)[4] == "16 Bell Alley's detour would go from 333 m to 343 m."
  expect tab.texts(css(".household")) == card and tab.bounding_box(css(".household")) == place

  tab.press(each("ctrl+z", "t"))
  expect words(tab) == words_for(twin, [backward], visited: 500)
  expect words(tab)[1] == "168 other streets would turn."
  tab.press("s")
  twin.propose([backward], :you)
  expect average_detour(tab) == "{twin.council.plan.average_detour()} m"
  expect tab.texts(css(".household .muted"))
    == ["An average errand is {twin.council.plan.detours[500]} m longer."]
}

test "the neighbors wait while a stroke is held, and theirs stands when a second finger drops it" {
  set_time_limit(480s)
  (tab, canvas) = (open_town(shown: phone), css("canvas"))
  var twin = Game(1), rng = random.new(1)
  asked = petition.raise(twin.town, twin.council, edit rng) else panic("somebody has a wish")
  twin.propose(asked.lanes, :neighbor)
  wait(21s)
  theirs = "{twin.council.plan.average_detour()} m"
  expect average_detour(tab) == theirs

  lane = against_arrow(twin.council, 9)
  [from, to] = [F32(0.1), 0.9].map(share => phone.to_window(twin.town.pose(lane, share).at))
    else panic("there are two")
  tab.finger_down(canvas, F64(from.x), F64(from.y), finger: 1)
  tab.finger_move(canvas, F64(to.x), F64(to.y), finger: 1)
  for _ in 0..6 {
    wait(5s)
    expect words(tab) == words_for(twin, [lane])
    expect not covers_a_street(tab.bounding_box(css(".report")), phone, twin.town)
    expect average_detour(tab) == theirs and tab.count(css(".toast")) == 0
  }

  tab.finger_down(canvas, 300.0, 600.0, finger: 2)
  tab.finger_up(1)
  tab.finger_up(2)
  wait(17s)
  expect words(tab) == dropped and average_detour(tab) == theirs and tab.count(css(".toast")) == 0
  expect tab.attribute("Neighbors argue", "aria-pressed") == "true"
  wait(3s)
  expect tab.has_text(css(".toast"), "wants the old way")
}

fn is_green(color: TestColor) -> Bool { color.g > color.r + 40 and color.g > color.b + 40 }

fn is_yellow(color: TestColor) -> Bool {
  color.g > color.b + 60 and color.g <= color.r < color.g + 35
}

// The colors of the first ten roofs whose detours would rise by an amount in this range. Each is
// looked at on the side that has no window.
fn roofs_rising(
  tab: BrowserTab,
  town: Town,
  effects: Effects,
  from: Int,
  to: Int,
) -> List<TestColor> {
  houses = List.filled_by(town.houses.size, i => i).filter(i => from <= effects.rise(i) <= to)
  houses[..10].map(house => color_at(tab, town.houses[house].plot.to_world(vec2(0, 1))))
}

test "roofs and the legend show who would gain and lose, until the stroke is finished" {
  set_time_limit(480s)
  tab = open_quiet_town()
  twin = after_street_9()
  (town, lane) = (twin.town, against_arrow(twin.council, 3))
  :granted(effects) = twin.forecast([lane]) else panic("it should be granted")
  flick(tab, town, west_lane)
  legend = tab.bounding_box(css(".legend"))
  hold(tab, town, lane)
  look_after(tab, 3s)
  expect roofs_rising(tab, town, effects, -20, -10).all(is_green)
  expect roofs_rising(tab, town, effects, 10, 20).all(is_yellow)
  expect roofs_rising(tab, town, effects, -9, 9).all(it => not is_green(it) and not is_yellow(it))
  expect tab.bounding_box(css(".legend")) == legend
    and tab.texts(css(".legend p")) == [
      "A street that would turn",
      "A house that gains 10 m or more",
      "A house that loses 10 m or more",
    ]

  tab.pointer_up()
  look_after(tab, 200ms)
  expect roofs_rising(tab, town, effects, -20, -10).all(it => not is_green(it))
  expect roofs_rising(tab, town, effects, 10, 20).all(it => not is_yellow(it))
  expect tab.texts(css(".legend p"))[0] == "Detour to an errand and back"
}

// A car's headlights can whiten one curb, but not both.
fn has_white_curbs(tab: BrowserTab, town: Town, street: Size) -> Bool {
  pose = town.roads[street].path.pose(0.35)
  [F32(-4.7), 4.7]
    .map(side => color_at(tab, pose.beside(side)))
    .all(it => it.r > 150 and it.b > 150)
}

// An arrow is wide at its tail and narrow at its tip.
fn has_arrow_along(tab: BrowserTab, town: Town, lane: Lane) -> Bool {
  pose = town.pose(lane, 0.5)
  (side, ahead) = (pose.beside(2.4), pose.heading * 2.4)
  color_at(tab, side - ahead).b > color_at(tab, side + ahead).b + 20
}

test "against the isle's ring, just the ring's other streets are marked, with their new arrows" {
  set_time_limit(480s)
  tab = open_quiet_town()
  twin = after_street_9()
  flick(tab, twin.town, west_lane)
  hold(tab, twin.town, against_arrow(twin.council, 160))
  look_after(tab, 3s)
  expect words(tab) == [
    "Average detour would stay at 515 m.",
    "3 other streets would turn.",
    "No house would gain, and none would lose.",
  ]

  others = List.filled_by(twin.town.roads.size, street => street).filter(street => street != 160)
  marked = others.filter(street => has_white_curbs(tab, twin.town, street))
  expect marked == [161, 162, 163]
  expect marked.all(street => has_arrow_along(tab, twin.town, against_arrow(twin.council, street)))
}
