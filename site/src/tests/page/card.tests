// Visiting a house: what its card says, where that goes, and what's shown on the map.
import shading { vec2 }
import test_tabs { BoundingBox, BrowserTab, css, wait }
import ../../game { Game }
import ../../plan/grievance { Grievance }
import ../../town/names
import ../../town/town { Town }
import ../../viewport { Viewport }
import ../helpers/first_town { after_street_9, west_lane }
import ../helpers/on_page {
  average_detour, brightness, color_at, covers_a_button, flick, look_after, open_quiet_town,
  open_town, overlap, phone, tap, window,
}

with test_tabs

// Whether the box is within three meters of the house's walls, or of either of its routes.
fn covers_trip(box: BoundingBox, shown: Viewport, game: Game, house: Size) -> Bool {
  (town, grievance) = (game.town, Grievance(game.town, game.council, house))
  var places = town.houses[house].plot.key_points()
  for leg in grievance.now + grievance.before {
    length = F32(town.network.length_of(leg.lane))
    for along in leg.from..=leg.to by 100 {
      places.push(town.pose(leg.lane, F32(along) / length).at)
    }
  }

  side = F64(shown.scale() * 6)
  places.map(place => shown.to_window(place - 3)).any(corner => {
    overlap(box, BoundingBox { x: F64(corner.x), y: F64(corner.y), width: side, height: side })
  })
}

test "the card for 16 Bell Alley covers no part of either route" {
  set_time_limit(480s)
  tab = open_town()
  twin = after_street_9()
  flick(tab, twin.town, west_lane)
  expect average_detour(tab) == "515 m"

  tap(tab, twin.town.houses[500].plot.center)
  expect tab.texts(css(".household h2")) == ["16 Bell Alley"]
  expect tab.texts(css(".household p"))[0]
    == "“To the pharmacy and back is 913 m. It used to be 221 m.”"
  expect not covers_trip(tab.bounding_box(css(".household")), window, twin, 500)
}

test "at either size, the card for any house leaves its trip, its errand and the buttons in sight" {
  set_time_limit(480s)
  shown = each(window, phone)
  tab = open_town(shown: shown)
  twin = after_street_9()
  flick(tab, twin.town, west_lane, shown: shown)

  var hidden = List<Size>()
  for house in 0..twin.town.houses.size by 53 {
    tap(tab, twin.town.houses[house].plot.center, shown: shown)
    expect tab.texts(css(".household h2")) == [names.address_of(twin.town, house)]
    card = tab.bounding_box(css(".household"))
    expect 0 <= card.x <= F64(shown.size.x) - card.width
    expect 0 <= card.y <= F64(shown.size.y) - card.height
    if covers_trip(card, shown, twin, house) or covers_a_button(tab, card) { hidden.push(house) }
    label = tab.bounding_box(css(".errand span"))
    expect 0 <= label.x <= F64(shown.size.x) - label.width and not overlap(card, label)
    tab.click("Leave this house")
  }

  expect hidden == []
}

test "an open card finds a new place after a change of plan, Show all or a new size of window" {
  set_time_limit(480s)
  (tab, card) = (open_town(), css(".household"))
  twin = after_street_9()
  tap(tab, twin.town.houses[100].plot.center)
  two_way = tab.bounding_box(card)
  flick(tab, twin.town, west_lane)
  expect covers_trip(two_way, window, twin, 100)
  expect not covers_trip(tab.bounding_box(card), window, twin, 100)

  tab.click("Zoom in")
  for _ in 0..5 { tab.press("arrowleft") }
  tab.press("t")
  tab.press("ctrl+z")
  expect covers_trip(tab.bounding_box(card), window, twin, 100)
  tab.click("Show all")
  expect not covers_trip(tab.bounding_box(card), window, twin, 100)

  tab.resize(390, 844)
  wait(200ms)
  expect tab.bounding_box(card).x == 8 and not covers_trip(tab.bounding_box(card), phone, twin, 100)
}

// Whether the label is just above the house.
fn labels(tab: BrowserTab, shown: Viewport, town: Town, house: Size) -> Bool {
  (label, at) =
    (tab.bounding_box(css(".errand span")), shown.to_window(town.houses[house].plot.center))
  label.x < F64(at.x) < label.x + label.width and 0 < F64(at.y) - label.y - label.height < 20
}

test "an open card's errand is named on the map, wherever that's moved and whatever the plan" {
  set_time_limit(480s)
  (tab, town, label) = (open_town(), Town(1), css(".errand"))
  pharmacy = town.errands.first_where(it => it.name == "pharmacy") else panic("there's one")
  flick(tab, town, west_lane)
  tap(tab, town.houses[500].plot.center)
  expect tab.texts(label) == ["pharmacy"] and labels(tab, window, town, pharmacy.house)

  var zoomed = window
  zoomed.zoom_by(2.0)
  tab.click("Zoom in")
  expect labels(tab, zoomed, town, pharmacy.house)

  tab.press("t")
  expect tab.texts(label) == ["mill"] and tab.has_text(css(".household"), "To the mill")
  tab.click("Leave this house")
  expect tab.count(label) == 0
}

test "a tapped house tells of its detour, and shows its trip" {
  set_time_limit(480s)
  (tab, town) = (open_town(), Town(1))
  twin = after_street_9()
  grievance = Grievance(town, twin.council, 500)
  tap(tab, town.houses[500].plot.center)
  expect tab.has_text(css(".household"), "as it always was")

  flick(tab, town, west_lane)
  look_after(tab, 3s)
  expect tab.texts(css(".household h2")) == ["16 Bell Alley"]
  expect tab.texts(css(".household p:not(.ways)")) == [
    "“{grievance.complaint()}”",
    "An average errand is {twin.council.plan.detours[500]} m longer.",
  ]

  expect brightness(color_at(tab, town.houses[500].plot.center)) > 700
  on_the_way = grievance.now[2..12].map(leg => color_at(tab, town.pose(leg.lane, 0.25).beside(2.6)))
  expect on_the_way.count(color => color.r > 220 and color.b < 170) >= 8

  // The old way shows where the new one doesn't cover it.
  given_up =
    grievance.before.filter(was => grievance.now.all(leg => leg.lane.street != was.lane.street))
  old_colors = given_up.map(leg => color_at(tab, town.pose(leg.lane, 0.25).at))
  expect old_colors.count(color => color.b > 170 and color.b > color.r + 20) * 2 > given_up.size

  tab.click("Leave this house")
  expect tab.count(css(".household")) == 0
}

test "a tap on the front of a roof visits that house, and keeps the stroke on its street" {
  set_time_limit(480s)
  (tab, town) = (open_town(), Town(1))
  house = town.houses.filter(it => it.door.street == west_lane.street)[1]
  flick(tab, town, west_lane)
  detour = average_detour(tab)
  tap(tab, house.plot.to_world(vec2(0, 0.7 - house.plot.half.y)))
  expect detour != "0 m" and average_detour(tab) == detour
  expect tab.texts(css(".household h2"))
    == ["{house.number} {names.street_name(town, west_lane.street)}"]
}

test "a second tap on the house closes its card, and so does a tap on a field" {
  set_time_limit(480s)
  (tab, house) = (open_quiet_town(), Town(1).houses[500].plot.center)
  for closing in [house, window.to_world(vec2(480, 20))] {
    tap(tab, house)
    expect tab.texts(css(".household h2")) == ["16 Bell Alley"]
    tap(tab, closing)
    expect tab.count(css(".household")) == 0 and tab.is_disabled("Undo")
  }
}
