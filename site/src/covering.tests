// What the page's notices, cards and reports cover, and where their lines can break.
import shading { vec2 }
import test_tabs { BoundingBox, BrowserTab, css, wait }
import ./game { Game }
import ./looking {
  average_detour, covers_a_button, covers_a_street, flick, hold, open_town, overlap, phone,
  point_to, short_phone, tap, touch, window, words,
}
import ./plan/grievance { Grievance }
import ./rules/samples { forward }
import ./tests/helpers/first_town {
  after_street_9, against_arrow, isle_bridge_of, onto_isle, west_lane,
}
import ./town/names
import ./town/town { Town }
import ./viewport { Viewport }

with test_tabs

test "on a phone, the first neighbor's notice covers neither the legend nor a button" {
  set_time_limit(480s)
  tab = open_town(shown: phone)
  wait(20.7s)
  notice = tab.bounding_box(css(".toast", showing: "is tired of creeping"))
  expect not overlap(notice, tab.bounding_box(css(".legend"))) and not covers_a_button(tab, notice)
}

test "in a window of any shape, the notices cover neither the legend nor a button" {
  set_time_limit(480s)
  (tab, town) = (open_town(), Town(1))
  flick(tab, town, onto_isle)
  tab.press("a")
  wait(200ms)
  expect tab.count(css(".toast")) == 1 and tab.has_text(css(".toast"), "is tired of creeping")

  var crowded = List<(Int, Int)>()
  for width in [320, 390, 480, 568, 700, 701, 844, 901, 1280] {
    for height in [320, 390, 501, 600, 844, 1200] {
      tab.resize(width, height)
      notices = tab.bounding_box(css(".toasts"))
      if overlap(notices, tab.bounding_box(css(".legend"))) or covers_a_button(tab, notices) {
        crowded.push((width, height))
      }
    }
  }

  expect crowded == []
}

// Whether the box is within three meters of the house's walls, or of either of its routes.
fn covers_trip(box: BoundingBox, shown: Viewport, game: Game, house: Size) -> Bool {
  (town, grievance) = (game.town, Grievance(game.town, game.council, house))
  var places = town.houses[house].plot.key_points()
  for leg in grievance.now + grievance.before {
    length = F32(town.network.length_of(leg.lane))
    for along in leg.from..=leg.to by 100 {
      places.push(town.pose(leg.lane, F32(along) / length).at)
    }
  }

  side = F64(shown.scale() * 6)
  places.map(place => shown.to_window(place - 3)).any(corner => {
    overlap(box, BoundingBox { x: F64(corner.x), y: F64(corner.y), width: side, height: side })
  })
}

test "the card for 16 Bell Alley covers no part of either route" {
  set_time_limit(480s)
  tab = open_town()
  twin = after_street_9()
  flick(tab, twin.town, west_lane)
  expect average_detour(tab) == "515 m"

  tap(tab, twin.town.houses[500].plot.center)
  expect tab.texts(css(".household h2")) == ["16 Bell Alley"]
  expect tab.texts(css(".household p"))[0]
    == "“To the pharmacy and back is 913 m. It used to be 221 m.”"
  expect not covers_trip(tab.bounding_box(css(".household")), window, twin, 500)
}

test "at either size, the card for any house leaves its trip, its errand and the buttons in sight" {
  set_time_limit(480s)
  shown = each(window, phone)
  tab = open_town(shown: shown)
  twin = after_street_9()
  flick(tab, twin.town, west_lane, shown: shown)

  var hidden = List<Size>()
  for house in 0..twin.town.houses.size by 53 {
    tap(tab, twin.town.houses[house].plot.center, shown: shown)
    expect tab.texts(css(".household h2")) == [names.address_of(twin.town, house)]
    card = tab.bounding_box(css(".household"))
    expect 0 <= card.x <= F64(shown.size.x) - card.width
    expect 0 <= card.y <= F64(shown.size.y) - card.height
    if covers_trip(card, shown, twin, house) or covers_a_button(tab, card) { hidden.push(house) }
    label = tab.bounding_box(css(".errand span"))
    expect 0 <= label.x <= F64(shown.size.x) - label.width and not overlap(card, label)
    tab.click("Leave this house")
  }

  expect hidden == []
}

test "an open card finds a new place after a change of plan, Show all or a new size of window" {
  set_time_limit(480s)
  (tab, card) = (open_town(), css(".household"))
  twin = after_street_9()
  tap(tab, twin.town.houses[100].plot.center)
  two_way = tab.bounding_box(card)
  flick(tab, twin.town, west_lane)
  expect covers_trip(two_way, window, twin, 100)
  expect not covers_trip(tab.bounding_box(card), window, twin, 100)

  tab.click("Zoom in")
  for _ in 0..5 { tab.press("arrowleft") }
  tab.press("t")
  tab.press("ctrl+z")
  expect covers_trip(tab.bounding_box(card), window, twin, 100)
  tab.click("Show all")
  expect not covers_trip(tab.bounding_box(card), window, twin, 100)

  tab.resize(390, 844)
  wait(200ms)
  expect tab.bounding_box(card).x == 8 and not covers_trip(tab.bounding_box(card), phone, twin, 100)
}

test "the card for 16 Bell Alley keeps each figure on a line with its unit" {
  set_time_limit(480s)
  (tab, town) = (open_town(), Town(1))
  flick(tab, town, west_lane)
  tap(tab, town.houses[500].plot.center)
  expect tab.has_text(css(".household"), "is 913\u{a0}m. It used to be 221\u{a0}m.")
}

// The words on the page that follow a figure, and could be parted from it by a line's end.
fn loose_units(tab: BrowserTab) -> List<Text> {
  words = tab.screen().split(' ').map(word => Text(word))
  var loose = List<Text>()
  for i in 1..words.size {
    follows_figure = words[i - 1].bytes.last() is some('0'..='9')
    if follows_figure and words[i].bytes.first() is some('a'..='z') { loose.push(words[i]) }
  }

  loose
}

test "no figure anywhere on the page can be parted from its unit" {
  set_time_limit(480s)
  (tab, town) = (open_town(), Town(1))
  tap(tab, town.houses[500].plot.center)
  expect tab.has_text(css(".household"), "as it always was")
  two_way = loose_units(tab)

  flick(tab, town, west_lane)
  flick(tab, town, onto_isle)
  expect tab.has_text(css(".household"), "It used to be") and tab.has_text(css(".toast"), "houses")
  expect two_way + loose_units(tab) == []
}

fn is_report_in_the_way(tab: BrowserTab) -> Bool {
  report = tab.bounding_box(css(".report"))
  others =
    [css(".legend"), css(".toasts:has(.toast)"), css(".household")].filter(it => tab.count(it) > 0)
  covers_a_button(tab, report) or others.any(other => overlap(report, tab.bounding_box(other)))
}

fn expect_report_clear(tab: BrowserTab, shown: Viewport, town: Town) {
  wait(200ms)
  report = tab.bounding_box(css(".report"))
  expect 0 <= report.x <= F64(shown.size.x) - report.width
  expect 0 <= report.y <= F64(shown.size.y) - report.height
  expect not is_report_in_the_way(tab) and not covers_a_street(report, shown, town)
}

test "at either size, a stroke's words cover no street, button, legend, notice or card" {
  set_time_limit(480s)
  var shown = each(window, phone)
  tab = open_town(shown: shown)
  for seed in 1..=3 {
    town = Town(seed)
    shown.make_room_for(town)
    hold(tab, town, west_lane, shown: shown)
    expect_report_clear(tab, shown, town)
    tab.pointer_up()
    expect_report_clear(tab, shown, town)

    // There's a notice, and each card takes a place of its own.
    for house in [seed * 150, seed * 150 + 500] {
      flick(tab, town, forward(isle_bridge_of(town)), shown: shown)
      hold(tab, town, west_lane.reversed(), shown: shown)
      expect_report_clear(tab, shown, town)
      tab.pointer_up()
      tap(tab, town.houses[house].plot.center, shown: shown)
      expect words(tab).size >= 4 and tab.count(css(".toast")) > 0
      expect_report_clear(tab, shown, town)
      tab.click("Leave this house")
    }

    wait(6s)
    tab.press("n")
    tab.click("Leave")
    wait(200ms)
  }
}

test "in a window of any shape, a stroke's words cover no button, legend, notice or card" {
  set_time_limit(480s)
  (tab, town) = (open_town(), Town(1))
  flick(tab, town, onto_isle)
  flick(tab, town, west_lane)
  tap(tab, town.houses[500].plot.center)

  var crowded = List<(Int, Int)>()
  for (width, height) in [
    (320, 700), (480, 844), (700, 501), (844, 390), (901, 600), (1920, 1080),
  ] {
    tab.resize(width, height)
    wait(300ms)
    if is_report_in_the_way(tab) { crowded.push((width, height)) }
  }

  expect crowded == [] and tab.count(css(".toast")) == 1
}

test "a stroke can begin under the words and pass beneath their button, and they stay still" {
  set_time_limit(480s)
  (tab, town) = (open_town(), Town(1))
  flick(tab, town, west_lane)
  wait(200ms)
  (report, button) = (tab.bounding_box(css(".report")), tab.bounding_box("Close the report"))
  point_to(tab, window.to_world(vec2(F32(report.x + 20.0), F32(report.y + 60.0))))
  tab.pointer_down()
  point_to(tab, window.to_world(vec2(F32(button.x + 10.0), F32(button.y + 10.0))))
  expect words(tab)[1] == "168 other streets turned."

  for share in [F32(0.2), 0.8] { point_to(tab, town.pose(west_lane, share).at) }
  wait(200ms)
  moved = tab.bounding_box(css(".report"))
  expect words(tab)[0].lower_ascii().contains("would")
    and (moved.x, moved.y) == (report.x, report.y)
}

// Whether the label is just above the house.
fn labels(tab: BrowserTab, shown: Viewport, town: Town, house: Size) -> Bool {
  (label, at) =
    (tab.bounding_box(css(".errand span")), shown.to_window(town.houses[house].plot.center))
  label.x < F64(at.x) < label.x + label.width and 0 < F64(at.y) - label.y - label.height < 20
}

test "an open card's errand is named on the map, wherever that's moved and whatever the plan" {
  set_time_limit(480s)
  (tab, town, label) = (open_town(), Town(1), css(".errand"))
  pharmacy = town.errands.first_where(it => it.name == "pharmacy") else panic("there's one")
  flick(tab, town, west_lane)
  tap(tab, town.houses[500].plot.center)
  expect tab.texts(label) == ["pharmacy"] and labels(tab, window, town, pharmacy.house)

  var zoomed = window
  zoomed.zoom_by(2.0)
  tab.click("Zoom in")
  expect labels(tab, zoomed, town, pharmacy.house)

  tab.press("t")
  expect tab.texts(label) == ["mill"] and tab.has_text(css(".household"), "To the mill")
  tab.click("Leave this house")
  expect tab.count(label) == 0
}

fn is_mark_in_sight(tab: BrowserTab, shown: Viewport) -> Bool {
  wait(200ms)
  (ring, label) = (tab.bounding_box(css(".worst-hit")), tab.bounding_box(css(".worst-hit span")))
  covers = [css(".household"), css(".report")].map(it => tab.bounding_box(it))
  0 <= label.x <= F64(shown.size.x) - label.width
    and not overlap(label, tab.bounding_box(css(".errand span")))
    and covers.all(box => not overlap(box, ring) and not overlap(box, label))
}

test "at either size, once a side is taken, the card and the words leave the mark in sight" {
  set_time_limit(480s)
  shown = each(window, phone)
  (tab, town) = (open_town(shown: shown), Town(1))
  flick(tab, town, west_lane, shown: shown)

  var hidden = List<Size>(), marked = 0
  for house in 500..town.houses.size by 53 {
    tap(tab, town.houses[house].plot.center, shown: shown)
    tab.click("Take their side")
    expect_report_clear(tab, shown, town)
    if tab.count(css(".worst-hit")) > 0 {
      marked += 1
      if not is_mark_in_sight(tab, shown) { hidden.push(house) }
    }

    tab.click("Leave this house")
    tab.click("Undo")
  }

  expect hidden == [] and marked >= 10
}

test "an open card makes way for the house that a held stroke names" {
  set_time_limit(480s)
  tab = open_town()
  twin = after_street_9()
  flick(tab, twin.town, west_lane)
  tap(tab, twin.town.houses[500].plot.center)
  tab.click("Close the report")
  card = tab.bounding_box(css(".household"))
  is_under_card = twin.town.houses.map(house => {
    at = window.to_window(house.plot.center)
    overlap(card, BoundingBox { x: F64(at.x), y: F64(at.y), width: 1.0, height: 1.0 })
  })

  lane = List.filled_by(160, street => against_arrow(twin.council, street)).first_where(lane => {
    twin.forecast([lane]) is :granted(effects)
      and effects.worst_hit is some(house)
      and is_under_card[house]
  }) else panic("some stroke names a house that's under the card")

  hold(tab, twin.town, lane)
  expect is_mark_in_sight(tab, window)
}

test "on a short phone, the words for 6 Crooked Row keep off the mark on 1 Pilgrim Lane" {
  set_time_limit(480s)
  (tab, town) = (open_town(shown: short_phone, has_touch: true), Town(1))
  touch(tab, [F32(0.1), 0.9].map(share => short_phone.to_window(town.pose(west_lane, share).at)))
  touch(tab, [short_phone.to_window(town.houses[230].plot.center)])
  tab.tap("Take their side")
  expect words(tab) == [
    "Average detour went from 515 m to 570 m.",
    "10 other streets turned.",
    "343 houses gained, and 867 lost.",
    "1 Pilgrim Lane lost most, by 614 m.",
    "6 Crooked Row's detour went from 502 m to 517 m.",
  ]

  expect is_mark_in_sight(tab, short_phone) and not is_report_in_the_way(tab)
}

// Whether the words could be slid up or down, clear of the mark and of all that they never cover.
fn is_there_room(tab: BrowserTab, shown: Viewport) -> Bool {
  report = tab.bounding_box(css(".report"))
  taken = tab.bounding_boxes(css(".household, .legend, .toolbar, .worst-hit, .worst-hit span"))
  List.filled_by(shown.size.y.to_int_clamped(), y => F64(y + 8)).any(y => {
    place = BoundingBox { ..report, y, height: report.height + 2.0 }
    y + place.height <= F64(shown.size.y) - 8.0 and taken.all(box => not overlap(box, place))
  })
}

test "on short phones, the words keep off the mark whenever there's room" {
  set_time_limit(480s)
  shown = each(short_phone, Viewport { size: vec2(375, 553) })
  (tab, town) = (open_town(shown: shown), Town(1))
  flick(tab, town, west_lane, shown: shown)
  tab.click("Close the report")

  var hidden = List<Size>(), roomy = 0
  for house in 18..town.houses.size by 53 {
    tap(tab, town.houses[house].plot.center, shown: shown)
    tab.press("w")
    wait(200ms)
    if tab.count(css(".worst-hit")) > 0 and is_there_room(tab, shown) {
      roomy += 1
      report = tab.bounding_box(css(".report"))
      mark = tab.bounding_boxes(css(".worst-hit, .worst-hit span"))
      if is_report_in_the_way(tab) or mark.any(box => overlap(box, report)) { hidden.push(house) }
    }

    tab.click("Leave this house")
    tab.press("ctrl+z")
  }

  expect hidden == [] and roomy >= 3
}
