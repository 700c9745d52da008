// Where a stroke's words go, and that they and the card leave the mark in sight.
import shading { vec2 }
import test_tabs { BoundingBox, BrowserTab, css, wait }
import ../../rules/samples { forward }
import ../../town/town { Town }
import ../../viewport { Viewport }
import ../helpers/first_town { after_street_9, against_arrow, isle_bridge_of, onto_isle, west_lane }
import ../helpers/on_page {
  covers_a_button, covers_a_street, flick, flick_with_finger, hold, open_town, overlap, phone,
  point_to, short_phone, tap, touch, window, words,
}

with test_tabs

fn is_report_in_the_way(tab: BrowserTab) -> Bool {
  report = tab.bounding_box(css(".report"))
  others =
    [css(".legend"), css(".toasts:has(.toast)"), css(".household")].filter(it => tab.count(it) > 0)
  covers_a_button(tab, report) or others.any(other => overlap(report, tab.bounding_box(other)))
}

fn expect_report_clear(tab: BrowserTab, shown: Viewport, town: Town) {
  wait(200ms)
  report = tab.bounding_box(css(".report"))
  expect 0 <= report.x <= F64(shown.size.x) - report.width
  expect 0 <= report.y <= F64(shown.size.y) - report.height
  expect not is_report_in_the_way(tab) and not covers_a_street(report, shown, town)
}

test "at either size, a stroke's words cover no street, button, legend, notice or card" {
  set_time_limit(480s)
  var shown = each(window, phone)
  tab = open_town(shown: shown)
  for seed in 1..=3 {
    town = Town(seed)
    shown.make_room_for(town)
    hold(tab, town, west_lane, shown: shown)
    expect_report_clear(tab, shown, town)
    tab.pointer_up()
    expect_report_clear(tab, shown, town)

    // There's a notice, and each card takes a place of its own.
    for house in [seed * 150, seed * 150 + 500] {
      flick(tab, town, forward(isle_bridge_of(town)), shown: shown)
      hold(tab, town, west_lane.reversed(), shown: shown)
      expect_report_clear(tab, shown, town)
      tab.pointer_up()
      tap(tab, town.houses[house].plot.center, shown: shown)
      expect words(tab).size >= 4 and tab.count(css(".toast")) > 0
      expect_report_clear(tab, shown, town)
      tab.click("Leave this house")
    }

    wait(6s)
    tab.press("n")
    tab.click("Leave")
    wait(200ms)
  }
}

test "in a window of any shape, a stroke's words cover no button, legend, notice or card" {
  set_time_limit(480s)
  (tab, town) = (open_town(), Town(1))
  flick(tab, town, onto_isle)
  flick(tab, town, west_lane)
  tap(tab, town.houses[500].plot.center)

  var crowded = List<(Int, Int)>()
  for (width, height) in [
    (320, 700), (480, 844), (700, 501), (844, 390), (901, 600), (1920, 1080),
  ] {
    tab.resize(width, height)
    wait(300ms)
    if is_report_in_the_way(tab) { crowded.push((width, height)) }
  }

  expect crowded == [] and tab.count(css(".toast")) == 1
}

test "a stroke can begin under the words and pass beneath their button, and they stay still" {
  set_time_limit(480s)
  (tab, town) = (open_town(), Town(1))
  flick(tab, town, west_lane)
  wait(200ms)
  (report, button) = (tab.bounding_box(css(".report")), tab.bounding_box("Close the report"))
  point_to(tab, window.to_world(vec2(F32(report.x + 20.0), F32(report.y + 60.0))))
  tab.pointer_down()
  point_to(tab, window.to_world(vec2(F32(button.x + 10.0), F32(button.y + 10.0))))
  expect words(tab)[1] == "168 other streets turned."

  for share in [F32(0.2), 0.8] { point_to(tab, town.pose(west_lane, share).at) }
  wait(200ms)
  moved = tab.bounding_box(css(".report"))
  expect words(tab)[0].lower_ascii().contains("would")
    and (moved.x, moved.y) == (report.x, report.y)
}

fn is_mark_in_sight(tab: BrowserTab, shown: Viewport) -> Bool {
  wait(200ms)
  (ring, label) = (tab.bounding_box(css(".worst-hit")), tab.bounding_box(css(".worst-hit span")))
  covers = [css(".household"), css(".report")].map(it => tab.bounding_box(it))
  0 <= label.x <= F64(shown.size.x) - label.width
    and not overlap(label, tab.bounding_box(css(".errand span")))
    and covers.all(box => not overlap(box, ring) and not overlap(box, label))
}

test "at either size, once a side is taken, the card and the words leave the mark in sight" {
  set_time_limit(480s)
  shown = each(window, phone)
  (tab, town) = (open_town(shown: shown), Town(1))
  flick(tab, town, west_lane, shown: shown)

  var hidden = List<Size>(), marked = 0
  for house in 500..town.houses.size by 53 {
    tap(tab, town.houses[house].plot.center, shown: shown)
    tab.click("Take their side")
    expect_report_clear(tab, shown, town)
    if tab.count(css(".worst-hit")) > 0 {
      marked += 1
      if not is_mark_in_sight(tab, shown) { hidden.push(house) }
    }

    tab.click("Leave this house")
    tab.click("Undo")
  }

  expect hidden == [] and marked >= 10
}

test "an open card makes way for the house that a held stroke names" {
  set_time_limit(480s)
  tab = open_town()
  twin = after_street_9()
  flick(tab, twin.town, west_lane)
  tap(tab, twin.town.houses[500].plot.center)
  tab.click("Close the report")
  card = tab.bounding_box(css(".household"))
  is_under_card = twin.town.houses.map(house => {
    at = window.to_window(house.plot.center)
    overlap(card, BoundingBox { x: F64(at.x), y: F64(at.y), width: 1.0, height: 1.0 })
  })

  lane = List.filled_by(160, street => against_arrow(twin.council, street)).first_where(lane => {
    twin.forecast([lane]) is :granted(effects)
      and effects.worst_hit is some(house)
      and is_under_card[house]
  }) else panic("some stroke names a house that's under the card")

  hold(tab, twin.town, lane)
  expect is_mark_in_sight(tab, window)
}

test "on a short phone, the words for 6 Crooked Row keep off the mark on 1 Pilgrim Lane" {
  set_time_limit(480s)
  (tab, town) = (open_town(shown: short_phone, has_touch: true), Town(1))
  flick_with_finger(tab, town, west_lane, short_phone)
  touch(tab, [short_phone.to_window(town.houses[230].plot.center)])
  tab.tap("Take their side")
  expect words(tab) == [
    "Average detour went from 515 m to 570 m.",
    "10 other streets turned.",
    "343 houses gained, and 867 lost.",
    "1 Pilgrim Lane lost most, by 614 m.",
    "6 Crooked Row's detour went from 502 m to 517 m.",
  ]

  expect is_mark_in_sight(tab, short_phone) and not is_report_in_the_way(tab)
}

// Whether the words could be slid up or down, clear of the mark and of all that they never cover.
fn is_there_room(tab: BrowserTab, shown: Viewport) -> Bool {
  report = tab.bounding_box(css(".report"))
  taken = tab.bounding_boxes(css(".household, .legend, .toolbar, .worst-hit, .worst-hit span"))
  List.filled_by(shown.size.y.to_int_clamped(), y => F64(y + 8)).any(y => {
    place = BoundingBox { ..report, y, height: report.height + 2.0 }
    y + place.height <= F64(shown.size.y) - 8.0 and taken.all(box => not overlap(box, place))
  })
}

test "on short phones, the words keep off the mark whenever there's room" {
  set_time_limit(480s)
  shown = each(short_phone, Viewport { size: vec2(375, 553) })
  (tab, town) = (open_town(shown: shown), Town(1))
  flick(tab, town, west_lane, shown: shown)
  tab.click("Close the report")

  var hidden = List<Size>(), roomy = 0
  for house in 18..town.houses.size by 53 {
    tap(tab, town.houses[house].plot.center, shown: shown)
    tab.press("w")
    wait(200ms)
    if tab.count(css(".worst-hit")) > 0 and is_there_room(tab, shown) {
      roomy += 1
      report = tab.bounding_box(css(".report"))
      mark = tab.bounding_boxes(css(".worst-hit, .worst-hit span"))
      if is_report_in_the_way(tab) or mark.any(box => overlap(box, report)) { hidden.push(house) }
    }

    tab.click("Leave this house")
    tab.press("ctrl+z")
  }

  expect hidden == [] and roomy >= 3
}
