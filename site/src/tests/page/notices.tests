// How many notices show, and what they cover.
import test_tabs { BoundingBox, BrowserTab, css, wait }
import ../../rules/samples { forward }
import ../../rules/scheme { is_only_link_by_trial }
import ../../town/town { Town }
import ../../viewport { Viewport }
import ../helpers/first_town { onto_isle, to_castle, to_hamlet, west_lane }
import ../helpers/on_page {
  average_detour, covers_a_button, covers_a_street, fitted_to, flick, flick_with_finger,
  open_quiet_town, open_town, overlap, phone, short_phone, tap, touch, window,
}

with test_tabs

test "on a phone, four refusals in a row leave just the last one's notice, off the streets" {
  set_time_limit(480s)
  (tab, town) = (open_town(shown: phone), Town(1))
  for lane in [west_lane, onto_isle, to_hamlet, to_castle, forward(179)] {
    flick(tab, town, lane, shown: phone)
  }

  expect tab.count(css(".toast")) == 1
  expect tab.texts(css(".toast"))[0].contains("Refused: that would leave 8 houses with no way out.")
  expect not covers_a_street(tab.bounding_box(css(".toasts")), phone, town)
}

test "on a phone, a notice leaves 8 Eel Lane's button in sight, and lets it be tapped" {
  set_time_limit(480s)
  (tab, town) = (open_town(shown: phone, has_touch: true), Town(1))
  for lane in [west_lane, to_hamlet] { flick_with_finger(tab, town, lane, phone) }

  touch(tab, [phone.to_window(town.houses[837].plot.center)])
  expect tab.texts(css(".household h2")) == ["8 Eel Lane"] and average_detour(tab) == "515 m"
  expect not overlap(tab.bounding_box(css(".toast")), tab.bounding_box("Take their side"))
  tab.tap("Take their side")
  expect average_detour(tab) == "486 m"
}

// Strokes one of the only links to a district, wherever the map is in the open.
fn get_refused(tab: BrowserTab, town: Town, shown: Viewport) {
  covers = tab.bounding_boxes(css(".household, .toasts, button"))
  links = town.network.lanes().filter(lane => is_only_link_by_trial(town.network, lane.street))
  lane = links.first_where(link => {
    at = shown.to_window(town.pose(link, 0.2).at)
    finger = BoundingBox { x: F64(at.x) - 1.0, y: F64(at.y) - 1.0, width: 2.0, height: 2.0 }
    covers.all(cover => not overlap(cover, finger))
  }) else panic("some link is in the open")

  flick(tab, town, lane, shown: shown)
}

// There's one notice, inside the window, and it's clear of every other thing that matches.
fn is_notice_clear_of(tab: BrowserTab, shown: Viewport, selector: Str) -> Bool {
  [notice] = tab.bounding_boxes(css(".toast")) else return false
  0 <= notice.x <= F64(shown.size.x) - notice.width
    and 0 <= notice.y <= F64(shown.size.y) - notice.height
    and tab.bounding_boxes(css(":is({selector}):not(.toast *)")).all(it => not overlap(it, notice))
}

test "a notice covers no card, button, legend or words, whichever came first" {
  set_time_limit(480s)
  shown = each(short_phone, phone, window)
  (tab, town) = (open_town(shown: shown), Town(1))
  flick(tab, town, west_lane, shown: shown)
  all = ".household, button, .legend, .report"
  for house in 42..town.houses.size by 159 {
    get_refused(tab, town, shown)
    expect is_notice_clear_of(tab, shown, all)
    tap(tab, town.houses[house].plot.center, shown: shown)
    expect tab.count(css(".household")) == 1 and is_notice_clear_of(tab, shown, all)
    get_refused(tab, town, shown)
    expect is_notice_clear_of(tab, shown, all)
    tab.click("Take their side")
    expect tab.count(css(".report")) == 1 and is_notice_clear_of(tab, shown, all)
    tab.press("n")
    expect tab.is_visible("Stay") and is_notice_clear_of(tab, shown, ".household, button")
    tab.click("Stay")
    tab.click("Leave this house")
    tab.press("ctrl+z")
  }
}

test "a newer notice of either kind replaces the last, which doesn't come back" {
  set_time_limit(480s)
  (tab, town, notice) = (open_town(), Town(1), css(".toast"))
  flick(tab, town, to_hamlet)
  wait(3s)
  tab.press("a")
  wait(200ms)
  expect tab.count(notice) == 1 and tab.has_text(notice, "is tired of creeping")

  // It has its own five seconds.
  wait(4s)
  expect tab.count(notice) == 1
  flick(tab, town, to_hamlet)
  tab.press("shift+left")
  expect tab.texts(notice) == ["Refused: that would leave 86 houses with no way out. ×"]
  tab.click("Dismiss")
  wait(200ms)
  expect tab.count(notice) == 0
}

test "on a phone, the first neighbor's notice covers neither the legend nor a button" {
  set_time_limit(480s)
  tab = open_town(shown: phone)
  wait(20.7s)
  notice = tab.bounding_box(css(".toast", showing: "is tired of creeping"))
  expect not overlap(notice, tab.bounding_box(css(".legend"))) and not covers_a_button(tab, notice)
}

test "in a window of any shape, the notices cover neither the legend nor a button" {
  set_time_limit(480s)
  (tab, town) = (open_town(), Town(1))
  flick(tab, town, onto_isle)
  tab.press("a")
  wait(200ms)
  expect tab.count(css(".toast")) == 1 and tab.has_text(css(".toast"), "is tired of creeping")

  var crowded = List<(Int, Int)>()
  for width in [320, 390, 480, 568, 700, 701, 844, 901, 1280] {
    for height in [320, 390, 501, 600, 844, 1200] {
      tab.resize(width, height)
      notices = tab.bounding_box(css(".toasts"))
      if overlap(notices, tab.bounding_box(css(".legend"))) or covers_a_button(tab, notices) {
        crowded.push((width, height))
      }
    }
  }

  expect crowded == []
}

test "a refusal that would cut off no house tells of a corner" {
  set_time_limit(480s)
  (tab, town) = (open_quiet_town(), Town(3))
  for _ in 0..2 { tab.press("n") }
  wait(200ms)
  flick(tab, town, forward(160), shown: fitted_to(town))
  expect tab.has_text(css(".toast"), "Refused: that would leave a corner with no way out.")
  expect average_detour(tab) == "0 m"
}
