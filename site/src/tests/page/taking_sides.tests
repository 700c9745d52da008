// Taking a household's side, on the page.
import shading { vec2 }
import test_tabs { BrowserTab, css, wait }
import ../../rules/network { Lane }
import ../../town/names
import ../../town/town { Town }
import ../../viewport { Viewport }
import ../helpers/first_town { after_street_9, against_arrow, west_lane }
import ../helpers/on_page {
  average_detour, covers_a_button, covers_a_street, curb_color, flick, flick_with_finger,
  look_after, open_quiet_town, open_town, overlap, phone, steer_pen, tap, touch, window, words,
}

with test_tabs

const of_the_pharmacy = "“To the pharmacy and back is 913 m. It used to be 221 m.”"
const of_the_bank = "“To the bank and back is 1,663 m. It used to be 925 m.”"

const for_bell_alley: List<Text> = [
  "Average detour went from 515 m to 528 m.",
  "2 other streets turned.",
  "47 houses gained, and 585 lost.",
  "1 Goose Row lost most, by 167 m.",
  "16 Bell Alley's detour went from 333 m to 443 m.",
]

fn complaint(tab: BrowserTab) -> Text { tab.texts(css(".household p"))[0] }

// The address of the house that's in the middle of the ring, if there's a ring.
fn marked(tab: BrowserTab, town: Town, shown: Viewport = window) -> Text? {
  if tab.count(css(".worst-hit")) == 0 { return none }
  ring = tab.bounding_box(css(".worst-hit"))
  expect ring.width == ring.height >= 20 and tab.texts(css(".worst-hit")) == ["Loses most"]
  middle = vec2(F32(ring.x + ring.width / 2.0), F32(ring.y + ring.height / 2.0))
  names.address_of(town, town.house_near(shown.to_world(middle), 0) else panic("it's on no house"))
}

// Which of these streets have your green along their curbs.
fn shown_as_yours(tab: BrowserTab, town: Town, streets: [Size]) -> List<Size> {
  look_after(tab, 3s)
  streets.filter(street => {
    curb = curb_color(tab, town, street)
    curb.g > 180 and curb.g > curb.r + 50 and curb.g > curb.b + 15
  })
}

test "the button takes 16 Bell Alley's side, and one Undo takes that back" {
  set_time_limit(480s)
  (tab, town) = (open_quiet_town(), Town(1))
  flick(tab, town, west_lane)
  tap(tab, town.houses[500].plot.center)
  expect complaint(tab) == of_the_pharmacy

  tab.click("Take their side")
  expect words(tab) == for_bell_alley and average_detour(tab) == "528 m"
  expect tab.texts(css(".household h2")) == ["16 Bell Alley"] and complaint(tab) == of_the_bank
  expect marked(tab, town) == names.address_of(town, 447)
  tab.click("Leave this house")
  expect shown_as_yours(tab, town, [9, 29, 61, 70, 71]) == [9, 29, 61, 71]

  tap(tab, town.houses[500].plot.center)
  tab.click("Undo")
  expect words(tab) == [] and average_detour(tab) == "515 m" and complaint(tab) == of_the_pharmacy
  expect marked(tab, town) is none
  tab.click("Leave this house")
  expect shown_as_yours(tab, town, [9, 29, 61, 70, 71]) == [9]
}

test "W takes 2 Pepper Wynd's side once, however long it's held, and turns nothing" {
  set_time_limit(480s)
  (tab, town) = (open_quiet_town(), Town(1))
  flick(tab, town, west_lane)
  tap(tab, town.houses[482].plot.center)
  tab.key_down("w")
  tab.key_repeat("w")
  tab.key_up("w")
  expect words(tab)[..3] == [
    "Average detour stayed at 515 m.",
    "No other street turned.",
    "No house gained, and none lost.",
  ]

  tab.click("Leave this house")
  expect shown_as_yours(tab, town, [9, 68, 69, 70, 71]) == [9, 68, 69, 70]
  tab.click("Undo")
  expect shown_as_yours(tab, town, [9, 68, 69, 70, 71]) == [9]
}

test "in a two-way town, taking a side quiets the neighbors, and New town then asks first" {
  set_time_limit(480s)
  (tab, town) = (open_town(), Town(1))
  tab.press("w")
  tap(tab, town.houses[540].plot.center)
  expect tab.attribute("Neighbors argue", "aria-pressed") == "true" and tab.is_disabled("Undo")

  tab.click("Take their side")
  expect words(tab)[..2] == ["Average detour went from 0 m to 515 m.", "158 other streets turned."]
  expect tab.attribute("Neighbors argue", "aria-pressed") == "false"
  tab.click("New town")
  expect tab.is_visible("Leave for a new town?") and average_detour(tab) == "515 m"
}

test "W does nothing with no card, and neither it nor the button does while a stroke is held" {
  set_time_limit(480s)
  tab = open_quiet_town()
  twin = after_street_9()
  (town, lane) = (twin.town, against_arrow(twin.council, 3))
  flick(tab, town, west_lane)
  told = words(tab)
  tab.press("w")
  expect words(tab) == told and average_detour(tab) == "515 m"

  tap(tab, town.houses[500].plot.center)
  steer_pen(tab, town.pose(lane, 0.2).at)
  tab.press("s")
  tab.press("w")
  steer_pen(tab, town.pose(lane, 0.8).at)
  forecast = words(tab)
  expect forecast[3] == "2 Lantern Walk would lose most, by 291 m."
  expect tab.attribute("Take their side", "aria-disabled") == "true"

  tab.press("w")
  button = tab.bounding_box("Take their side")
  tab.point_at(css("main"), button.x + 20.0, button.y + 10.0)
  tab.pointer_down()
  tab.pointer_up()
  expect words(tab) == forecast and average_detour(tab) == "515 m"
  expect complaint(tab) == of_the_pharmacy and marked(tab, town) == "2 Lantern Walk"

  // There's still just one stroke to undo.
  tab.press("escape")
  expect marked(tab, town) is none
  expect tab.attribute("Take their side", "aria-disabled") != "true"
  tab.click("Undo")
  expect tab.is_disabled("Undo")
}

test "a side that would trap a district is refused with a notice, and the card stays" {
  set_time_limit(480s)
  (tab, town) = (open_quiet_town(), Town(1))
  for street in [9, 34] { flick(tab, town, Lane { street, is_forward: true }) }
  tap(tab, town.houses[0].plot.center)
  tab.click("Take their side")
  expect tab.texts(css(".toast"))[0].contains("Refused: that would leave 6 houses with no way in.")
  expect words(tab) == [] and average_detour(tab) == "515 m"
  expect complaint(tab) == "“To the tavern and back is 1,455 m. It used to be 626 m.”"
}

test "the house that loses most is marked wherever the map is moved, until the words are closed" {
  set_time_limit(480s)
  (tab, town) = (open_quiet_town(), Town(1))
  flick(tab, town, west_lane)
  expect marked(tab, town) == "1 Maiden Lane"
  tap(tab, town.houses[500].plot.center)
  tab.press("w")
  wait(10s)

  // A tap goes through the mark.
  tap(tab, town.houses[447].plot.center)
  expect tab.texts(css(".household h2")) == ["1 Goose Row"] and marked(tab, town) == "1 Goose Row"
  tab.click("Leave this house")

  var zoomed = window
  zoomed.zoom_by(2.0)
  tab.click("Zoom in")
  expect marked(tab, town, shown: zoomed) == "1 Goose Row"
  tab.click("Close the report")
  expect marked(tab, town) is none
}

fn expect_card_usable(tab: BrowserTab, town: Town) {
  (button, card) = (tab.bounding_box("Take their side"), tab.bounding_box(css(".household")))
  expect 0 <= button.x <= 390 - button.width and 0 <= button.y <= 844 - button.height
  expect not covers_a_button(tab, card)
  report = tab.bounding_box(css(".report"))
  expect not overlap(report, card) and not covers_a_street(report, phone, town)
}

test "on a phone, a finger can take a side, and nothing is in the way" {
  set_time_limit(480s)
  (tab, town) = (open_town(shown: phone, has_touch: true), Town(1))
  flick_with_finger(tab, town, west_lane, phone)
  touch(tab, [phone.to_window(town.houses[500].plot.center)])
  expect complaint(tab) == of_the_pharmacy
  expect_card_usable(tab, town)

  tab.tap("Take their side")
  wait(200ms)
  expect words(tab) == for_bell_alley and complaint(tab) == of_the_bank
  expect marked(tab, town, shown: phone) == "1 Goose Row"
  expect_card_usable(tab, town)
}

test "a finger that opens a card doesn't press the button that appears beneath it" {
  set_time_limit(480s)
  tiny = Viewport { size: vec2(320, 290) }
  (tab, town) = (open_town(shown: tiny, has_touch: true), Town(1))
  finger = town.houses
      .map(house => tiny.to_window(house.plot.center))
      .min_by(at => (at - vec2(160, 187)).length())
    else panic("a town has houses")
  touch(tab, [finger])
  button = tab.bounding_box("Take their side")
  expect 0 < F64(finger.x) - button.x < button.width
    and 0 < F64(finger.y) - button.y < button.height
  expect words(tab) == [] and tab.is_disabled("Undo")
}
