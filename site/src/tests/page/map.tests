// Zooming and panning the map.
import test_tabs { css, open_tab }
import ../../town/names
import ../../town/town { Town }
import ../helpers/first_town { west_lane }
import ../helpers/on_page {
  average_detour, color_at, flick, is_water, look_after, open_town, phone, tap,
}

with test_tabs

test "two fingers zoom in without stroking, and a button zooms out again" {
  set_time_limit(480s)
  (tab, town, canvas) = (open_town(), Town(1), css("canvas"))
  river = town.water[114].from
  tab.finger_down(canvas, 380.0, 300.0, finger: 1)
  tab.finger_down(canvas, 580.0, 300.0, finger: 2)
  tab.finger_move(canvas, 280.0, 300.0, finger: 1)
  tab.finger_move(canvas, 680.0, 300.0, finger: 2)
  tab.finger_up(1)
  tab.finger_up(2)
  look_after(tab, 200ms)
  expect average_detour(tab) == "0 m" and tab.count(css(".toast")) == 0
  expect is_water(color_at(tab, river * 2)) and not is_water(color_at(tab, river))

  tab.click("Zoom out")
  look_after(tab, 200ms)
  expect is_water(color_at(tab, river))
}

test "the wheel and the keys move the map, and a drag with Shift doesn't stroke" {
  set_time_limit(480s)
  (tab, town, canvas) = (open_town(), Town(1), css("canvas"))
  tab.key_down("shift")
  flick(tab, town, west_lane)
  tab.key_up("shift")
  expect average_detour(tab) == "0 m" and tab.is_disabled("Zoom out")

  tab.scroll_by(canvas, 0.0, -300.0)
  expect tab.is_enabled("Zoom out")
  tab.press("0")
  expect tab.is_disabled("Zoom out")
  tab.press("+")
  expect tab.is_enabled("Zoom out")

  // An arrow moves the map by a tenth of the window, which is 96 pixels.
  tab.point_at(canvas, 680.0, 330.0)
  tab.pointer_down()
  tab.pointer_up()
  address = tab.texts(css(".household h2"))
  tab.click("Leave this house")
  tab.press("arrowright")
  tab.point_at(canvas, 584.0, 330.0)
  tab.pointer_down()
  tab.pointer_up()
  expect address.size == 1 and tab.texts(css(".household h2")) == address
}

test "after a click on Zoom in, 0 zooms out again" {
  tab = open_tab("/")
  tab.click("Zoom in")
  expect tab.is_enabled("Zoom out")
  tab.press("0")
  expect tab.is_disabled("Zoom out")
}

test "on a phone, the castle and the mill can be tapped on opening and after Show all" {
  set_time_limit(480s)
  (tab, town) = (open_town(shown: phone), Town(1))
  for errand in town.errands[1..3] {
    tap(tab, town.houses[errand.house].plot.center, shown: phone)
    expect tab.texts(css(".household h2")) == [names.address_of(town, errand.house)]
    tab.click("Zoom in")
    tab.press("arrowleft")
    tab.click("Show all")
  }
}
