// Finding a GPU, and keeping one game running. The tests of each feature are in tests/page.
import test_tabs { css, open_tab, wait }
import ./tests/helpers/first_town { after_street_9, west_lane }
import ./tests/helpers/on_page { average_detour, color_at, curb_color, flick, is_water, open_town }
import ./town/town { Town }

with test_tabs

test "a browser without a GPU is told so" {
  expect open_tab("/").is_visible("This page needs WebGPU.")
}

test "the scheme and the traffic outlast a lost GPU" {
  set_time_limit(480s)
  (tab, town) = (open_town(), Town(1))
  flick(tab, town, west_lane)
  tab.lose_gpu(missing_for: 1s)
  tab.set_gpu_drawing(true)
  wait(2.5s)
  expect curb_color(tab, town, west_lane.street).g > 180
    and is_water(color_at(tab, town.water[24].from))
}

test "the page's cars and trips carry on through a stroke, clearing and undoing" {
  set_time_limit(480s)
  tab = open_town()
  var twin = after_street_9(seconds: 0.2)
  flick(tab, twin.town, west_lane)
  wait(9.7s)
  while twin.time() < 9.9 { twin.tick() }

  tab.press("t")
  tab.press("ctrl+z")
  wait(1s)
  while twin.time() < 10.9 { twin.tick() }
  trips = tab.texts(css(".figures dd"))[0].to_int() else panic("it's a number")
  expect (trips - twin.traffic.trips).abs() <= 2 < twin.traffic.trips / 2

  tab.press("n")
  tab.click("Leave")
  wait(600ms)
  expect average_detour(tab) == "0 m" and tab.is_disabled("Undo")
  expect (tab.texts(css(".figures dd"))[0].to_int() else 99) < trips / 2
}
