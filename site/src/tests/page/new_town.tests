// Leaving for a new town: what's left behind, and what comes along.
import test_tabs { css, wait }
import ../../town/town { Town }
import ../helpers/first_town { west_lane }
import ../helpers/on_page {
  average_detour, color_at, fitted_to, flick, hold, is_water, open_quiet_town, open_town, tap,
  words,
}

with test_tabs

test "a new town has its own river and no scheme" {
  set_time_limit(480s)
  (tab, town, next) = (open_town(), Town(1), Town(2))
  newly_wet = next.water.first_where(reach => {
    at = reach.from
    at.length() < 350
      and next.street_near(at, 12) is none
      and town.water.all(was => was.distance_to(at) > 3)
  }) else panic("the rivers differ")

  expect not is_water(color_at(tab, newly_wet.from))
  flick(tab, town, west_lane)
  tab.set_gpu_drawing(true)
  tab.click("New town")
  tab.click("Leave")
  wait(400ms)
  expect is_water(color_at(tab, newly_wet.from))
  expect average_detour(tab) == "0 m" and tab.is_disabled("Undo")
}

test "New town asks before it throws your strokes away" {
  set_time_limit(480s)
  tab = open_town()
  flick(tab, Town(1), west_lane)
  detour = average_detour(tab)
  tab.press("n")
  expect detour != "0 m" and average_detour(tab) == detour
  tab.click("Stay")
  expect average_detour(tab) == detour

  tab.click("New town")
  tab.click("Leave")
  expect average_detour(tab) == "0 m" and tab.is_disabled("Undo")

  // There's nothing to lose in this one.
  tab.press("n")
  expect tab.count(css("dialog")) == 0
}

test "a card, a held stroke and its words are all left behind" {
  set_time_limit(480s)
  (tab, town, next) = (open_quiet_town(), Town(1), Town(2))
  tap(tab, town.houses[500].plot.center)
  hold(tab, town, west_lane)
  expect tab.count(css(".household")) == 1 and words(tab).size == 5
  tab.press("n")
  expect tab.count(css("dialog")) == 0 and tab.count(css(".household")) == 0 and words(tab) == []
  tab.pointer_up()
  expect average_detour(tab) == "0 m" and tab.is_disabled("Undo")

  wait(200ms)
  flick(tab, next, west_lane, shown: fitted_to(next))
  expect average_detour(tab) == "435 m"
  expect tab.texts(css(".heading"))[0].contains("beat an average detour of 435 m.")
}
