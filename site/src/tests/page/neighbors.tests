// When the neighbors argue, and what quiets them.
import random
import test_tabs { css, wait }
import ../../plan/council { Council }
import ../../plan/petition
import ../../town/town { Town }
import ../helpers/first_town { onto_isle, west_lane }
import ../helpers/on_page { average_detour, curb_color, flick, look_after, open_town, tap }

with test_tabs

test "left alone, a neighbor makes a blue stroke, and your own stroke quiets them" {
  set_time_limit(480s)
  (tab, town) = (open_town(), Town(1))
  var rng = random.new(1)
  asked = petition.raise(town, Council(town), edit rng) else panic("somebody has a wish")
  wait(19s)
  expect average_detour(tab) == "0 m" and tab.attribute("Neighbors argue", "aria-pressed") == "true"
  look_after(tab, 3s)
  expect tab.texts(css(".toast"))[0].contains(asked.plea) and average_detour(tab) != "0 m"
  curb = curb_color(tab, town, asked.lanes[0].street)
  expect curb.b > 200 and curb.b > curb.g and curb.g > curb.r + 30

  flick(tab, town, west_lane)
  detour = average_detour(tab)
  wait(22s)
  expect average_detour(tab) == detour and tab.count(css(".toast")) == 0
  tab.click("Neighbors argue")
  wait(200ms)
  expect tab.has_text(css(".toast"), "wants the old way")
}

test "neighbors stroke every twenty seconds, until you undo or clear, and A starts them again" {
  set_time_limit(480s)
  tab = open_town()
  wait(21s)
  first = average_detour(tab)
  wait(18s)
  expect first != "0 m" and average_detour(tab) == first and tab.count(css(".toast")) == 0
  wait(2s)
  expect tab.has_text(css(".toast"), "wants the old way")

  tab.click(each("Undo", "All two-way"))
  detour = average_detour(tab)
  expect tab.attribute("Neighbors argue", "aria-pressed") == "false"
  wait(22s)
  expect average_detour(tab) == detour and tab.count(css(".toast")) == 0

  tab.press("a")
  wait(200ms)
  expect tab.count(css(".toast")) == 1
}

test "the neighbors wait while a card is open, and one speaks as soon as it's closed" {
  set_time_limit(480s)
  tab = open_town()
  tap(tab, Town(1).houses[500].plot.center)
  wait(30s)
  expect average_detour(tab) == "0 m" and tab.count(css(".toast")) == 0

  tab.click("Leave this house")
  wait(200ms)
  expect tab.texts(css(".toast"))[0].contains("6 Cinder Alley is tired of creeping to the castle.")
  expect average_detour(tab) == "515 m"
}

test "even a refused stroke quiets the neighbors, and they stay quiet in a new town" {
  set_time_limit(480s)
  tab = open_town()
  flick(tab, Town(1), onto_isle)
  expect tab.has_text(css(".toast"), "Refused")
  expect tab.attribute("Neighbors argue", "aria-pressed") == "false"

  tab.press("n")
  expect tab.count(css("dialog")) == 0
  expect tab.attribute("Neighbors argue", "aria-pressed") == "false"
}
