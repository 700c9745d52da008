// The green ghost, which shows how to stroke.
import test_tabs { css }
import ../../rules/samples { forward }
import ../../town/town { Town }
import ../helpers/first_town { west_lane }
import ../helpers/on_page {
  average_detour, color_at, fitted_to, flick, look_after, open_quiet_town, open_town, words,
}

with test_tabs

test "a green ghost shows how to stroke, until somebody has" {
  set_time_limit(480s)
  (tab, town) = (open_town(), Town(1))
  inside = town.roads.filter(road => not road.is_bridge and road.path.points[0].length() < 300)
  longest = inside.max_by(road => road.path.length()) else panic("the town has streets")
  look_after(tab, 800ms)
  ghost = color_at(tab, longest.path.pose(0.4).at)
  expect ghost.g > 200 and ghost.g > ghost.r + 50

  flick(tab, town, west_lane)
  look_after(tab, 2.6s)
  street = color_at(tab, longest.path.pose(0.4).at)
  expect street.g < street.r + 30
}

test "copying the green ghost makes the town one-way" {
  set_time_limit(480s)
  (tab, seed) = (open_quiet_town(), each(15, 116))
  for _ in 1..seed { tab.press("n") }
  town = Town(seed)
  shown = fitted_to(town)
  look_after(tab, 1.1s)

  // The ghost is on one of the longer streets.
  lanes = town.network.lanes().filter(it => it.is_forward and town.network.length_of(it) > 8000)
  [ghost] = lanes.filter(lane => {
    pixel = shown.to_window(town.pose(lane, 0.4).at)
    color = tab.color_at(css("canvas"), F64(pixel.x), F64(pixel.y))
    color.g > 200 and color.g > color.r + 50
  }) else panic("there's one ghost")

  flick(tab, town, ghost, shown: shown)
  expect tab.count(css(".toast")) == 0 and average_detour(tab) != "0 m"
}

test "in the first town, copying the ghost along street 52 gives README.md's example" {
  set_time_limit(480s)
  tab = open_quiet_town()
  flick(tab, Town(1), forward(52))
  expect words(tab) == [
    "Average detour went from 0 m to 515 m.",
    "168 other streets turned.",
    "No house gained, and 1,268 lost.",
    "1 Maiden Lane lost most, by 902 m.",
  ]
}
