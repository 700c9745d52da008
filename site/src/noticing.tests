// How many notices show, and what they cover.
import test_tabs { BrowserTab, css, wait }
import ./looking {
  average_detour, covers_a_street, flick, open_town, overlap, phone, touch, west_lane,
}
import ./rules/network { Lane }
import ./town/town { Town }

with test_tabs

const into_hamlet = Lane { street: 177, is_forward: true }

test "on a phone, four refusals in a row leave just the last one's notice, off the streets" {
  set_time_limit(480s)
  (tab, town) = (open_town(shown: phone), Town(1))
  for street in [9, 164, 177, 170, 179] {
    flick(tab, town, Lane { street, is_forward: true }, shown: phone)
  }

  expect tab.count(css(".toast")) == 1
  expect tab.texts(css(".toast"))[0].contains("Refused: that would leave 8 houses with no way out.")
  expect not covers_a_street(tab.bounding_box(css(".toasts")), phone, town)
}

test "on a phone, a notice leaves 8 Eel Lane's button in sight, and lets it be tapped" {
  set_time_limit(480s)
  (tab, town) = (open_town(shown: phone, has_touch: true), Town(1))
  for lane in [west_lane, into_hamlet] {
    touch(tab, [F32(0.1), 0.9].map(share => phone.to_window(town.pose(lane, share).at)))
  }

  touch(tab, [phone.to_window(town.houses[837].plot.center)])
  expect tab.texts(css(".household h2")) == ["8 Eel Lane"] and average_detour(tab) == "515 m"
  expect not overlap(tab.bounding_box(css(".toast")), tab.bounding_box("Take their side"))
  tab.tap("Take their side")
  expect average_detour(tab) == "486 m"
}
