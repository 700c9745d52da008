// What the page's notices and cards cover.
import test_tabs { BoundingBox, BrowserTab, css, wait }
import ./looking { flick, open_town, phone }
import ./rules/network { Lane }
import ./town/town { Town }

with test_tabs

const buttons: List<Text> = [
  "Neighbors argue", "Undo", "All two-way", "New town", "Zoom in", "Zoom out", "Show all",
]

fn overlap(one: BoundingBox, other: BoundingBox) -> Bool {
  max(one.x, other.x) < min(one.x + one.width, other.x + other.width)
    and max(one.y, other.y) < min(one.y + one.height, other.y + other.height)
}

fn covers_a_button(tab: BrowserTab, box: BoundingBox) -> Bool {
  buttons.any(button => overlap(box, tab.bounding_box(button)))
}

test "on a phone, the first neighbor's notice covers neither the legend nor a button" {
  set_time_limit(480s)
  tab = open_town(shown: phone)
  wait(20.7s)
  notice = tab.bounding_box(css(".toast", showing: "is tired of creeping"))
  expect not overlap(notice, tab.bounding_box(css(".legend"))) and not covers_a_button(tab, notice)
}

test "in a window of any shape, the notices cover neither the legend nor a button" {
  set_time_limit(480s)
  (tab, town) = (open_town(), Town(1))
  flick(tab, town, Lane { street: 164, is_forward: true })
  tab.press("a")
  wait(200ms)
  expect tab.count(css(".toast")) == 2

  var crowded = List<(Int, Int)>()
  for width in [320, 390, 480, 568, 700, 701, 844, 901, 1280] {
    for height in [320, 390, 501, 600, 844, 1200] {
      tab.resize(width, height)
      notices = tab.bounding_box(css(".toasts"))
      if overlap(notices, tab.bounding_box(css(".legend"))) or covers_a_button(tab, notices) {
        crowded.push((width, height))
      }
    }
  }

  expect crowded == []
}
