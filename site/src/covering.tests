// What the page's notices and cards cover.
import test_tabs { BoundingBox, BrowserTab, css, wait }
import ./looking { open_town, phone }

with test_tabs

const buttons: List<Text> = [
  "Neighbors argue", "Undo", "All two-way", "New town", "Zoom in", "Zoom out", "Show all",
]

fn overlap(one: BoundingBox, other: BoundingBox) -> Bool {
  max(one.x, other.x) < min(one.x + one.width, other.x + other.width)
    and max(one.y, other.y) < min(one.y + one.height, other.y + other.height)
}

fn covers_a_button(tab: BrowserTab, box: BoundingBox) -> Bool {
  buttons.any(button => overlap(box, tab.bounding_box(button)))
}

test "on a phone, the first neighbor's notice covers neither the legend nor a button" {
  set_time_limit(480s)
  tab = open_town(shown: phone)
  wait(20.7s)
  notice = tab.bounding_box(css(".toast", showing: "is tired of creeping"))
  expect not overlap(notice, tab.bounding_box(css(".legend"))) and not covers_a_button(tab, notice)
}
