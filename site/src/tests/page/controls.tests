// The buttons and the keys.
import test_tabs { BrowserTab, css, open_tab }
import ../../town/names
import ../../town/town { Town }
import ../helpers/first_town { after_street_9, west_lane }
import ../helpers/on_page { average_detour, flick, hold_with_pen, open_town, steer_pen }

with test_tabs

test "a scheme can be cleared and brought back, by button or by key" {
  set_time_limit(480s)
  (tab, town) = (open_town(), Town(1))
  expect tab.is_disabled("Undo") and tab.is_disabled("All two-way")
  flick(tab, town, west_lane)
  detour = average_detour(tab)
  expect detour != "0 m"
    and tab.texts(css(".heading"))[0].contains("beat an average detour of {detour}.")

  tab.click("All two-way")
  expect average_detour(tab) == "0 m" and tab.has_text(css(".heading"), "too narrow")
  tab.click("Undo")
  expect average_detour(tab) == detour
  tab.press("t")
  expect average_detour(tab) == "0 m"
  tab.press("ctrl+z")
  expect average_detour(tab) == detour
}

test "the keys do the same whichever button has the focus" {
  tab = open_tab("/")
  tab.click("Zoom in")
  tab.focus(each("Neighbors argue", "New town", "Zoom in", "Zoom out", "Show all"))
  tab.press("a")
  expect tab.attribute("Neighbors argue", "aria-pressed") == "false"
  tab.press(each("-", "0"))
  expect tab.is_disabled("Zoom out")
  tab.press("+")
  expect tab.is_enabled("Zoom out")
}

test "no one key or button loses your strokes for good, even ones that only Undo still has" {
  set_time_limit(480s)
  tab = open_town()
  flick(tab, Town(1), west_lane)
  yours = average_detour(tab)
  is_cleared = each(false, true)
  for key in "abcdefghijklmnopqrstuvwxyz0123456789".chars {
    if is_cleared { tab.press("t") }
    tab.press("{key}")
    expect gets_back_to(tab, yours)
  }

  for button in tab.texts(css(".toolbar button")) {
    if is_cleared { tab.press("t") }
    if button != "Undo" and tab.is_enabled(button) { tab.click(button) }
    expect gets_back_to(tab, yours)
  }
}

// Declines any question, and undoes any change.
fn gets_back_to(tab: BrowserTab, detour: Str) -> Bool {
  tab.press("escape")
  if average_detour(tab) != detour { tab.press("ctrl+z") }
  average_detour(tab) == detour
}

test "a key that's held down gives its order once, apart from Undo" {
  set_time_limit(480s)
  (tab, town) = (open_town(), Town(1))
  tab.key_down("a")
  for _ in 0..3 {
    tab.key_repeat("a")
    expect tab.attribute("Neighbors argue", "aria-pressed") == "false"
  }

  tab.key_up("a")
  flick(tab, town, west_lane)
  flick(tab, town, west_lane.reversed())
  tab.key_down("ctrl")
  tab.key_down("z")
  tab.key_repeat("z")
  tab.key_up("z")
  tab.key_up("ctrl")
  expect tab.is_disabled("Undo")
}

test "with the keyboard alone, you can stroke a street, let it go and visit a house" {
  set_time_limit(480s)
  (tab, town) = (open_town(), Town(1))
  twin = after_street_9()
  hold_with_pen(tab, town, west_lane)
  expect average_detour(tab) == "0 m"
  tab.press("s")
  expect average_detour(tab) == "{twin.council.plan.average_detour()} m"

  steer_pen(tab, town.pose(west_lane, 0.5).at)
  tab.press("x")
  expect average_detour(tab) == "0 m"

  // Escape drops a stroke.
  tab.press("s")
  steer_pen(tab, town.pose(west_lane, 0.9).at)
  tab.press("escape")
  tab.press("s")
  tab.press("s")
  expect average_detour(tab) == "0 m"

  house =
    town.houses.find_where(it => it.door.street == west_lane.street) else panic("it has houses")
  steer_pen(tab, town.houses[house].plot.center)
  tab.press("x")
  expect tab.texts(css(".household h2")) == [names.address_of(town, house)]
}
