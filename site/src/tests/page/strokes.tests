// Which strokes on the page are made, and which change nothing.
import shading { vec2 }
import test_tabs { BrowserTab, css }
import ../../game { Game }
import ../../plan/effects { Effects }
import ../../report { Report }
import ../../rules/network { Lane }
import ../../town/town { Town }
import ../helpers/first_town { west_lane }
import ../helpers/on_page {
  average_detour, drag, hold, hold_with_pen, open_quiet_town, open_town, phone, point_to, tap,
  touch, window, words,
}

with test_tabs

fn is_untouched(tab: BrowserTab) -> Bool {
  average_detour(tab) == "0 m" and tab.is_disabled("Undo") and tab.count(css(".toast")) == 0
}

// What's said of just these lanes, as the first town's first stroke.
fn words_after(lanes: [Lane]) -> List<Text> {
  var twin = Game(1)
  twin.propose(lanes, :you)
  Report.made(Effects(twin.change.before, twin.council.plan, lanes)).sentences(twin.town, none)
}

test "a stroke along streets 9 and 3 keeps just what the mouse hasn't come back along" {
  set_time_limit(480s)
  tab = open_quiet_town()
  (start, corner, end) = (vec2(353, 394), vec2(386, 367), vec2(407, 332))
  drag(tab, [start, corner, end, corner, start])
  expect is_untouched(tab) and words(tab) == []

  drag(tab, [start, corner, end, corner])
  expect average_detour(tab) == "515 m" and words(tab) == words_after([west_lane.reversed()])
}

test "on a phone, a finger that comes back to near where it began changes nothing" {
  set_time_limit(480s)
  tab = open_town(shown: phone, has_touch: true)
  tab.press("a")
  (start, end) = (vec2(155, 450), vec2(145, 459))
  for lift in [start, vec2(157, 448), vec2(154, 451), vec2(158, 447)] {
    touch(tab, [start, end, lift])
    expect is_untouched(tab)
  }

  touch(tab, [start, end])
  expect words(tab) == words_after([west_lane])
}

// The first ten pixels of a finger's press may still be a tap's, and on a phone they're 31 m.
test "on a phone, a finger that retraces a bend at the start of its stroke changes nothing" {
  set_time_limit(480s)
  (tab, town) = (open_town(shown: phone, has_touch: true), Town(1))
  tab.press("a")
  for street in [0, 9, 30, 52, 75, 90, 120, 150] {
    pose = town.pose(Lane { street, is_forward: true }, 0.1)
    start = phone.to_window(pose.at)
    (bend, aside) = (start + pose.heading * 9.5, pose.heading.perpendicular() * 14)
    for end in [bend + aside, start + aside] {
      touch(tab, [start, bend, end, bend, start])
      expect is_untouched(tab)
    }
  }
}

test "a tap that slips along a street is still a tap, and leaves no forecast behind" {
  set_time_limit(480s)
  tab = open_town(shown: phone, has_touch: true)
  tab.finger_down(css("canvas"), 155.0, 450.0)
  tab.finger_move(css("canvas"), 150.0, 454.0)
  expect words(tab) == []
  tab.press("ctrl+z")
  tab.finger_up()
  expect is_untouched(tab) and words(tab) == []
}

test "a short flick counts, and so does a loop that ends where it began" {
  set_time_limit(480s)
  (tab, town) = (open_quiet_town(), Town(1))
  drag(tab, [vec2(374, 376), vec2(365, 384)])
  expect average_detour(tab) == "515 m" and words(tab) == words_after([west_lane])
  tab.click("Undo")

  ring = List.filled_by(4, i => Lane { street: 160 + i, is_forward: true })
  places = ring.flat_map(lane => List.filled_by(4, i => town.pose(lane, F32(i) / 4).at))
  drag(tab, (places + [places[0]]).map(at => window.to_window(at)))
  expect average_detour(tab) == "515 m" and words(tab) == words_after(ring)
}

fn is_still_held(tab: BrowserTab) -> Bool {
  is_untouched(tab) and words(tab).first() == "Average detour would go from 0 m to 515 m."
}

fn slide_mouse_off(tab: BrowserTab, target: Str) {
  tab.point_at(target, 10.0, 10.0)
  tab.pointer_down()
  tab.point_at(css("canvas"), 600.0, 300.0)
  tab.pointer_up()
}

test "the mouse doesn't finish the pen's stroke by sliding off a card or a button" {
  set_time_limit(480s)
  (tab, town) = (open_quiet_town(), Town(1))
  tap(tab, town.houses[500].plot.center)
  hold_with_pen(tab, town, west_lane)
  slide_mouse_off(tab, css(".household h2"))
  expect is_still_held(tab)
  tab.press("s")
  expect average_detour(tab) == "515 m"

  tab.click("Undo")
  tab.click("Leave this house")
  hold_with_pen(tab, town, west_lane)
  slide_mouse_off(tab, "New town")
  expect is_still_held(tab)

  // A press on the map drops it.
  point_to(tab, vec2(0, 0))
  tab.pointer_down()
  tab.pointer_up()
  expect is_untouched(tab) and words(tab) == ["Stroke dropped. It changed nothing."]
}

type Hand = pen | mouse | finger

// Another hand presses on the target, wanders over the map and lets go there, or tries its keys.
fn interfere(tab: BrowserTab, hand: Hand, target: Str) {
  match hand {
    :pen => for key in ["shift+up", "s", "x", "w"] { tab.press(key) }
    :mouse => slide_mouse_off(tab, target)
    :finger => {
      tab.finger_down(target, 10.0, 10.0, finger: 2)
      tab.finger_move(css("canvas"), 600.0, 300.0, finger: 2)
      tab.finger_up(2)
    }
  }
}

test "whatever other hands do off the map, a stroke is held until its own hand finishes it" {
  set_time_limit(480s)
  (tab, town, holder) = (open_quiet_town(), Town(1), each(Hand.pen, :mouse, :finger))
  tap(tab, town.houses[500].plot.center)
  match holder {
    :pen => hold_with_pen(tab, town, west_lane)
    :mouse => hold(tab, town, west_lane)
    :finger => {
      tab.finger_down(css("canvas"), 374.0, 376.0)
      tab.finger_move(css("canvas"), 360.0, 388.0)
    }
  }

  forecast = words(tab)
  for other in Hand.all.filter(hand => hand != holder or hand == :finger) {
    for target in [css(".household h2"), "Take their side", "New town", "Zoom in"] {
      interfere(tab, other, target)
      expect is_still_held(tab) and words(tab) == forecast
    }
  }

  match holder {
    :pen => tab.press("s")
    :mouse => tab.pointer_up()
    :finger => tab.finger_up()
  }

  expect average_detour(tab) == "515 m"
}
