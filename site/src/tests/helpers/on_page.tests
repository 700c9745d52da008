// Helpers for the tests that open the page, work it and look at its picture.
import shading { Vec2, sign, vec2 }
import test_tabs { BoundingBox, BrowserTab, TestColor, css, open_blank_tab, wait }
import ../../rules/network { Lane }
import ../../town/town { Town }
import ../../viewport { Viewport }

// A meter is 0.8 pixels in this window.
pub const window = Viewport { size: vec2(960, 600) }

pub const phone = Viewport { size: vec2(390, 844) }

// About what a phone leaves between its browser's bars.
pub const short_phone = Viewport { size: vec2(390, 664) }

// The usual window, as it shows a town that may be wider than the first.
pub fn fitted_to(town: Town) -> Viewport {
  var shown = window
  shown.make_room_for(town)
  shown
}

// The page draws only when a test looks, since a GPU in software is slow.
pub fn open_town(shown: Viewport = window, has_touch: Bool = false) -> BrowserTab {
  tab = open_blank_tab()
  if has_touch { tab.add_touch_screen() }
  tab.add_gpu()
  tab.resize(shown.size.x.to_int_clamped(), shown.size.y.to_int_clamped())
  tab.set_frame_rate(10)
  tab.visit("/")
  wait(300ms)
  tab.set_gpu_drawing(false)
  tab
}

pub fn open_quiet_town() -> BrowserTab {
  tab = open_town()
  tab.press("a")
  tab
}

pub fn brightness(color: TestColor) -> Int { color.r + color.g + color.b }

pub fn is_water(color: TestColor) -> Bool { color.r < 45 and color.b > 70 }

// The color that's drawn at a place in the world.
pub fn color_at(tab: BrowserTab, at: Vec2) -> TestColor {
  pixel = window.to_window(at)
  tab.color_at(css("canvas"), F64(pixel.x), F64(pixel.y))
}

// Lets time pass unseen, and then draws two frames.
pub fn look_after(tab: BrowserTab, time: Duration) {
  wait(time - 200ms)
  tab.set_gpu_drawing(true)
  wait(200ms)
  tab.set_gpu_drawing(false)
}

pub fn point_to(tab: BrowserTab, at: Vec2, shown: Viewport = window) {
  pixel = shown.to_window(at)
  tab.point_at(css("canvas"), F64(pixel.x), F64(pixel.y))
}

pub fn tap(tab: BrowserTab, at: Vec2, shown: Viewport = window) {
  point_to(tab, at, shown: shown)
  tab.pointer_down()
  tab.pointer_up()
}

pub fn hold(tab: BrowserTab, town: Town, lane: Lane, shown: Viewport = window) {
  point_to(tab, town.pose(lane, 0.2).at, shown: shown)
  tab.pointer_down()
  point_to(tab, town.pose(lane, 0.8).at, shown: shown)
}

pub fn flick(tab: BrowserTab, town: Town, lane: Lane, shown: Viewport = window) {
  hold(tab, town, lane, shown: shown)
  tab.pointer_up()
}

// Presses the mouse at the first of these pixels, and lets go at the last.
pub fn drag(tab: BrowserTab, pixels: [Vec2]) {
  for i, pixel in pixels {
    tab.point_at(css("canvas"), F64(pixel.x), F64(pixel.y))
    if i == 0 { tab.pointer_down() }
  }

  tab.pointer_up()
}

// The same with a finger.
pub fn touch(tab: BrowserTab, pixels: [Vec2]) {
  tab.finger_down(css("canvas"), F64(pixels[0].x), F64(pixels[0].y))
  for pixel in pixels[1..] { tab.finger_move(css("canvas"), F64(pixel.x), F64(pixel.y)) }
  tab.finger_up()
  wait(200ms)
}

pub fn flick_with_finger(tab: BrowserTab, town: Town, lane: Lane, shown: Viewport) {
  touch(tab, [F32(0.1), 0.9].map(share => shown.to_window(town.pose(lane, share).at)))
}

// Moves the keyboard's pen as near to a place as its steps of six pixels allow.
pub fn steer_pen(tab: BrowserTab, at: Vec2) {
  if tab.count(css(".pen")) == 0 { tab.press("shift+left") }
  box = tab.bounding_box(css(".pen"))
  var left =
    window.to_window(at) - vec2(F32(box.x + box.width / 2.0), F32(box.y + box.height / 2.0))
  while max(left.x.abs(), left.y.abs()) > 3 {
    if left.x.abs() > left.y.abs() {
      tab.press(if left.x > 0 { "shift+right" } else { "shift+left" })
      left.x -= sign(left.x) * 6
    } else {
      tab.press(if left.y > 0 { "shift+down" } else { "shift+up" })
      left.y -= sign(left.y) * 6
    }
  }
}

pub fn hold_with_pen(tab: BrowserTab, town: Town, lane: Lane) {
  steer_pen(tab, town.pose(lane, 0.2).at)
  tab.press("s")
  steer_pen(tab, town.pose(lane, 0.8).at)
}

// The color of the line that a marked street has along its curb.
pub fn curb_color(tab: BrowserTab, town: Town, street: Size) -> TestColor {
  color_at(tab, town.roads[street].path.pose(0.35).beside(4.7))
}

pub fn average_detour(tab: BrowserTab) -> Text { tab.texts(css(".figures dd"))[3] }

// The sentences about your stroke, as a screen reader would find them.
pub fn words(tab: BrowserTab) -> List<Text> { tab.texts(css("[role=status] .report p")) }

pub fn overlap(one: BoundingBox, other: BoundingBox) -> Bool {
  max(one.x, other.x) < min(one.x + one.width, other.x + other.width)
    and max(one.y, other.y) < min(one.y + one.height, other.y + other.height)
}

const buttons: List<Text> = [
  "Neighbors argue", "Undo", "All two-way", "New town", "Zoom in", "Zoom out", "Show all",
]

pub fn covers_a_button(tab: BrowserTab, box: BoundingBox) -> Bool {
  buttons.any(button => overlap(box, tab.bounding_box(button)))
}

// Whether the box reaches the curb of any street.
pub fn covers_a_street(box: BoundingBox, shown: Viewport, town: Town) -> Bool {
  side = F64(shown.scale() * 8)
  town.roads.any(road => List.filled_by(41, i => road.path.pose(F32(i) / 40).at).any(at => {
    corner = shown.to_window(at - 4)
    overlap(box, BoundingBox { x: F64(corner.x), y: F64(corner.y), width: side, height: side })
  }))
}
