// What the pointers and the keyboard's pen do: stroke, tap, or move the map.
import shading { Vec2, vec2 }
import extra/gestures
import ./map
import ./round

// How far a key moves the pen, in pixels.
const pen_step: F32 = 6

var pointers = gestures.Pointers()

// The pen is a pointer for the keyboard. This is its place in the window, once a key has used it.
pub var pen: Vec2? = none

fn place_of(event: PointerEvent) -> Vec2 { map.viewport.to_world(vec2(F32(event.x), F32(event.y))) }

// One finger or the main button strokes. Two fingers, another button or Shift move the map.
pub fn press(event: PointerEvent) {
  @pointers.press(event)
  @pen = none
  round.drop_stroke()
  begins_stroke = @pointers.count() == 1 and event.button == 0 and not event.shift
  if begins_stroke { round.begin_stroke(:pointer(event.id), place_of(event)) }
}

pub fn move(event: PointerEvent) {
  match @pointers.move(event) {
    none => round.note_place(:pointer(event.id), place_of(event))
    some(_) if round.is_stroking => round.extend_stroke(place_of(event))
    some(motion) => map.follow(motion)
  }
}

// A pointer that was pressed on a card or a button may lift over the map too.
pub fn lift(event: PointerEvent) {
  is_tap = @pointers.lift(event)
  ended = round.end_stroke(:pointer(event.id)) else return
  if is_tap { round.tap(place_of(event)) } else { round.make_stroke(ended) }
}

pub fn cancel(event: PointerEvent) {
  @pointers.cancel(event)
  if round.is_held_by(:pointer(event.id)) { round.drop_stroke() }
}

// The pen appears in the middle of the window, and stays inside it. It waits while a pointer is
// down.
fn shift_pen(pixels: Vec2) -> Vec2? {
  if @pointers.count() > 0 { return none }
  place = ((@pen else map.viewport.size / 2) + pixels).max(Vec2.zero()).min(map.viewport.size)
  @pen = place
  map.viewport.to_world(place)
}

pub fn move_pen(direction: Vec2) {
  if shift_pen(direction * pen_step) is some(at) { round.extend_stroke(at) }
}

// Begins a stroke at the pen, or finishes the one that's begun.
pub fn stroke_with_pen() {
  at = shift_pen(Vec2.zero()) else return
  match round.end_stroke(:pen) {
    some(ended) => round.make_stroke(ended)
    none => round.begin_stroke(:pen, at)
  }
}

pub fn tap_with_pen() {
  if not round.is_stroking and shift_pen(Vec2.zero()) is some(at) { round.tap(at) }
}
