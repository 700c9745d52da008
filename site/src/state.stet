// What the page knows, and what the pointer does to it.
import shading { Vec2, vec2 }
import widgets/toasts
import ./game { Game }
import ./paint/marks { Marks }
import ./paint/signs
import ./stroke { Stroke }
import ./viewport { Viewport }

// How near to a street a tap has to be, in meters.
const tap_reach: F32 = 7

pub var game = Game(1)
pub var viewport = Viewport {}

var stroke: Stroke? = none

pub fn tick() { @game.tick() }

pub fn fit_window() {
  (width, height) = Window.size()
  @viewport.size = vec2(F32(max(width, 1)), F32(max(height, 1)))
}

pub fn overlay() -> Marks {
  var marks = Marks {}
  signs.add_scheme(edit marks, @game)
  signs.add_refusal(edit marks, @game)
  if @stroke is some(stroke) { signs.add_stroke(edit marks, @game, stroke) }
  marks
}

fn place_of(event: PointerEvent) -> Vec2 { @viewport.to_world(vec2(F32(event.x), F32(event.y))) }

pub fn press(event: PointerEvent) { @stroke = Stroke(place_of(event)) }

pub fn move(event: PointerEvent) {
  at = place_of(event)
  if edit @stroke is some(stroke) { stroke.extend(@game.town, at) }
}

pub fn lift(event: PointerEvent) {
  ended = @stroke.take() else return
  if ended.points.size == 1 { return tap(place_of(event)) }

  refusal = @game.propose(ended.lanes(@game.town), :you) else return
  toasts.show(refusal.explanation(), kind: :error)
}

pub fn cancel() { @stroke = none }

fn tap(at: Vec2) {
  if @game.town.street_near(at, tap_reach) is some((street, _)) { _ = @game.withdraw(street) }
}
