// What the page knows, and what the pointer and the keyboard's pen do to it.
import random
import shading { Vec2, vec2 }
import extra/gestures
import widgets/toasts
import ./game { Game }
import ./paint/marks { Marks }
import ./paint/signs
import ./paint/tour
import ./plan/grievance { Grievance }
import ./plan/petition
import ./stroke { Stroke }
import ./target
import ./units { unbroken }
import ./viewport { Viewport }

// The seconds from one neighbor's stroke to the next.
const patience: F32 = 20

// How far a key moves the pen, in pixels.
const pen_step: F32 = 6

pub fn first_game() -> Game { Game(1) }

pub var game = first_game()
pub live seed = @game.town.seed
pub var viewport = Viewport {}

// What the household that's being visited has to say. It follows each change of plan.
pub var visit: Grievance? = none

// The neighbors keep the town changing for someone who only watches, until that person joins in.
pub var do_neighbors_argue = true
var quiet_since: F32 = 0
var rng = random.new(1)

// Whether you've made a stroke in this town, even one that only Undo could bring back.
pub var has_your_work = false

var pointers = gestures.Pointers()
var stroke: Stroke? = none
pub live is_stroking = @stroke is not none

// The pen is a pointer for the keyboard. This is its place in the window, once a key has used it.
pub var pen: Vec2? = none

pub fn tick() {
  @game.tick()
  is_busy = @is_stroking or @visit is not none
  if @do_neighbors_argue and not is_busy and @game.time() >= @quiet_since + patience {
    hear_neighbor()
  }
}

fn hear_neighbor() {
  @quiet_since = @game.time()
  asked = petition.raise(@game.town, @game.council, edit @rng) else return
  match @game.propose(asked.lanes, :neighbor) {
    none => toasts.show(unbroken(asked.plea))
    some(refusal) =>
      toasts.show(unbroken("{asked.plea} {refusal.explanation(@game.town)}"), kind: :error)
  }
}

// The first neighbor speaks up at once.
pub fn let_neighbors_argue(is_allowed: Bool) {
  (@do_neighbors_argue, @quiet_since) = (is_allowed, @game.time() - patience)
}

pub fn fit_town() { @viewport.make_room_for(@game.town) }

pub fn fit_window() {
  (width, height) = Window.size()
  size = vec2(F32(max(width, 1)), F32(max(height, 1)))
  if size != @viewport.size { @viewport.resize(size) }
}

pub fn overlay() -> Marks {
  var marks = Marks {}
  signs.add_scheme(edit marks, @game)
  if @visit is some(grievance) { tour.add(edit marks, @game, grievance) }
  signs.add_refusal(edit marks, @game)
  if @stroke is some(stroke) {
    signs.add_stroke(edit marks, @game, stroke)
  } else if @game.council.best_detour is none {
    signs.add_hint(edit marks, @game)
  }

  marks
}

fn place_of(event: PointerEvent) -> Vec2 { @viewport.to_world(vec2(F32(event.x), F32(event.y))) }

// One finger or the main button strokes. Two fingers, another button or Shift move the map.
pub fn press(event: PointerEvent) {
  @pointers.press(event)
  @pen = none
  begins_stroke = @pointers.count() == 1 and event.button == 0 and not event.shift
  @stroke = if begins_stroke { Stroke(place_of(event)) } else { none }
}

pub fn move(event: PointerEvent) {
  motion = @pointers.move(event) else return
  at = place_of(event)
  if edit @stroke is some(stroke) {
    stroke.extend(@game.town, at)
  } else {
    @viewport.follow(motion)
  }
}

pub fn lift(event: PointerEvent) {
  is_tap = @pointers.lift(event)
  ended = @stroke.take() else return
  if is_tap { tap(place_of(event)) } else { finish(ended) }
}

fn finish(ended: Stroke) {
  lanes = ended.lanes(@game.town)
  if lanes.is_empty() { return }

  @do_neighbors_argue = false
  if @game.propose(lanes, :you) is some(refusal) {
    toasts.show(unbroken(refusal.explanation(@game.town)), kind: :error)
  } else {
    @has_your_work = true
  }

  revisit()
}

pub fn cancel(event: PointerEvent) {
  @pointers.cancel(event)
  @stroke = none
}

// The pen appears in the middle of the window, and stays inside it. It waits while a pointer is
// down.
fn shift_pen(pixels: Vec2) -> Vec2? {
  if @pointers.count() > 0 { return none }
  place = ((@pen else @viewport.size / 2) + pixels).max(Vec2.zero()).min(@viewport.size)
  @pen = place
  @viewport.to_world(place)
}

pub fn move_pen(direction: Vec2) {
  at = shift_pen(direction * pen_step) else return
  if edit @stroke is some(stroke) { stroke.extend(@game.town, at) }
}

// Begins a stroke at the pen, or finishes the one that's begun.
pub fn stroke_with_pen() {
  at = shift_pen(Vec2.zero()) else return
  if @stroke.take() is some(ended) { finish(ended) } else { @stroke = Stroke(at) }
}

pub fn tap_with_pen() {
  if not @is_stroking and shift_pen(Vec2.zero()) is some(at) { tap(at) }
}

pub fn drop_stroke() { @stroke = none }

pub fn move_map(motion: gestures.Motion) { @viewport.follow(motion) }
pub fn zoom_by(factor: F64) { @viewport.zoom_by(factor) }

// A tap on a stroked street lets that go, and one on a house visits it. Any other ends the visit.
fn tap(at: Vec2) {
  match target.find(@game.town, @game.council.plan.wishes, at) {
    :stroked_street(street) => if @game.withdraw(street) { revisit() }
    :house(house) if house != @visit?.house => call_on(house)
    else => call_on(none)
  }
}

pub fn call_on(house: Size?) {
  @visit = house.map(found => Grievance(@game.town, @game.council, found))
}

fn revisit() { call_on(@visit?.house) }

pub fn undo() {
  @game.undo()
  @do_neighbors_argue = false
  revisit()
}

pub fn make_two_way() {
  @game.withdraw_all()
  @do_neighbors_argue = false
  revisit()
}

pub fn found_town() {
  @game = Game(@seed + 1)
  (@visit, @stroke, @quiet_since, @has_your_work) = (none, none, 0, false)
}
