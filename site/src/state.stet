// What the page knows, and what the pointer and the keyboard's pen do to it.
import shading { Vec2, vec2 }
import extra/gestures
import widgets/toasts
import ./game { Game }
import ./neighbors { Activity, Neighbors }
import ./plan/effects { Effects }
import ./plan/grievance { Grievance }
import ./plan/refusal { Refusal }
import ./report { Report }
import ./rules/network { Lane }
import ./stroke { Stroke }
import ./target
import ./units { unbroken }
import ./viewport { Viewport }

// How far a key moves the pen, in pixels.
const pen_step: F32 = 6

pub fn first_game() -> Game { Game(1) }

pub var game = first_game()
pub live seed = @game.town.seed
pub var viewport = Viewport {}

// What the household that's being visited has to say. It follows each change of plan.
pub var visit: Grievance? = none

var neighbors = Neighbors()
pub live do_neighbors_argue = @neighbors.do_argue

// Whether you've made a stroke or taken a side in this town, even one that only Undo could bring
// back.
pub var has_your_work = false

type Hand = pen | pointer(Int)

// A stroke belongs to the hand that began it. `unread` has the places that a pointer has passed
// while its press may still be a tap.
data Held { stroke: Stroke, hand: Hand, unread: List<Vec2> = [] }

var pointers = gestures.Pointers()
var held: Held? = none
pub live stroke = @held?.stroke
pub live is_stroking = @held is not none

// It's a forecast just while a stroke is held and covers a street.
pub var report: Report? = none
pub live worst_hit = @report?.worst_hit()

// How many notices there have been.
pub var notice_count = 0

// The pen is a pointer for the keyboard. This is its place in the window, once a key has used it.
pub var pen: Vec2? = none

pub fn tick() {
  before = @game.time()
  @game.tick()
  you: Activity = if @is_stroking {
    :stroking
  } else if @visit is none {
    :watching
  } else {
    :visiting
  }

  asked = @neighbors.tick(@game, @game.time() - before, you) else return
  match @game.propose(asked.lanes, :neighbor) {
    none => {
      notify(asked.plea, :info)
      follow_plan()
    }
    some(refusal) => notify("{asked.plea} {refusal.explanation(@game.town)}", :error)
  }
}

pub fn toggle_neighbors() {
  if @neighbors.do_argue { @neighbors.quiet() } else { @neighbors.stir_up(@game) }
}

// A notice replaces the last one. A toast only goes with its caller if it has a button, so it's
// given one, which style.css hides.
pub action notify(text: Text, kind: toasts.Kind) {
  restart if running

  @notice_count += 1
  _ = await toasts.show_with_button(unbroken(text), "OK", kind: kind, duration: 5s)
}

pub fn fit_town() { @viewport.make_room_for(@game.town) }

pub fn fit_window() {
  (width, height) = Window.size()
  size = vec2(F32(max(width, 1)), F32(max(height, 1)))
  if size != @viewport.size { @viewport.resize(size) }
}

fn place_of(event: PointerEvent) -> Vec2 { @viewport.to_world(vec2(F32(event.x), F32(event.y))) }

// One finger or the main button strokes. Two fingers, another button or Shift move the map.
pub fn press(event: PointerEvent) {
  @pointers.press(event)
  @pen = none
  drop_stroke()
  begins_stroke = @pointers.count() == 1 and event.button == 0 and not event.shift
  if begins_stroke {
    @held = Held { stroke: Stroke(place_of(event)), hand: :pointer(event.id) }
  }
}

pub fn move(event: PointerEvent) {
  motion = @pointers.move(event) else {
    if edit @held is some(held) and held.hand == :pointer(event.id) {
      held.unread.push(place_of(event))
    }

    return
  }

  if @is_stroking { extend_stroke(place_of(event)) } else { @viewport.follow(motion) }
}

fn extend_stroke(to: Vec2) {
  if edit @held is some(held) {
    for at in replace(edit held.unread, []) + [to] { held.stroke.extend(@game.town, at) }
  }

  weigh_stroke()
}

// A forecast takes most of a frame, so it's only made when the stroke's streets have changed.
fn weigh_stroke() {
  lanes = @held?.stroke.lanes(@game.town) else return
  if @report is some(:held(weighed, _)) {
    if weighed == lanes { return }
    @report = none
  }

  if not lanes.is_empty() { @report = :held(lanes, @game.forecast(lanes)) }
}

fn is_held_by(hand: Hand) -> Bool { @held?.hand == hand }

// Returns the stroke that this hand was holding, if any.
fn end_stroke(hand: Hand) -> Stroke? {
  if is_held_by(hand) { @held.take()?.stroke } else { none }
}

// A pointer that was pressed on a card or a button may lift over the map too.
pub fn lift(event: PointerEvent) {
  is_tap = @pointers.lift(event)
  ended = end_stroke(:pointer(event.id)) else return
  if is_tap { tap(place_of(event)) } else { finish(ended) }
}

fn finish(ended: Stroke) {
  lanes = ended.lanes(@game.town)
  if not lanes.is_empty() { follow_verdict(lanes, @game.propose(lanes, :you)) }
}

pub fn take_side() {
  grievance = @visit else return
  lanes = grievance.demands(@game.town)
  if not @is_stroking and not lanes.is_empty() { follow_verdict(lanes, @game.take_side(grievance)) }
}

// Tells what came of asking for these lanes as your own.
fn follow_verdict(lanes: [Lane], verdict: Refusal?) {
  @neighbors.quiet()
  if verdict is some(refusal) {
    notify(refusal.explanation(@game.town), :error)
    @report = none
  } else {
    @has_your_work = true
    follow_plan()
    @report = :made(Effects(@game.change.before, @game.council.plan, lanes))
  }
}

pub fn cancel(event: PointerEvent) {
  @pointers.cancel(event)
  if is_held_by(:pointer(event.id)) { drop_stroke() }
}

// The pen appears in the middle of the window, and stays inside it. It waits while a pointer is
// down.
fn shift_pen(pixels: Vec2) -> Vec2? {
  if @pointers.count() > 0 { return none }
  place = ((@pen else @viewport.size / 2) + pixels).max(Vec2.zero()).min(@viewport.size)
  @pen = place
  @viewport.to_world(place)
}

pub fn move_pen(direction: Vec2) {
  if shift_pen(direction * pen_step) is some(at) { extend_stroke(at) }
}

// Begins a stroke at the pen, or finishes the one that's begun.
pub fn stroke_with_pen() {
  at = shift_pen(Vec2.zero()) else return
  if end_stroke(:pen) is some(ended) {
    finish(ended)
  } else {
    @held = Held { stroke: Stroke(at), hand: :pen }
  }
}

pub fn tap_with_pen() {
  if not @is_stroking and shift_pen(Vec2.zero()) is some(at) { tap(at) }
}

// Every pinch begins as a stroke, so nothing is said of one that covered no street.
pub fn drop_stroke() {
  @held = none
  if @report is some(:held(_, _)) { @report = :dropped }
}

pub fn close_report() { @report = none }

pub fn move_map(motion: gestures.Motion) { @viewport.follow(motion) }
pub fn zoom_by(factor: F64) { @viewport.zoom_by(factor) }

// A tap on a stroked street lets that go, and one on a house visits it. Any other ends the visit.
fn tap(at: Vec2) {
  match target.find(@game.town, @game.council.plan.wishes, at) {
    :stroked_street(street) => if @game.let_go(street) { follow_plan() }
    :house(house) if house != @visit?.house => call_on(house)
    else => call_on(none)
  }
}

pub fn call_on(house: Size?) {
  @visit = house.map(found => Grievance(@game.town, @game.council, found))
}

// Brings the card and any forecast up to date with a new plan, and forgets an earlier stroke.
fn follow_plan() {
  call_on(@visit?.house)
  @report = none
  weigh_stroke()
}

pub fn undo() {
  @game.undo()
  @neighbors.quiet()
  follow_plan()
}

pub fn make_two_way() {
  @game.let_all_go()
  @neighbors.quiet()
  follow_plan()
}

pub fn found_town() {
  @game = Game(@seed + 1)
  @neighbors = @neighbors.in_new_town()
  (@visit, @held, @report, @has_your_work) = (none, none, none, false)
}
