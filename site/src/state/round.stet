// A round is your time in one town. A new town starts it afresh, apart from what the neighbors take
// along. The vars in this folder's other files all outlast it.
import shading { Vec2 }
import ../game { Game }
import ../plan/effects { Effects }
import ../plan/grievance { Grievance }
import ../plan/refusal { Refusal }
import ../report { Report }
import ../rules/network { Lane }
import ../stroke { Stroke }
import ../target
import ./neighbors { Activity, Neighbors }
import ./notices

pub type Hand = pen | pointer(Int)

// A stroke belongs to the hand that began it. `unread` has the places that a pointer has passed
// while its press may still be a tap.
data Held { stroke: Stroke, hand: Hand, unread: List<Vec2> = [] }

// What you've been doing in this town.
data Doings {
  held: Held? = none,

  // It's a forecast just while a stroke is held and covers a street.
  report: Report? = none,

  // What the household that's being visited has to say. It follows each change of plan.
  visit: Grievance? = none,

  // Whether you've made a stroke or taken a side, even one that only Undo could bring back.
  has_your_work: Bool = false,
}

pub fn first_game() -> Game { Game(1) }

pub var game = first_game()
var neighbors = Neighbors()
var doings = Doings {}

pub fn found_town() {
  (@game, @neighbors, @doings) = (Game(@seed + 1), @neighbors.in_new_town(), Doings {})
}

pub live seed = @game.town.seed
pub live is_two_way = @game.council.plan.wishes.is_empty()
pub live do_neighbors_argue = @neighbors.do_argue
pub live stroke = @doings.held?.stroke
pub live is_stroking = @doings.held is not none
pub live report = @doings.report
pub live worst_hit = @report?.worst_hit()
pub live visit = @doings.visit
pub live has_your_work = @doings.has_your_work

fn activity() -> Activity {
  if @is_stroking { :stroking } else if @visit is none { :watching } else { :visiting }
}

pub fn tick() {
  before = @game.time()
  @game.tick()
  asked = @neighbors.tick(@game, @game.time() - before, activity()) else return
  match @game.propose(asked.lanes, :neighbor) {
    none => {
      notices.show(asked.plea, :info)
      follow_plan()
    }
    some(refusal) => notices.show("{asked.plea} {refusal.explanation(@game.town)}", :error)
  }
}

pub fn toggle_neighbors() {
  if @neighbors.do_argue { @neighbors.quiet() } else { @neighbors.stir_up(@game) }
}

pub fn is_held_by(hand: Hand) -> Bool { @doings.held?.hand == hand }

pub fn begin_stroke(hand: Hand, at: Vec2) { @doings.held = Held { stroke: Stroke(at), hand } }

// The place is only read if the stroke is extended later.
pub fn note_place(hand: Hand, at: Vec2) {
  if is_held_by(hand) and edit @doings.held is some(held) { held.unread.push(at) }
}

pub fn extend_stroke(to: Vec2) {
  if edit @doings.held is some(held) {
    for at in replace(edit held.unread, []) + [to] { held.stroke.extend(@game.town, at) }
  }

  weigh_stroke()
}

// A forecast takes most of a frame, so it's only made when the stroke's streets have changed.
fn weigh_stroke() {
  lanes = @doings.held?.stroke.lanes(@game.town) else return
  if @report is some(:held(weighed, _)) {
    if weighed == lanes { return }
    close_report()
  }

  if not lanes.is_empty() { @doings.report = :held(lanes, @game.forecast(lanes)) }
}

// Returns the stroke that this hand was holding, if any.
pub fn end_stroke(hand: Hand) -> Stroke? {
  if is_held_by(hand) { @doings.held.take()?.stroke } else { none }
}

// Every pinch begins as a stroke, so nothing is said of one that covered no street.
pub fn drop_stroke() {
  @doings.held = none
  if @report is some(:held(_, _)) { @doings.report = :dropped }
}

pub fn make_stroke(ended: Stroke) {
  lanes = ended.lanes(@game.town)
  if not lanes.is_empty() { follow_verdict(lanes, @game.propose(lanes, :you)) }
}

pub fn take_side() {
  grievance = @visit else return
  lanes = grievance.demands(@game.town)
  if not @is_stroking and not lanes.is_empty() { follow_verdict(lanes, @game.take_side(grievance)) }
}

// Tells what came of asking for these lanes as your own.
fn follow_verdict(lanes: [Lane], verdict: Refusal?) {
  @neighbors.quiet()
  if verdict is some(refusal) {
    notices.show(refusal.explanation(@game.town), :error)
    close_report()
  } else {
    @doings.has_your_work = true
    follow_plan()
    @doings.report = :made(Effects(@game.change.before, @game.council.plan, lanes))
  }
}

// A tap on a stroked street lets that go, and one on a house visits it. Any other ends the visit.
pub fn tap(at: Vec2) {
  match target.find(@game.town, @game.council.plan.wishes, at) {
    :stroked_street(street) => if @game.let_go(street) { follow_plan() }
    :house(house) if house != @visit?.house => call_on(house)
    else => call_on(none)
  }
}

pub fn undo() {
  @game.undo()
  @neighbors.quiet()
  follow_plan()
}

pub fn make_two_way() {
  @game.let_all_go()
  @neighbors.quiet()
  follow_plan()
}

// Brings the card and any forecast up to date with a new plan, and forgets an earlier stroke.
fn follow_plan() {
  call_on(@visit?.house)
  close_report()
  weigh_stroke()
}

pub fn call_on(house: Size?) {
  @doings.visit = house.map(found => Grievance(@game.town, @game.council, found))
}

pub fn close_report() { @doings.report = none }
