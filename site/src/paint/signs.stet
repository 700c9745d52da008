// Which marks to draw for the scheme, and for the wishes behind it.
import math { pi }
import shading { Rgb, direction, fract, mix, rgb, sin, smoothstep }
import ../game { Game }
import ../plan/effects { Effects }
import ../plan/ghost
import ../plan/refusal { Refusal }
import ../plan/wishes { Author }
import ../rules/network { Flow, Lane }
import ../stroke { Stroke }
import ../town/shapes { Pose }
import ../town/town { Town, half_width }
import ./marks { Arrow, Marks }
import ./roofs { Roof }

const planned = rgb(0.62, 0.74, 0.92)
const only_link = rgb(1.2, 1.05, 0.1)
const turning = rgb(2.2, 2.2, 2.6)
const refused = rgb(2.6, 0.08, 0.06)
const stranded = rgb(1.25, 1.05, 0.6)

table ink(author: Author) -> Rgb {
  :you      => rgb(0.06, 1.5, 0.62)
  :neighbor => rgb(0.1, 0.9, 2.2)
}

// The streets of the `covered` lanes are left bare, for a refusal's marks or a forecast's.
pub fn add_scheme(edit marks: Marks, game: Game, covered: [Lane]) {
  plan = game.council.plan
  var is_covered = List.filled(game.town.roads.size, false)
  for lane in covered { is_covered[lane.street] = true }

  for street, flow in plan.routes.scheme.flows {
    if is_covered[street] or plan.wishes.any(wish => wish.lane.street == street) { continue }
    if flow != :both {
      add_one_way(edit marks, game, Lane { street, is_forward: flow == :forward })
    } else if not plan.wishes.is_empty() {
      add_only_link(edit marks, game, street)
    }
  }

  for wish in plan.wishes {
    if is_covered[wish.lane.street] { continue }
    add_wish(edit marks, game.town, wish.lane, ink(wish.author), game.time())
  }
}

// As a change reaches a street, its curbs flash and its arrow appears or swings around.
fn add_one_way(edit marks: Marks, game: Game, lane: Lane) {
  pose = game.town.pose(lane, 0.5)
  before = game.change.before.routes.scheme.flows[lane.street]
  progress = if before == lane.flow() { 1 } else { game.progress_at(pose.at) }
  (swing, growth) = if before == :both { (F32(0), progress) } else { ((1 - progress) * pi, F32(1)) }
  flash = sin(progress * pi)
  marks.arrows.push(Arrow {
    pose: Pose { ..pose, heading: pose.heading.rotate(direction(swing)) },
    size: 4.2 * growth + flash * 3,
    color: planned * (1 + flash * 2),
  })

  if 0 < progress < 1 {
    add_curbs(edit marks, game.town, lane, planned * flash * 1.6)
  }
}

fn add_only_link(edit marks: Marks, game: Game, street: Size) {
  lane = Lane { street, is_forward: true }
  middle = game.town.pose(lane, 0.5)
  growth = if game.change.before.wishes.is_empty() { game.progress_at(middle.at) } else { 1 }
  add_curbs(edit marks, game.town, lane, only_link * (growth * 0.55))
  for heading in [middle.heading, middle.heading * -1] {
    pose = Pose { at: middle.at + heading * 4.6, heading }
    marks.arrows.push(Arrow { pose, size: 3.7 * growth, color: only_link })
  }
}

// A stroked street has bright curbs, and arrows that march along it.
pub fn add_wish(edit marks: Marks, town: Town, lane: Lane, color: Rgb, time: F32) {
  add_curbs(edit marks, town, lane, color)
  count = (town.roads[lane.street].path.length() / 19).to_int_clamped(1, 9)
  for i in 0..count {
    share = (F32(i) + fract(time * 0.5)) / F32(count)
    size = 4.8 * min(sin(share * pi) * 3, 1)
    marks.arrows.push(Arrow { pose: town.pose(lane, share), size, color })
  }
}

// The lines stop short of the junctions, so that they don't cross other streets.
fn add_curbs(edit marks: Marks, town: Town, lane: Lane, color: Rgb) {
  margin = 5.5 / town.roads[lane.street].path.length()
  for side in [half_width + 0.7, -half_width - 0.7] {
    points =
      List.filled_by(7, i => town.pose(lane, margin + (1 - 2 * margin) * F32(i) / 6).beside(side))
    marks.add_line(points, 0.55, color)
  }
}

// The stroke that's being drawn.
pub fn add_stroke(edit marks: Marks, stroke: Stroke) {
  marks.add_line(stroke.points(), 1, rgb(1, 1.3, 1.1))
}

// The streets that a held stroke would ask for, and the others that it would turn.
pub fn add_forecast(edit marks: Marks, game: Game, lanes: [Lane], effects: Effects) {
  for lane in effects.turned {
    add_curbs(edit marks, game.town, lane, turning * 0.4)
    marks.arrows.push(Arrow { pose: game.town.pose(lane, 0.5), size: 6.5, color: turning })
  }

  for lane in lanes {
    add_wish(edit marks, game.town, lane, ink(:you), game.time())
  }
}

// The districts that a refused stroke would have cut off light up, and the rest of the town dims.
// `alarm` is how brightly, from 0 to 1.
pub fn add_refusal(edit marks: Marks, game: Game, refusal: Refusal, alarm: F32) {
  marks.dimming = max(marks.dimming, alarm * 0.75)
  tint = stranded * (alarm * (0.85 + sin(game.time() * 7) * 0.15))
  for house in game.town.houses {
    if refusal.is_stranded(house.door.street) { marks.lit.push(Roof { plot: house.plot, tint }) }
  }

  for street, road in game.town.roads {
    if refusal.is_stranded(street) { marks.add_line(road.path.points, 1.2, tint * 0.5) }
  }

  for lane in refusal.lanes {
    add_wish(edit marks, game.town, lane, refused * alarm, game.time())
  }
}

// The ghost strokes its lane over and over.
pub fn add_ghost(edit marks: Marks, game: Game) {
  lane = ghost.lane_in(game.town) else return
  progress = fract(game.time() / 2.6) * 2
  (head, tail) = (smoothstep(0, 1, progress), smoothstep(0.7, 1.7, progress))
  color = ink(:you) * smoothstep(0, 0.15, progress) * smoothstep(1.8, 1.3, progress)
  marks.add_line(
    List.filled_by(9, i => game.town.pose(lane, mix(tail, head, F32(i) / 8)).at),
    2,
    color,
  )
  marks.arrows.push(Arrow { pose: game.town.pose(lane, head), size: 10 * min(color.g, 1), color })
}
