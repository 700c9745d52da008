// Where the streets go. The town is rings of streets around an island, cut in two by a river, with
// a castle and a hamlet outside its wall. Each of those three has just one way in.
import math { pi }
import random { Rng }
import shading { Vec2, direction, mix, vec2 }
import ./sketch { Line, Sketch }

pub const ring_radii: [F32; _] = [88, 136, 184, 232, 280]
pub const quay_offset: F32 = 27
pub const isle_radius: F32 = 33
pub const castle_radius: F32 = 43
pub const castle_center = vec2(-392, 70)
pub const hamlet_center = vec2(398, -50)

const block_length: F32 = 66

// Junctions that would be closer than this are made into one crossroads.
const shortest_street: F32 = 24

// Half of a ring, on the west bank if `side` is -1 and on the east if it's 1. Each stop is a
// junction, with its share of the way from the north quay to the south one.
data Arc { side: F32, radius: F32, stops: List<(F32, Size)> = [] }

fn Arc.sweep(self) -> F32 { pi - 2 * (quay_offset / @radius).asin() }
fn Arc.length(self) -> F32 { @sweep() * @radius }
fn Arc.junctions(self) -> List<Size> { @stops.sorted_by(stop => stop.0).map(stop => stop.1) }

// Finds or adds a junction at about this share of the arc.
fn Arc.stop_near(edit self, edit sketch: Sketch, share: F32) -> (F32, Size) {
  near = @stops.first_where(stop => (stop.0 - share).abs() * @length() < shortest_street)
  if near is some(stop) { return stop }

  at = direction((share - 0.5) * @sweep()) * vec2(@side, 1) * @radius
  stop = (share, sketch.add_junction(at))
  @stops.push(stop)
  stop
}

pub fn draw_streets(edit rng: Rng) -> Sketch {
  var sketch = Sketch {}
  west = add_bank(edit sketch, edit rng, -1)
  east = add_bank(edit sketch, edit rng, 1)
  add_bridges(edit sketch, edit rng, west, east)
  make_irregular(edit sketch, edit rng)

  inner = if rng.chance(0.5) { west[0] } else { east[0] }
  add_isle(edit sketch, inner.junctions())
  add_castle(edit sketch, west[west.size - 1].junctions())
  add_hamlet(edit sketch, east[east.size - 1].junctions())
  sketch
}

fn add_bank(edit sketch: Sketch, edit rng: Rng, side: F32) -> List<Arc> {
  var arcs = ring_radii.map(radius => Arc { side, radius })
  for ring in 1..arcs.size {
    // The first and last of these cross streets are the quays.
    count = (arcs[ring].length() / block_length).to_int_clamped(2, 99)
    for i in 0..=count {
      jitter = if 0 < i < count { F32(rng.float()) * 0.4 - 0.2 } else { 0 }
      (share, from) = arcs[ring - 1].stop_near(edit sketch, (F32(i) + jitter) / F32(count))

      // Two streets from one junction would leave a sliver between them.
      if sketch.lines.last()?.from == from { continue }
      (_, to) = arcs[ring].stop_near(edit sketch, mix(share, F32(i) / F32(count), 0.4))
      sketch.lines.push(Line { from, to })
    }
  }

  for arc in arcs {
    stops = arc.junctions()
    for i in 1..stops.size {
      sketch.lines.push(Line { from: stops[i - 1], to: stops[i], pivot: Vec2.zero() })
    }
  }

  arcs
}

// There are two bridges to the north of the isle, and two to the south.
fn add_bridges(edit sketch: Sketch, edit rng: Rng, west: [Arc], east: [Arc]) {
  for side in [F32(-1), 1] {
    for ring in [rng.below(2), 3 + rng.below(2)] {
      at = vec2(0, side * ring_radii[ring])
      from = sketch.nearest(west[ring].junctions(), at)
      to = sketch.nearest(east[ring].junctions(), at)
      sketch.lines.push(Line { from, to, is_bridge: true })
    }
  }
}

// Builds over some streets, and leaves a blind alley of a few of those.
fn make_irregular(edit sketch: Sketch, edit rng: Rng) {
  for attempt in 0..20 {
    index = rng.below(sketch.lines.size)
    line = copy sketch.lines[index]
    (middle, start) = (sketch.place_on(line, 0.5), sketch.junctions[line.from])
    is_quay = middle.x.abs() < quay_offset + 1 or middle.length() < ring_radii[0] + 1
    if is_quay or not sketch.try_to_erase(index) { continue }

    if attempt % 2 == 0 and (middle - start).length() > 22 {
      to = sketch.add_junction(sketch.place_on(line, 0.55))
      sketch.lines.push(Line { ..line, to })
    }
  }
}

fn add_isle(edit sketch: Sketch, quay: [Size]) {
  from = quay[quay.size / 2]
  shore = copy sketch.junctions[from]
  corners = sketch.add_loop(Vec2.zero(), isle_radius, 4, shore.y.atan2(shore.x))
  sketch.lines.push(Line { from, to: corners[0], is_bridge: true })
}

fn add_castle(edit sketch: Sketch, edge: [Size]) {
  corners = sketch.add_loop(castle_center, castle_radius, 5, -0.2)
  from = sketch.nearest(edge, castle_center)
  sketch.lines.push(Line { from, to: corners[0] })
}

fn add_hamlet(edit sketch: Sketch, edge: [Size]) {
  corners = sketch.add_loop(hamlet_center, 46, 6, pi)
  from = sketch.nearest(edge, hamlet_center)
  sketch.lines.push(Line { from, to: corners[0] })
  sketch.lines.push(Line { from: corners[1], to: corners[4] })

  farm = sketch.add_junction(hamlet_center + vec2(-26, 104))
  sketch.lines.push(Line { from: corners[5], to: farm })
}
