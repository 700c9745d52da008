// What stands in a town besides its houses: the wall, the minster, the castle and the trees.
import math { tau }
import random { Rng }
import shading { Vec2, direction, noise, vec2 }
import ./land { Land }
import ./layout { castle_center, castle_radius, isle_radius, ring_radii }
import ./shapes { Capsule, Plot }
import ./site { Site }
import ./town { half_width }

pub type Form = hall | rampart | tower | tree

pub data Fixture { form: Form, plot: Plot }

// Later fixtures stand over earlier ones.
pub fn monuments(edit site: Site, land: Land) -> List<Fixture> {
  built = minster(grounds(land, Vec2.zero(), isle_radius, 27))
    + castle(grounds(land, castle_center, castle_radius, 34))
    + wall(site, land)
  for fixture in built { site.reserve_plot(fixture.plot) }

  // No house may stand in front of a monument.
  for (center, radius) in [(land.bend(Vec2.zero()), F32(22)), (land.bend(castle_center), F32(32))] {
    site.reserve_strip(Capsule { from: center, to: center, radius })
  }

  built
}

// Where a monument stands, and how large it's built.
data Grounds { center: Vec2, axis: Vec2, scale: F32 }

// The land may squeeze the loop of streets around a monument, so one that would need `reach` meters
// is scaled to the room that there is.
fn grounds(land: Land, place: Vec2, loop_radius: F32, reach: F32) -> Grounds {
  center = land.bend(place)
  around = land.path(40, share => place + direction(share * tau) * loop_radius).points
  room = (around.map(point => (point - center).length()).min() else 0) - half_width
  axis = (land.bend(place + vec2(25, 0)) - land.bend(place - vec2(25, 0))).normalize_or_zero()
  Grounds { center, axis, scale: min(room / reach, 1) }
}

fn Grounds.to_world(self, offset: Vec2) -> Vec2 { @center + offset.rotate(@axis) * @scale }

fn part(grounds: Grounds, form: Form, offset: Vec2, half: Vec2) -> Fixture {
  Fixture {
    form,
    plot: Plot { center: grounds.to_world(offset), axis: grounds.axis, half: half * grounds.scale },
  }
}

fn minster(grounds: Grounds) -> List<Fixture> {
  [
    part(grounds, :tower, vec2(17, 0), vec2(7.5, 7.5)),
    part(grounds, :hall, vec2(-6, 0), vec2(14, 10)),
    part(grounds, :hall, vec2(7, 0), vec2(5.5, 17)),
    part(grounds, :hall, vec2(-2, 0), vec2(20, 6)),
    part(grounds, :tower, vec2(7, 0), vec2(5, 5)),
    part(grounds, :tower, vec2(-20, -7), vec2(4.5, 4.5)),
    part(grounds, :tower, vec2(-20, 7), vec2(4.5, 4.5)),
  ]
}

fn castle(grounds: Grounds) -> List<Fixture> {
  corners = List.filled_by(6, i => grounds.to_world(direction(F32(i) * tau / 5) * vec2(29, 24)))
  List.filled_by(5, i => rampart(corners[i], corners[i + 1]))
    + corners[1..].map(corner => tower(corner))
    + [
      part(grounds, :hall, vec2(-2, 0), vec2(12, 7)),
      part(grounds, :tower, vec2(8, -3), vec2(7, 7)),
    ]
}

fn rampart(from: Vec2, to: Vec2) -> Fixture {
  half = vec2((to - from).length() / 2 + 0.4, 2)
  Fixture {
    form: :rampart,
    plot: Plot { center: from.mix(to, 0.5), axis: (to - from).normalize_or_zero(), half },
  }
}

fn tower(at: Vec2) -> Fixture { Fixture { form: :tower, plot: Plot.square(at, 5) } }

// The wall stops short of the river and of each road, and has a tower at each end.
fn wall(site: Site, land: Land) -> List<Fixture> {
  radius = ring_radii[ring_radii.size - 1] + 27
  points = land.path(240, share => direction(share * tau) * radius).points
  is_clear = points.map(point => site.is_free(Plot.square(point, 4)))
  var ramparts = List<Fixture>(), towers = List<Fixture>()
  for i in 1..points.size {
    if is_clear[i - 1] and is_clear[i] {
      ramparts.push(rampart(points[i - 1], points[i]))
      if i % 10 == 0 { towers.push(tower(points[i])) }
    } else if is_clear[i - 1] != is_clear[i] {
      towers.push(tower(points[if is_clear[i] { i } else { i - 1 }]))
    }
  }

  ramparts + towers
}

// Trees fill the yards, and gather into woods outside the wall.
pub fn trees(edit site: Site, edit rng: Rng, land: Land) -> List<Fixture> {
  var planted = List<Fixture>()
  for _ in 0..7000 {
    place = vec2(F32(rng.float()) - 0.5, F32(rng.float()) - 0.5) * vec2(1300, 1000)
    woodedness = if place.length() < 300 { 0.85 } else { noise(place / 120 + F32(land.seed % 100)) }
    plot = Plot.square(land.bend(place), 3 + F32(rng.float()) * 2.5)
    if woodedness + F32(rng.float()) * 0.2 > 0.72 and site.try_to_take(plot) {
      planted.push(Fixture { form: :tree, plot: Plot { ..plot, half: plot.half * 1.45 } })
    }
  }

  planted
}
