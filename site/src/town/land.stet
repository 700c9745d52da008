// The lie of the land, which bends a sketch's straight river and round rings into a real town's.
import math { tau }
import shading { Vec2, direction, mix, noise, random, sin, vec2 }
import ./layout { isle_radius, quay_offset, ring_radii }
import ./shapes { Capsule, Path }

pub data Land { seed: Int }

// Where a place in the sketch is in the world.
pub fn Land.bend(self, at: Vec2) -> Vec2 {
  offset = vec2(random(@seed), random(@seed + 1)) * 100
  meander = sin(at.y / 110 + random(@seed + 2) * tau) * 22 + at.y * 0.16
  bent = at + swirl(at / 150 + offset) * 46 + swirl(at / 55 - offset) * 11
  vec2(bent.x * 1.25 + meander, bent.y + at.x * -0.06)
}

fn swirl(at: Vec2) -> Vec2 { vec2(noise(at), noise(at + vec2(37.2, 11.9))) - 0.5 }

// `place` gives the sketch's place for each share of the way, from 0 to 1.
pub fn Land.path(self, piece_count: Size, place: fn(F32) -> Vec2) -> Path {
  Path { points: List.filled_by(piece_count + 1, i => @bend(place(F32(i) / F32(piece_count)))) }
}

// The river, which parts to go around the isle.
pub fn Land.water(self) -> List<Capsule> {
  (shore, quay) = (isle_radius + 21, ring_radii[0] - 8)
  var water = List<Capsule>()
  for side in [F32(-1), 1] {
    water.append(
      @channel(
        share => vec2(8 - quay_offset, side * mix(quay, 640, share)),
        share => vec2(quay_offset - 8, side * mix(quay, 640, share)),
      )
    )
  }

  water + @channel(share => direction(share * tau) * shore, share => direction(share * tau) * quay)
}

// Fills the space between two banks.
fn Land.channel(self, left_bank: fn(F32) -> Vec2, right_bank: fn(F32) -> Vec2) -> List<Capsule> {
  (left, right) = (@path(56, left_bank).points, @path(56, right_bank).points)
  List.filled_by(left.size - 1, i => Capsule {
    from: left[i].mix(right[i], 0.5),
    to: left[i + 1].mix(right[i + 1], 0.5),
    radius: (left[i] - right[i]).length() * 0.47,
  })
}
