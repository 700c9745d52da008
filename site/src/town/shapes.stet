// The shapes that the town is made of. Places are in meters, with x to the right and y down.
import shading { Quad, Vec2, saturate, vec2 }

// Everything within `radius` of a line.
pub data Capsule { from: Vec2, to: Vec2, radius: F32 }

// How far along the line its nearest point to `at` is, from 0 to 1.
pub fn Capsule.share_at(self, at: Vec2) -> F32 {
  span = @to - @from
  saturate((at - @from).dot(span) / max(span.length_squared(), 0.0001))
}

// The distance from the outline, which is negative inside.
pub fn Capsule.distance_to(self, at: Vec2) -> F32 {
  (at - @from.mix(@to, @share_at(at))).length() - @radius
}

pub fn Capsule.quad(self, margin: F32) -> Quad {
  // A circle has no direction of its own, so it's nudged to give it one.
  Quad.stroke(@from, @to + vec2(0.001, 0), @radius + margin)
}

// A curve, as a chain of straight pieces that are all about the same length.
pub data Path { points: List<Vec2> } where points.size >= 2

pub fn Path.pieces(self, radius: F32) -> List<Capsule> {
  List.filled_by(@points.size - 1, i => Capsule { from: @points[i], to: @points[i + 1], radius })
}

pub fn Path.length(self) -> F32 { @pieces(0).sum(piece => (piece.to - piece.from).length()) }

// A point on a path, and the direction in which the path runs there.
pub data Pose { at: Vec2, heading: Vec2 }

// `share` is 0 at the path's start, and 1 at its end.
pub fn Path.pose(self, share: F32) -> Pose {
  place = share * F32(@points.size - 1)
  piece = place.to_int_clamped(0, @points.size - 2)
  (from, to) = (@points[piece], @points[piece + 1])
  Pose { at: from.mix(to, place - F32(piece)), heading: (to - from).normalize_or_zero() }
}

// The point that's this far to the right of the heading.
pub fn Pose.beside(self, meters: F32) -> Vec2 { @at + @heading.perpendicular() * meters }

// A rectangle of ground. `half.x` is measured along `axis`, which is a unit vector.
pub data Plot { center: Vec2, axis: Vec2, half: Vec2 }

pub fn Plot.square(center: Vec2, radius: F32) -> Plot {
  Plot { center, axis: vec2(1, 0), half: vec2(radius, radius) }
}

// A place in the plot's own frame, from its center, and the reverse.
pub fn Plot.to_local(self, at: Vec2) -> Vec2 { (at - @center).rotate(vec2(@axis.x, -@axis.y)) }
pub fn Plot.to_world(self, local: Vec2) -> Vec2 { @center + local.rotate(@axis) }

// The distance from the outline, which is negative inside.
pub fn Plot.distance_to(self, at: Vec2) -> F32 {
  outside = @to_local(at).abs() - @half
  outside.max(Vec2.zero()).length() + min(max(outside.x, outside.y), 0)
}

pub fn Plot.quad(self, margin: F32) -> Quad {
  Quad {
    center: @center,
    across: @axis * (@half.x + margin),
    down: @axis.perpendicular() * (@half.y + margin),
  }
}

// The corners, the middles of the sides and the center.
pub fn Plot.key_points(self) -> List<Vec2> {
  List.filled_by(9, i => @to_world(vec2(F32(i % 3 - 1), F32(i / 3 - 1)) * @half))
}
