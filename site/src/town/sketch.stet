// A street plan while it's being drawn, on paper where the river is straight and rings are round.
import math { tau }
import shading { Vec2, direction, mix }
import ../rules/network { Network, Street }
import ../rules/traps

// A street is straight, unless it curves around a `pivot`.
pub data Line { from: Size, to: Size, pivot: Vec2? = none, is_bridge: Bool = false }

pub data Sketch { junctions: List<Vec2> = [], lines: List<Line> = [] }

pub fn Sketch.add_junction(edit self, at: Vec2) -> Size {
  @junctions.push(at)
  @junctions.size - 1
}

// Adds a ring of streets, and returns its junctions. The first of them faces toward `angle`.
pub fn Sketch.add_loop(
  edit self,
  center: Vec2,
  radius: F32,
  count: Size,
  angle: F32,
) -> List<Size> {
  var corners = List<Size>()
  for i in 0..count {
    corners.push(@add_junction(center + direction(angle + tau * F32(i) / F32(count)) * radius))
  }

  for i, from in corners {
    @lines.push(Line { from, to: corners[(i + 1) % count], pivot: center })
  }

  corners
}

pub fn Sketch.nearest(self, among: [Size], to: Vec2) -> Size {
  among.min_by(junction => (@junctions[junction] - to).length()) else panic("there's no junction")
}

// The place that's this share of the way along a line.
pub fn Sketch.place_on(self, line: Line, share: F32) -> Vec2 {
  (from, to) = (@junctions[line.from], @junctions[line.to])
  pivot = line.pivot else return from.mix(to, share)
  radius = mix((from - pivot).length(), (to - pivot).length(), share)
  pivot + (from.mix(to, share) - pivot).normalize_or_zero() * radius
}

// Takes a street away, unless it's needed to hold the plan together or to make a real junction.
// Returns whether it did.
pub fn Sketch.try_to_erase(edit self, index: Size) -> Bool {
  line = copy @lines[index]
  if line.is_bridge or min(@degree(line.from), @degree(line.to)) < 3 { return false }

  _ = @lines.remove(index)
  network = @network(_ => 1)
  if traps.find_trap(network, network.all_two_way()) is none { return true }

  @lines.insert(index, line)
  false
}

fn Sketch.degree(self, junction: Size) -> Int {
  @lines.count(line => line.from == junction or line.to == junction)
}

// `length_of` takes a street's index.
pub fn Sketch.network(self, length_of: fn(Int) -> Int) -> Network {
  streets = List.filled_by(@lines.size, i => Street {
    from: @lines[i].from,
    to: @lines[i].to,
    length: length_of(i),
  })

  Network.new(@junctions.size, streets) else panic("each line joins two of the junctions")
}
