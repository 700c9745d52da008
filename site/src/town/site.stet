// The ground that's taken while a town is being built, so that nothing is put on top of it.
import shading { Vec2, vec2 }
import ./shapes { Capsule, Plot }

// Old houses lean on one another, so plots may overlap by this many meters.
const lean: F32 = 1.1

// No plot that asks for room reaches farther than this from its center.
const longest_reach: F32 = 11

const cell_size: F32 = 24

// All that could be in the way of a plot whose center is in one square of the ground.
data Cell { strips: List<Capsule> = [], plots: List<Plot> = [] }

pub type Site { cells: Map<(Int, Int), Cell> = Map() }

pub fn Site.new(strips: [Capsule]) -> Site {
  var site = Site {}
  for strip in strips { site.reserve_strip(strip) }
  site
}

pub fn Site.reserve_strip(edit self, strip: Capsule) {
  reach = (strip.to - strip.from).length() / 2 + strip.radius
  for key in cells_around(strip.from.mix(strip.to, 0.5), reach) {
    @cells.get_or_insert(key, Cell {}).strips.push(strip)
  }
}

pub fn Site.reserve_plot(edit self, plot: Plot) {
  for key in cells_around(plot.center, plot.half.length()) {
    @cells.get_or_insert(key, Cell {}).plots.push(plot)
  }
}

pub fn Site.is_free(self, plot: Plot) -> Bool {
  cell = @cells.get(cell_at(plot.center)) else return true
  not cell.strips.any(strip => touches(strip, plot))
    and not cell.plots.any(other => pokes_into(plot, other) or pokes_into(other, plot))
}

// Takes the plot if it's free, and returns whether it was.
pub fn Site.try_to_take(edit self, plot: Plot) -> Bool {
  if not @is_free(plot) { return false }
  @reserve_plot(plot)
  true
}

fn cell_at(at: Vec2) -> (Int, Int) {
  ((at.x / cell_size).floor().to_int_clamped(), (at.y / cell_size).floor().to_int_clamped())
}

fn cells_around(center: Vec2, radius: F32) -> List<(Int, Int)> {
  margin = vec2(1, 1) * (radius + longest_reach)
  ((left, top), (right, bottom)) = (cell_at(center - margin), cell_at(center + margin))
  var keys = List<(Int, Int)>()
  for column in left..=right {
    for row in top..=bottom { keys.push((column, row)) }
  }

  keys
}

fn touches(strip: Capsule, plot: Plot) -> Bool {
  strip.distance_to(plot.center) < plot.half.length()
    and plot.key_points().any(point => strip.distance_to(point) < 0)
}

fn pokes_into(plot: Plot, other: Plot) -> Bool {
  other.distance_to(plot.center) < plot.half.length()
    and plot.key_points().any(point => other.distance_to(point) < -lean)
}
