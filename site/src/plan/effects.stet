// What a stroke does to the other streets, and to each house.
import ../rules/network { Lane }
import ./council { Plan }

// A detour has to change by this many meters for its house to gain or lose.
pub const least_change = 10

pub type Fortune = gains | loses | neither

// `turned` has the new direction of each street that changes, apart from those that were stroked.
pub data Effects {
  before: Plan,
  after: Plan,
  turned: List<Lane>,
  gainers: Size,
  losers: Size,
  worst_hit: Size?,
}

pub fn Effects.new(before: Plan, after: Plan, stroked: [Lane]) -> Effects {
  (was, now) = (before.routes.scheme.flows, after.routes.scheme.flows)
  turned = List
    .filled_by(now.size, street => Lane { street, is_forward: now[street] == :forward })
    .filter(lane => now[lane.street] != was[lane.street])
    .filter(lane => stroked.all(other => other.street != lane.street))

  rises = List.filled_by(after.detours.size, house => after.detours[house] - before.detours[house])
  worst_hit = if rises.max() is some(most) and fortune_of(most) == :loses {
    rises.find(most)
  } else {
    none
  }

  gainers = rises.count(rise => fortune_of(rise) == :gains)
  losers = rises.count(rise => fortune_of(rise) == :loses)
  Effects { before, after, turned, gainers, losers, worst_hit }
}

// How many meters longer a house's detour gets.
pub fn Effects.rise(self, house: Size) -> Int { @after.detours[house] - @before.detours[house] }

pub fn fortune_of(rise: Int) -> Fortune {
  if rise <= -least_change { :gains } else if rise >= least_change { :loses } else { :neither }
}

test fortune_of {
  -10 => :gains
  -9  => :neither
  9   => :neither
  10  => :loses
}
