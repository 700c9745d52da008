// What a stroke does to the other streets, and to each house.
import ../rules/network { Lane }
import ./council { Plan }

// A detour has to change by this many meters for its house to gain or lose.
pub const least_change = 10

pub type Fortune = gains | loses | neither

// `turned` has the new direction of each street that changes, apart from those that were stroked.
pub data Effects {
  before: Plan,
  after: Plan,
  turned: List<Lane>,
  gainers: Size,
  losers: Size,
  worst_hit: Size?,
}

// The streets, the counts and the named house are just those that the two plans give.
pub spec fn Effects.follow_from(self, before: Plan, after: Plan, stroked: [Lane]) -> Bool {
  (was, now) = (before.routes.scheme.flows, after.routes.scheme.flows)
  streets = range_list(0, now.size).filter(
    street => now[street] != was[street] and every lane in stroked { lane.street != street }
  )
  losses = range_list(0, after.detours.size).map(i => after.detours[i] - before.detours[i])

  identical(@before, before)
    and identical(@after, after)
    and @turned.map(lane => Int(lane.street)) == streets
    and (every lane in @turned { lane.is_open(now) })
    and @gainers == losses.count(loss => loss <= -10)
    and @losers == losses.count(loss => loss >= 10)
    and match @worst_hit {
      none => @losers == 0
      some(worst) => worst < losses.size and losses[worst] >= 10 and every house, loss in losses {
        loss < losses[worst] or (loss == losses[worst] and house >= worst)
      }
    }
}

pub fn Effects.new(before: Plan, after: Plan, stroked: [Lane]) -> Effects {
  claim result.follow_from(before, after, stroked)

  (was, now) = (before.routes.scheme.flows, after.routes.scheme.flows)
  var turned = List<Lane>()
  for street, flow in now {
    if flow != was[street] and stroked.all(lane => lane.street != street) {
      turned.push(Lane { street, is_forward: flow == :forward })
    }
  }

  rises = List.filled_by(after.detours.size, house => after.detours[house] - before.detours[house])
  worst_hit = if rises.max() is some(most) and fortune_of(most) == :loses {
    rises.find(most)
  } else {
    none
  }

  gainers = rises.count(rise => fortune_of(rise) == :gains)
  losers = rises.count(rise => fortune_of(rise) == :loses)
  Effects { before, after, turned, gainers, losers, worst_hit }
}

// How many meters longer a house's detour gets.
pub fn Effects.rise(self, house: Size) -> Int { @after.detours[house] - @before.detours[house] }

pub fn fortune_of(rise: Int) -> Fortune {
  if rise <= -least_change { :gains } else if rise >= least_change { :loses } else { :neither }
}

test fortune_of {
  -10 => :gains
  -9  => :neither
  9   => :neither
  10  => :loses
}
