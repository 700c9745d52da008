// The avenues that are left alone, though they may be worth turning.
//
// A stroke that follows the arrows turns nothing. But it ends a neighbor's stroke, which can leave
// an avenue that's worth turning back, and a later stroke mustn't get the credit for that. So such
// an avenue is held still until somebody strokes it, a street of it is let go, or the town goes
// two-way.
import ../rules/network { Flow, Lane }
import ../rules/scheme { Scheme }
import ./planner { Planner }
import ./wishes { Wish }

// It has the avenues' numbers.
pub type LeftAlone { avenues: List<Int> }

pub fn LeftAlone.new() -> LeftAlone { LeftAlone { avenues: [] } }

// An avenue is the planner's again once any of its streets is stroked or let go.
pub fn LeftAlone.after_touching(self, planner: Planner, streets: [Size]) -> LeftAlone {
  touched = streets.map(street => planner.avenue_of[street])
  LeftAlone { avenues: @avenues.filter(avenue => not touched.has(avenue)) }
}

// A stroke along these streets has kept the `flows`, and changed the `earlier` wishes to those that
// are `wished` now. It may have handed the planner a neighbor's avenues, and any that it touched.
// Those that are worth turning are left alone.
pub fn LeftAlone.after_following_arrows(
  self,
  planner: Planner,
  streets: [Size],
  flows: [Flow],
  earlier: [Wish],
  wished: [Flow],
) -> LeftAlone {
  ended = earlier.filter(wish => wish.author == :neighbor)
  var after = @after_touching(planner, streets)
  for avenue in @avenues + ended.map(wish => planner.avenue_of[wish.lane.street]) {
    if not after.avenues.has(avenue) and planner.is_worth_turning(avenue, flows, wished) {
      after.avenues.push(avenue)
    }
  }

  after
}

// Gives these avenues their `earlier` flows before the planner has a say. A street of one only
// turns if a district would otherwise be trapped.
pub fn LeftAlone.hold_still(self, planner: Planner, earlier: [Flow], edit scheme: Scheme) {
  for street, flow in earlier {
    if flow != :both and @avenues.has(planner.avenue_of[street]) {
      scheme.prefer(Lane { street, is_forward: flow == :forward })
    }
  }
}
