// The council hears wishes, and turns them into a plan for the whole town or refuses them.
import extra/undo { History }
import ../rules/network { Flow, Lane }
import ../rules/scheme { Scheme, Trapped }
import ../rules/traps { has_no_trap, is_trap }
import ../town/town { Town }
import ../traffic/routes { Routes }
import ./left_alone { LeftAlone }
import ./planner { Planner }
import ./wishes {
  Author, Wish, after_stroke, are_distinct, flows_for, is_honored, is_last_pass, is_trapped_by,
  stands, without,
}

const undo_steps = 100

// A house's detour is how many more meters its owner drives than when the town was two-way, to an
// errand and back, on average over all the errands.
pub type Plan {
  pub readonly wishes: List<Wish>,
  pub readonly routes: Routes,
  pub readonly detours: List<Int>,
  left_alone: LeftAlone = LeftAlone(),
}
  claim @wishes.is_empty() or @routes.scheme.is_complete()
  claim if @wishes.is_empty() {
    every flow in @routes.scheme.flows { flow == :both }
  }
  claim are_distinct(@wishes) and is_honored(@wishes, @routes.scheme.flows)

// The plan covers the town's own streets, and has a detour for each of its houses.
pub fn Plan.is_for(self, town: Town) -> Bool {
  @routes.scheme.network == town.network and @detours.size == town.houses.size
}

// There's a stroke, and each of its streets is already one-way in that direction.
pub spec fn Plan.has_arrows_along(self, lanes: [Lane]) -> Bool {
  not lanes.is_empty()
    and every lane in lanes { @routes.scheme.flows.get(lane.street) == lane.flow() }
}

pub fn Plan.average_detour(self) -> Int { @detours.sum() / @detours.size }

// `best_detour` is the least average detour of any one-way plan so far.
pub type Council {
  pub readonly plan: Plan,
  pub readonly two_way: Routes,
  pub readonly best_detour: Int? = none,
  planner: Planner,
  usual_distances: List<Int>,
  history: History<Plan> = History.new(max_steps: undo_steps),
}
  claim @history.max_steps == undo_steps

pub fn Council.new(town: Town) -> Council {
  claim result.plan.is_for(town) and result.plan.wishes.is_empty() and not result.can_undo()

  two_way = Routes(Scheme(town.network, town.network.all_two_way()) catch _ {
    panic("a town is all one piece")
  })

  Council {
    plan: Plan { wishes: [], routes: two_way, detours: List.filled(town.houses.size, 0) },
    two_way,
    planner: Planner(town),
    usual_distances: errand_distances(town, two_way),
  }
}

// Grants all of a stroke, or else fails with the district that it would trap. It replaces whatever
// the neighbors wished for. Yours also replaces your own wishes for the same streets, but a
// neighbor's passes over the streets that you've stroked.
pub fn Council.grant(edit self, town: Town, lanes: [Lane], author: Author) {
  spec earlier = (old @plan).wishes
  claim if fails { identical(self, old self) }
  claim if succeeds { @plan.is_for(town) and @can_go_back_to(old @plan) }
  claim if succeeds {
    every wish: Wish {
      @plan.wishes.has(wish) == stands(wish, earlier, lanes, author)
    }
  }

  // A stroke of yours stays in force until you stroke that street again, whatever the neighbors do.
  claim every wish in earlier {
    is_redone = author == :you and lanes.any(lane => lane.street == wish.lane.street)
    if wish.author == :you and not is_redone {
      @plan.wishes.has(wish) and @plan.routes.scheme.flows[wish.lane.street] == wish.lane.flow()
    }
  }

  // A stroke is only refused if there's no way to grant it. However the other streets went, even
  // all two-way, nobody could leave the district that's named.
  claim if fails Trapped { district } {
    is_trapped_by(town.network, district, earlier, lanes, author)
  }

  @adopt(@plan_after(town, lanes, author))
}

// The plan that granting a stroke would give. If every stroke that would then stand already follows
// the arrows, there's nothing for the planner to do.
pub fn Council.plan_after(self, town: Town, lanes: [Lane], author: Author) -> Plan {
  require @plan.is_for(town)
  claim if @plan.has_arrows_along(lanes) {
    succeeds and identical(result.routes, @plan.routes) and result.detours == @plan.detours
  }

  (wishes, flows) = (after_stroke(@plan.wishes, lanes, author), @plan.routes.scheme.flows)

  // The stroke's last street is always somebody's wish afterward.
  proof if lanes.last() is some(lane) {
    prove is_last_pass(lane, lanes)
    prove wishes.has(Wish { lane, author }) or any wish in @plan.wishes { wishes.has(wish) }
  }

  prove if @plan.has_arrows_along(lanes) {
    every wish in wishes {
      wishes.has(wish) and flows[wish.lane.street] == wish.lane.flow()
    }
  }

  streets = lanes.map(lane => lane.street)
  if not wishes.is_empty() and wishes.all(wish => flows[wish.lane.street] == wish.lane.flow()) {
    wished = flows_for(town.network, wishes)
    left_alone =
      @plan.left_alone.after_following_arrows(@planner, streets, flows, @plan.wishes, wished)
    return Plan { ..@plan, wishes, left_alone }
  }

  @plan_for(town, wishes, streets)
}

// Leaves a street to the planner again.
pub fn Council.let_go(edit self, town: Town, street: Size) {
  claim @plan.wishes == (old @plan).wishes.filter(wish => wish.lane.street != street)
  claim @plan.is_for(town) and @can_go_back_to(old @plan)

  kept = without(@plan.wishes, street)
  @adopt(@plan_for(town, kept, [street]) catch _ { panic("fewer wishes can't trap anyone") })
}

pub fn Council.let_all_go(edit self, town: Town) {
  claim @plan.wishes.is_empty()
  claim @plan.is_for(town) and @can_go_back_to(old @plan)

  @adopt(@plan_for(town, [], []) catch _ { panic("a town is all one piece") })
}

// It stays true after that stroke is undone, since the best detour does too.
pub fn Council.has_granted_a_stroke(self) -> Bool { @best_detour is not none }

pub fn Council.can_undo(self) -> Bool { @history.can_undo() }

pub fn Council.undo(edit self) {
  claim if old @can_undo() { (old self).can_go_back_to(@plan) } else { identical(@plan, old @plan) }

  @history.undo(edit @plan)
}

// One Undo would bring back just this plan.
pub spec fn Council.can_go_back_to(self, plan: Plan) -> Bool {
  @can_undo() and identical(@plan_after_undo(), plan)
}

// This is only for claims, which can't see inside a History or make a call that edits one.
fn Council.plan_after_undo(self) -> Plan {
  var history = copy @history, plan = copy @plan
  history.undo(edit plan)
  plan
}

fn Council.adopt(edit self, take plan: Plan) {
  if not plan.wishes.is_empty() {
    @best_detour = min(@best_detour else Int.max_value(), plan.average_detour())
  }

  @history.record(replace(edit @plan, plan))
}

// The town stays two-way until somebody wishes otherwise. The `touched` streets have just been
// stroked or let go.
fn Council.plan_for(self, town: Town, wishes: [Wish], touched: [Size]) -> Plan {
  proved require are_distinct(wishes)
  claim succeeds == has_no_trap(town.network, flows_for(town.network, wishes))
  claim if succeeds { result.wishes == wishes and result.is_for(town) }
  claim if fails Trapped { district } {
    every flows: List<Flow> {
      if flows.size == town.network.streets.size and is_honored(wishes, flows) {
        is_trap(town.network, flows, district)
      }
    }
  }

  var scheme = Scheme(town.network, flows_for(town.network, wishes)), left_alone = LeftAlone()
  if not wishes.is_empty() {
    earlier = @plan.routes.scheme.flows
    left_alone = @plan.left_alone.after_touching(@planner, touched)
    left_alone.hold_still(@planner, earlier, edit scheme)
    @planner.complete(edit scheme, earlier)
  }

  routes = Routes(scheme)
  distances = errand_distances(town, routes)
  detours = List.filled_by(
    distances.size,
    i => (distances[i] - @usual_distances[i]) / town.errands.size / 100,
  )
  Plan { wishes, routes, detours, left_alone }
}

// For each house, the centimeters that it takes to run every errand once.
fn errand_distances(town: Town, routes: Routes) -> List<Int> {
  town.houses.map(
    house => town.errands.sum(errand => routes.round_trip(house.door, town.door_of(errand)))
  )
}
