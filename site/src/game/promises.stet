// The rules that the game's claims name. Each is asked of the game just after a call, and takes the
// game from `before` it. A `verdict` is what that call returned.
part of game

// A change of plan leaves each car and driver just as they were, and where they were shown.
spec fn Game.has_cars_of(self, before: Game) -> Bool {
  identical(@town, before.town)
    and identical(@traffic, before.traffic)
    and identical(@sprites, before.sprites)
}

// The picture ripples out from the plan that was just left, and one Undo would bring that back.
spec fn Game.has_left_plan_of(self, before: Game) -> Bool {
  identical(@change.before, before.council.plan) and @council.can_go_back_to(before.council.plan)
}

// Either the stroke is in force, along with just those earlier ones that it leaves standing, or
// else nothing about the plan has changed.
spec fn Game.grants_all_or_nothing(
  self,
  before: Game,
  lanes: [Lane],
  author: Author,
  verdict: Refusal?,
) -> Bool {
  if verdict is none and not lanes.is_empty() {
    @refusal is none and @has_left_plan_of(before) and every wish: Wish {
      @council.plan.wishes.has(wish) == stands(wish, before.council.plan.wishes, lanes, author)
    }
  } else {
    identical(@council, before.council)
  }
}

// Only a stroke that was bound to trap a district is refused.
spec fn Game.refuses_only_traps(
  self,
  before: Game,
  lanes: [Lane],
  author: Author,
  verdict: Refusal?,
) -> Bool {
  verdict is none or any trap: List<Bool> {
    is_trapped_by(@town.network, trap, before.council.plan.wishes, lanes, author)
  }
}

// A refusal lights up just the streets that would be cut off from the main part of the town, and
// its notice counts their houses.
spec fn Game.shows_who_is_cut_off(
  self,
  before: Game,
  lanes: [Lane],
  author: Author,
  verdict: Refusal?,
) -> Bool {
  refusal = verdict else return true
  (network, earlier) = (@town.network, before.council.plan.wishes)
  is_on_show = @refusal == verdict and refusal.lanes == lanes

  // Each street that lights up is one that the stroke was bound to cut off.
  lights_no_more = every i, street in network.streets {
    if refusal.plights[i] is some(plight) {
      any trap: List<Bool> {
        is_trapped_by(network, trap, earlier, lanes, author) and suffers(street, plight, trap)
      }
    }
  }

  // No district that it was bound to cut off stays dark.
  lights_no_less = every trap: List<Bool> {
    if is_trapped_by(network, trap, earlier, lanes, author) { refusal.shows(network, trap) }
  }

  // What stays dark is a largest part of the town that would still hang together.
  spares_the_main_part = any flows: List<Flow> {
    traps_as_stroked(network, flows, earlier, lanes, author)
      and refusal.spares_a_largest_part(network, flows)
  }

  // Each count in its notice is of just the houses with that plight.
  counts_the_houses = if refusal.explanation(@town) returns notice {
    refusal.is_told_by(@town, "Refused", notice)
  }

  is_on_show and lights_no_more and lights_no_less and spares_the_main_part and counts_the_houses
}

// Finishing a stroke of yours gives exactly what its forecast showed.
spec fn Game.does_as_forecast(
  self,
  before: Game,
  lanes: [Lane],
  author: Author,
  verdict: Refusal?,
) -> Bool {
  if author == :you and not lanes.is_empty() and before.forecast(lanes) returns foreseen {
    match foreseen {
      :refused(refusal) => verdict == refusal
      :granted(effects) =>
        verdict is none and effects.follow_from(before.council.plan, @council.plan, lanes)
    }
  }
}

// A stroke that follows the arrows is granted, and changes no direction and no detour.
spec fn Game.keeps_followed_arrows(self, before: Game, lanes: [Lane], verdict: Refusal?) -> Bool {
  in_force = before.council.plan
  if in_force.has_arrows_along(lanes) {
    verdict is none
      and identical(@council.plan.routes, in_force.routes)
      and @council.plan.detours == in_force.detours
  }
}

// In a two-way town, the stroke that the ghost shows is never refused.
spec fn Game.grants_the_ghosts_stroke(
  self,
  before: Game,
  lanes: [Lane],
  verdict: Refusal?,
) -> Bool {
  if before.council.plan.wishes.is_empty()
      and ghost.lane_in(@town) returns some(lane)
      and lanes == [lane] {
    verdict is none
  }
}

// All of the old way to the errand is open, and the household's drive is no longer than that.
spec fn Game.has_old_way_of(self, grievance: Grievance) -> Bool {
  (routes, way) = (@council.plan.routes, grievance.way_there)
  (home, door) = (@town.houses[grievance.house].door, @town.door_of(grievance.errand))
  (every leg in way { leg.lane.is_open(routes.scheme.flows) })
    and if routes.set_off(home, door) returns (_, drive) {
      drive <= way.sum(leg => leg.to - leg.from)
    }
}
