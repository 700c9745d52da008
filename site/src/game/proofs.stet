// The proof that a side which has been taken gives a household its old way back.
part of game

// Each street of the way is either demanded, and so yours, or an only link, and so two-way.
proof fn demands_open_the_old_way(game: Game, grievance: Grievance, demands: [Lane]) {
  spec (town, plan, way) = (game.town, game.council.plan, grievance.way_there)

  require plan.is_for(town) and grievance.has_a_way(town)
  require every lane: Lane {
    demands.has(lane)
      == (way.any(leg => leg.lane == lane) and not is_only_link(town.network, lane.street))
  }

  require every lane in demands {
    if is_last_pass(lane, demands) { plan.wishes.has(Wish { lane, author: :you }) }
  }

  claim game.has_old_way_of(grievance)

  prove every leg in way { leg.lane.is_open(plan.routes.scheme.flows) } by {
    if demands.has(leg.lane) {
      only_pass_is_last(leg.lane, demands)
    } else {
      only_links_stay_two_way(plan.routes.scheme, leg.lane.street)
    }
  }

  no_open_way_is_shorter(
    plan.routes,
    way,
    town.houses[grievance.house].door,
    town.door_of(grievance.errand),
  )
}
