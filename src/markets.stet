// Finds what's in walking reach of what, on the stored map.
import time { Date }
import ./geo { Position }
import ./sites { Plan }
import ./state { State }
import ./trade { Market, Shop, Standing, Walk }

// Streets make a walk about this much longer than a straight line.
const detour_percent = 130

// Returns none if it's too far to walk. No walk is shorter than the straight line, so whatever is
// in reach is in the cells around.
fn walk_between(state: State, center: Position, shop: Position) -> Walk? {
  straight = center.meters_to(shop)
  if straight > trade.longest_walk_m { return none }
  Walk.of(state.walks.get(center.route_to(shop)) else (straight * detour_percent).ceil_div(100))
}

// The neighborhoods whose people can walk to a shop at this position, in the order of their ids.
pub fn neighborhoods_served(state: State, position: Position) -> List<Text> {
  var ids = List<Text>()
  for cell in position.cells_around() {
    for row in state.neighborhoods.all_with_key(it => it.cell, cell) {
      if walk_between(state, row.value().center, position) is not none { ids.push(row.key()) }
    }
  }

  ids.sorted()
}

// The site under review, and the day that it's judged on.
pub data Proposal { id: Text, plan: Plan, day: Date }

// Shops are in the order of their ids, so that a tie for an odd yen always goes the same way.
pub fn market_of(state: State, id: Str, proposal: Proposal) -> Market {
  neighborhood = state.neighborhoods.get(id) else panic("neighborhoods are never removed")
  center = neighborhood.center
  var shops = List<Shop>()
  add_if_in_reach(edit shops, state, center, proposal.id, proposal.plan, :proposed)
  for cell in center.cells_around() {
    for row in state.stores.all_with_key(it => it.cell, cell) {
      store = row.value()
      if not store.is_open_on(proposal.day) { continue }
      plan = Plan { name: store.name, position: store.position, floor_m2: store.floor_m2 }
      standing: Standing = if store.operator is :chain { :opened(store.opened_on) } else { :rival }
      add_if_in_reach(edit shops, state, center, row.key(), plan, standing)
    }

    for row in state.sites.all_with_key(it => it.approved_in, cell) {
      add_if_in_reach(edit shops, state, center, row.key(), row.value().plan, :approved)
    }
  }

  shops.sort_by(shop => shop.id[..])
  Market { id, name: neighborhood.name, spending_yen: neighborhood.spending_yen, shops }
}

fn add_if_in_reach(
  edit shops: List<Shop>,
  state: State,
  center: Position,
  id: Str,
  plan: Plan,
  standing: Standing,
) {
  walk_m = walk_between(state, center, plan.position) else return
  shops.push(Shop { id, name: plan.name, floor_m2: plan.floor_m2, walk_m, standing })
}
