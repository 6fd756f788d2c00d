// Finds what's in walking reach of what, on the stored map.
import time { Date }
import ./geo { Position }
import ./sites { Plan }
import ./state { State }
import ./territory { Neighborhood }
import ./trade { Market, Shop, Standing, Walk }

// Streets make a walk about this much longer than a straight line.
const detour_percent = 130

// Returns none if it's too far to walk.
fn walk_between(center: Position, shop: Position) -> Walk? {
  Walk.of((center.meters_to(shop) * detour_percent).ceil_div(100))
}

// The neighborhoods whose people can walk to a shop at this position, in the order of their ids.
pub fn neighborhoods_served(state: State, position: Position) -> List<Text> {
  var ids = List<Text>()
  for cell in position.cells_around() {
    for row in state.neighborhoods.all_with_key(it => it.cell, cell) {
      if walk_between(row.value().center, position) is not none { ids.push(row.key()) }
    }
  }

  ids.sorted()
}

// The site under review, and the day that it's judged on.
pub data Proposal { id: Text, plan: Plan, day: Date }

// Shops are in the order of their ids, so that a tie for an odd yen always goes the same way.
pub fn market_of(state: State, id: Str, proposal: Proposal) -> Market {
  neighborhood = state.neighborhoods.get(id) else panic("neighborhoods are never removed")
  var shops = List<Shop>()
  add_if_in_reach(edit shops, neighborhood, proposal.id, proposal.plan, :proposed)
  for cell in neighborhood.center.cells_around() {
    for row in state.stores.all_with_key(it => it.cell, cell) {
      store = row.value()
      if not store.is_open_on(proposal.day) { continue }
      plan = Plan { name: store.name, position: store.position, floor_m2: store.floor_m2 }
      standing: Standing = if store.operator is :chain { :opened(store.opened_on) } else { :rival }
      add_if_in_reach(edit shops, neighborhood, row.key(), plan, standing)
    }

    for row in state.sites.all_with_key(it => it.approved_in, cell) {
      add_if_in_reach(edit shops, neighborhood, row.key(), row.value().plan, :approved)
    }
  }

  shops.sort_by(shop => shop.id[..])
  Market { id, name: neighborhood.name, spending_yen: neighborhood.spending_yen, shops }
}

fn add_if_in_reach(
  edit shops: List<Shop>,
  neighborhood: Neighborhood,
  id: Str,
  plan: Plan,
  standing: Standing,
) {
  walk_m = walk_between(neighborhood.center, plan.position) else return
  shops.push(Shop { id, name: plan.name, floor_m2: plan.floor_m2, walk_m, standing })
}
