// Finds what's in walking reach of what, on the stored map.
import time { Date }
import ./geo { Position }
import ./sites { Plan }
import ./state { State }
import ./territory { Store }
import ./trade { Market, NextMove, Shop, Standing, Walk }

// Streets make a walk about this much longer than a straight line.
const detour_percent = 130

// Returns none if it's too far to walk. No walk is shorter than the straight line, so whatever is
// in reach is in the cells around.
fn walk_between(state: State, center: Position, shop: Position) -> Walk? {
  claim if result is not none { center.is_next_to(shop) }

  straight = center.meters_to(shop)
  if straight > trade.longest_walk_m { return none }
  Walk.of(state.walks.get(center.route_to(shop)) else (straight * detour_percent).ceil_div(100))
}

// The neighborhoods whose people can walk to a shop at this position, in the order of their ids.
pub fn neighborhoods_served(state: State, position: Position) -> List<Text> {
  claim are_served(state, position, result)
  claim result.all_distinct(id => id)

  var ids = List<Text>()
  cells = position.cells_around()
  for at, cell in cells {
    invariant every id: Text {
      ids.has(id)
        == (is_served(state, id, position)
          and state.neighborhoods.row(id) is some(row)
          and cells[..at].has(row.center.cell()))
    }

    for row in state.neighborhoods.all_with_key(it => it.cell, cell) {
      invariant ids.all_distinct(id => id)
      invariant every id: Text {
        ids.has(id)
          == (is_served(state, id, position)
            and state.neighborhoods.row(id) is some(found)
            and cells[..=at].has(found.center.cell())
            and not _rest.rows_left().has(id))
      }

      if walk_between(state, row.value().center, position) is not none { ids.push(row.key()) }
    }
  }

  ids.sorted()
}

pub spec fn are_served(state: State, position: Position, ids: [Text]) -> Bool {
  ids.strictly_sorted((a, b) => a < b)
    and every id: Text { ids.has(id) == is_served(state, id, position) }
}

pub spec fn is_served(state: State, neighborhood: Str, shop: Position) -> Bool {
  state.neighborhoods.row(neighborhood) is some(row)
    and walk_between(state, row.center, shop) is not none
}

// The neighborhoods in reach of the site, or of the store that it replaces, in the order of their
// ids.
pub fn neighborhoods_reached(state: State, plan: Plan) -> List<Text> {
  claim are_reached(state, plan, result)

  served = neighborhoods_served(state, plan.position)
  store = state.stores.get(plan.replaces else return served) else panic("stores are never removed")
  if not plan.position.is_within(1, store.position) { panic("a store stays near its move's site") }
  Set.of(served + neighborhoods_served(state, store.position)).keys().sorted()
}

pub spec fn are_reached(state: State, plan: Plan, ids: [Text]) -> Bool {
  is_store_near = if plan.replaces is some(store) {
    state.stores.row(store) is some(row) and plan.position.is_within(1, row.position)
  } else {
    true
  }

  is_store_near
    and ids.strictly_sorted((a, b) => a < b)
    and every id: Text { ids.has(id) == is_reached(state, id, plan) }
}

pub spec fn is_reached(state: State, neighborhood: Str, plan: Plan) -> Bool {
  is_served(state, neighborhood, plan.position)
    or (plan.replaces is some(store)
      and state.stores.row(store) is some(row)
      and is_served(state, neighborhood, row.position))
}

// The site under review, and the day that it's judged on.
pub data Proposal { id: Text, plan: Plan, day: Date }

fn next_move_of(store: Str, proposal: Proposal) -> NextMove {
  if proposal.plan.replaces == store { :proposed } else { :stays }
}

// Shops are in the order of their ids, so that a tie for an odd yen always goes the same way.
pub fn market_of(state: State, id: Str, proposal: Proposal) -> Market {
  claim is_market_of(state, id, proposal, result)
  claim if is_served(state, id, proposal.plan.position) { not result.shops.is_empty() }
  claim every store: Text {
    if is_open_to(state, id, store, proposal.day) { result.shops.any(shop => shop.id == store) }
  } by {
    store_is_in_market(state, id, proposal, result, store)
  }

  claim if state.keeps_shops_apart() and state.sites.row(proposal.id)?.status == :under_review {
    result.shops.all_distinct(shop => shop.id)
  }

  neighborhood = state.neighborhoods.get(id) else panic("neighborhoods are never removed")
  center = neighborhood.center
  var shops = stores_in_reach(state, center, proposal) + sites_in_reach(state, center)
  add_if_in_reach(edit shops, state, center, proposal.id, proposal.plan, :proposed)
  prove shops.all_distinct(shop => shop)

  shops.sort_by(shop => shop.id[..])
  Market { id, name: neighborhood.name, spending_yen: neighborhood.spending_yen, shops }
}

// The order of a market's shops.
pub spec fn comes_before(a: Shop, b: Shop) -> Bool {
  a.id < b.id or (a.id == b.id and rank(a) < rank(b))
}

spec fn rank(shop: Shop) -> Int {
  match shop.standing {
    :rival | :opened(_) => 0
    :approved => 1
    :proposed => 2
  }
}

// The market has that neighborhood's spending, and each shop that's available to it, once.
pub spec fn is_market_of(state: State, id: Str, proposal: Proposal, market: Market) -> Bool {
  neighborhood = state.neighborhoods.row(id) else return false
  market.id == id
    and market.name == neighborhood.name
    and market.shops.strictly_sorted((a, b) => comes_before(a, b))
    and market.spending_yen == neighborhood.spending_yen
    and market.shops.all_distinct(shop => shop)
    and every shop: Shop {
      market.shops.has(shop) == is_available(state, neighborhood.center, proposal, shop)
    }
}

// Whether the neighborhood's people can shop at this store on that day.
pub spec fn is_open_to(state: State, neighborhood: Str, store: Str, day: Date) -> Bool {
  state.stores.row(store) is some(row)
    and row.is_open_on(day)
    and is_served(state, neighborhood, row.position)
}

pub spec fn is_available(state: State, center: Position, proposal: Proposal, shop: Shop) -> Bool {
  is_open_store(state, center, proposal, shop)
    or is_approved_site(state, center, shop)
    or (shop.id == proposal.id
      and shop.standing == :proposed
      and is_built_to(state, center, proposal.plan, shop))
}

spec fn is_open_store(state: State, center: Position, proposal: Proposal, shop: Shop) -> Bool {
  store = state.stores.row(shop.id) else return false
  day = proposal.day
  store.opened_on <= day
    and (store.closed_on is none or (store.closed_on is some(closed_on) and day < closed_on))
    and shop.standing == (if store.operator is :rival { :rival } else { :opened(store.opened_on) })
    and shop.name == store.name
    and shop.next_move == next_move_of(shop.id, proposal)
    and shop.floor_m2 == store.floor_m2
    and walk_between(state, center, store.position) == shop.walk_m
}

spec fn is_approved_site(state: State, center: Position, shop: Shop) -> Bool {
  site = state.sites.row(shop.id) else return false
  site.status == :approved
    and shop.standing == :approved
    and is_built_to(state, center, site.plan, shop)
}

spec fn is_built_to(state: State, center: Position, plan: Plan, shop: Shop) -> Bool {
  shop.name == plan.name
    and shop.next_move == :stays
    and shop.floor_m2 == plan.floor_m2
    and walk_between(state, center, plan.position) == shop.walk_m
}

fn stores_in_reach(state: State, center: Position, proposal: Proposal) -> List<Shop> {
  claim every shop: Shop {
    result.has(shop) == is_open_store(state, center, proposal, shop)
  }

  claim result.all_distinct(shop => shop)

  var shops = List<Shop>()
  cells = center.cells_around()
  for at, cell in cells {
    invariant every shop: Shop {
      shops.has(shop)
        == (is_open_store(state, center, proposal, shop)
          and state.stores.row(shop.id) is some(store)
          and cells[..at].has(store.position.cell()))
    }

    for row in state.stores.all_with_key(it => it.cell, cell) {
      invariant shops.all_distinct(shop => shop)
      invariant every shop: Shop {
        shops.has(shop)
          == (is_open_store(state, center, proposal, shop)
            and state.stores.row(shop.id) is some(found)
            and cells[..=at].has(found.position.cell())
            and not _rest.rows_left().has(shop.id))
      }

      store = row.value()
      if not store.is_open_on(proposal.day) { continue }
      walk_m = walk_between(state, center, store.position) else continue
      shops.push(shop_of(row.key(), store, walk_m, proposal))
    }
  }

  shops
}

fn shop_of(id: Str, store: Store, walk_m: Walk, proposal: Proposal) -> Shop {
  Shop {
    id,
    name: store.name,
    floor_m2: store.floor_m2,
    walk_m,
    standing: if store.operator is :chain { :opened(store.opened_on) } else { :rival },
    next_move: next_move_of(id, proposal),
  }
}

fn sites_in_reach(state: State, center: Position) -> List<Shop> {
  claim every shop: Shop { result.has(shop) == is_approved_site(state, center, shop) }
  claim result.all_distinct(shop => shop)

  var shops = List<Shop>()
  cells = center.cells_around()
  for at, cell in cells {
    invariant every shop: Shop {
      shops.has(shop)
        == (is_approved_site(state, center, shop)
          and state.sites.row(shop.id) is some(site)
          and cells[..at].has(site.plan.position.cell()))
    }

    for row in state.sites.all_with_key(it => it.approved_in, cell) {
      invariant shops.all_distinct(shop => shop)
      invariant every shop: Shop {
        shops.has(shop)
          == (is_approved_site(state, center, shop)
            and state.sites.row(shop.id) is some(site)
            and cells[..=at].has(site.plan.position.cell())
            and not _rest.rows_left().has(shop.id))
      }

      add_if_in_reach(edit shops, state, center, row.key(), row.value().plan, :approved)
    }
  }

  shops
}

fn add_if_in_reach(
  edit shops: List<Shop>,
  state: State,
  center: Position,
  id: Str,
  plan: Plan,
  standing: Standing,
) {
  walk_m = walk_between(state, center, plan.position) else return
  shops.push(Shop { id, name: plan.name, floor_m2: plan.floor_m2, walk_m, standing })
}

proof fn store_is_in_market(
  state: State,
  id: Str,
  proposal: Proposal,
  market: Market,
  store_id: Text,
) {
  require is_market_of(state, id, proposal, market), is_open_to(state, id, store_id, proposal.day)
  claim market.shops.any(shop => shop.id == store_id)

  if state.neighborhoods.row(id) is some(neighborhood)
      and state.stores.row(store_id) is some(store)
      and walk_between(state, neighborhood.center, store.position) is some(walk_m) {
    shop = shop_of(store_id, store, walk_m, proposal)
    prove is_open_store(state, neighborhood.center, proposal, shop)
    prove market.shops.has(shop)
  }
}
