// Finds what's in walking reach of what, on the stored map.
import time { Date }
import ./geo { Position }
import ./places
import ./sites { Plan }
import ./state { State }
import ./territory { FloorArea, Store }
import ./trade { Market, NextMove, Place, Scenario, Shop, Standing, Walk, Whereabouts }

// Streets make a walk about this much longer than a straight line.
const detour_percent = 130

// Returns none if it's too far to walk. No walk is shorter than the straight line, so whatever is
// in reach is in the cells around.
pub fn walk_between(state: State, center: Position, shop: Position) -> Walk? {
  claim if result is not none { center.is_next_to(shop) }

  straight = center.meters_to(shop)
  if straight > trade.longest_walk_m { return none }
  Walk.of(state.walks.get(center.route_to(shop)) else (straight * detour_percent).ceil_div(100))
}

// The neighborhoods whose people can walk to a shop at this position, in the order of their ids.
pub fn neighborhoods_served(state: State, position: Position) -> List<Text> {
  claim are_served(state, position, result)
  claim result.all_distinct(id => id)

  var ids = List<Text>()
  cells = position.cells_around()
  for at, cell in cells {
    invariant every id: Text {
      ids.has(id)
        == (is_served(state, id, position)
          and state.neighborhoods.row(id) is some(row)
          and cells[..at].has(row.center.cell()))
    }

    for row in state.neighborhoods.all_with_key(it => it.cell, cell) {
      invariant ids.all_distinct(id => id)
      invariant every id: Text {
        ids.has(id)
          == (is_served(state, id, position)
            and state.neighborhoods.row(id) is some(found)
            and cells[..=at].has(found.center.cell())
            and not _rest.rows_left().has(id))
      }

      if walk_between(state, row.value().center, position) is not none { ids.push(row.key()) }
    }
  }

  ids.sorted()
}

pub spec fn are_served(state: State, position: Position, ids: [Text]) -> Bool {
  ids.strictly_sorted((a, b) => a < b)
    and every id: Text { ids.has(id) == is_served(state, id, position) }
}

pub spec fn is_served(state: State, neighborhood: Str, shop: Position) -> Bool {
  state.neighborhoods.row(neighborhood) is some(row)
    and walk_between(state, row.center, shop) is not none
}

// The neighborhoods in reach of the site, or of the store that it replaces, in the order of their
// ids.
pub fn neighborhoods_reached(state: State, plan: Plan) -> List<Text> {
  claim are_reached(state, plan, result)

  served = neighborhoods_served(state, plan.position)
  store = state.stores.get(plan.replaces else return served) else panic("stores are never removed")
  if not plan.position.is_within(1, store.position) { panic("a store stays near its move's site") }
  Set.of(served + neighborhoods_served(state, store.position)).keys().sorted()
}

pub spec fn are_reached(state: State, plan: Plan, ids: [Text]) -> Bool {
  is_store_near = if plan.replaces is some(store) {
    state.stores.row(store) is some(row) and plan.position.is_within(1, row.position)
  } else {
    true
  }

  is_store_near
    and ids.strictly_sorted((a, b) => a < b)
    and every id: Text { ids.has(id) == is_reached(state, id, plan) }
}

pub spec fn is_reached(state: State, neighborhood: Str, plan: Plan) -> Bool {
  is_served(state, neighborhood, plan.position)
    or (plan.replaces is some(store)
      and state.stores.row(store) is some(row)
      and is_served(state, neighborhood, row.position))
}

// The site under review, and the day that it's judged on.
pub data Proposal { id: Text, plan: Plan, day: Date }

pub fn next_move_of(state: State, store: Str, proposal: Proposal) -> NextMove {
  claim result == next_move_spec(state, store, proposal)

  if proposal.plan.replaces == store { return :proposed }
  :approved(state.approved_move(store) else return :stays)
}

fn whereabouts_of(
  state: State,
  store: Str,
  proposal: Proposal,
  place: Place,
) -> Frozen<Whereabouts>? {
  (former_places, next_move) = (state.former_places_of(store), next_move_of(state, store, proposal))
  if former_places.is_empty() and next_move is :stays { return none }
  Frozen.of(Whereabouts { place, former_places, next_move })
}

// Where a store is assessed, which is its new place once its move is approved.
pub fn position_of(store: Store, next_move: NextMove) -> Position {
  if next_move is :approved(move) { move.plan.position } else { store.position }
}

// Shops are in the order of their ids, so that a tie for an odd yen always goes the same way.
pub fn market_of(state: State, id: Str, proposal: Proposal) -> Market {
  claim is_market_of(state, id, proposal, result)
  claim if is_served(state, id, proposal.plan.position) {
    result.shops.any(shop => shop.trades_in(:after))
  }

  claim every store: Text {
    if is_open_to(state, id, store, proposal) {
      result.shops.any(shop => shop.id == store and shop.has_share())
    }
  } by {
    places.has_a_shop(state, id, proposal, result, store, :before)
  }

  // In each scenario, a store trades once, from the place that the rules give it, or not at all.
  claim every store: Text, scenario: Scenario {
    if state.keeps_shops_apart() and state.sites.row(proposal.id)?.status == :under_review {
      places.trades_in_one_place(state, proposal, result, store, scenario)
    }
  } by {
    places.is_in_one_place(state, id, proposal, result, store, scenario)
  }

  claim if state.keeps_shops_apart() and state.sites.row(proposal.id)?.status == :under_review {
    result.shops.all_distinct(shop => (shop.id, shop.place()))
  }

  neighborhood = state.neighborhoods.get(id) else panic("neighborhoods are never removed")
  center = neighborhood.center
  var shops = stores_in_reach(state, center, proposal)
    + former_places_in_reach(state, center, proposal)
    + sites_in_reach(state, center, proposal)
  if site_shop(state, center, proposal.id, proposal.plan, :proposed) is some(site) {
    shops.push(site)
  }

  prove shops.all_distinct(shop => shop)

  shops.sort_by(shop => (shop.id[..], rank(shop)))
  Market { id, name: neighborhood.name, spending_yen: neighborhood.spending_yen, shops }
}

// The order of a market's shops.
pub spec fn comes_before(a: Shop, b: Shop) -> Bool {
  a.id < b.id or (a.id == b.id and rank(a) < rank(b))
}

fn rank(shop: Shop) -> Int {
  match shop.standing {
    :rival | :opened(_) => match shop.place() {
      :former(at) => -1 - at
      :present => 0
      :approved => 1
    }
    :approved => 2
    :proposed => 3
  }
}

// The market has that neighborhood's spending, and each shop that's available to it, once.
pub spec fn is_market_of(state: State, id: Str, proposal: Proposal, market: Market) -> Bool {
  neighborhood = state.neighborhoods.row(id) else return false
  market.id == id
    and market.name == neighborhood.name
    and market.shops.strictly_sorted((a, b) => comes_before(a, b))
    and market.spending_yen == neighborhood.spending_yen
    and market.shops.all_distinct(shop => shop)
    and every shop: Shop {
      market.shops.has(shop) == is_available(state, neighborhood.center, proposal, shop)
    }
}

// Whether the neighborhood's people can shop at this store on that day, once approved moves are
// made.
pub spec fn is_open_to(state: State, neighborhood: Str, store: Str, proposal: Proposal) -> Bool {
  state.stores.row(store) is some(row)
    and row.is_open_on(proposal.day)
    and is_served(state, neighborhood, position_of(row, next_move_spec(state, store, proposal)))
}

pub spec fn is_available(state: State, center: Position, proposal: Proposal, shop: Shop) -> Bool {
  is_open_store(state, center, proposal, shop)
    or is_approved_site(state, center, shop)
    or (shop.id == proposal.id
      and shop.standing == :proposed
      and is_built_to(state, center, proposal.plan, shop))
}

pub spec fn is_open_store(state: State, center: Position, proposal: Proposal, shop: Shop) -> Bool {
  store = state.stores.row(shop.id) else return false
  day = proposal.day
  (position, floor_m2) = premises_of(state, proposal, shop.id, shop.place()) else return false
  store.opened_on <= day
    and (store.closed_on is none or (store.closed_on is some(closed_on) and day < closed_on))
    and shop.standing == (if store.operator is :rival { :rival } else { :opened(store.opened_on) })
    and shop.name == store.name
    and shop.whereabouts == whereabouts_spec(state, shop.id, proposal, shop.place())
    and shop.floor_m2 == floor_m2
    and walk_between(state, center, position) == shop.walk_m
}

pub spec fn premises_of(
  state: State,
  proposal: Proposal,
  id: Str,
  place: Place,
) -> (Position, FloorArea)? {
  store = state.stores.row(id) else return none
  former = state.former_places_of(id)
  match (place, next_move_spec(state, id, proposal)) {
    (:former(at), _) if at < former.size => (former[at].position, former[at].floor_m2)
    (:present, _) => (store.position, store.floor_m2)
    (:approved, :approved(move)) => (move.plan.position, move.plan.floor_m2)
    else => none
  }
}

// This and the next restate `next_move_of` and `whereabouts_of`, so that a proof would notice a
// slip there.
pub spec fn next_move_spec(state: State, store: Str, proposal: Proposal) -> NextMove {
  if proposal.plan.replaces == store { return :proposed }
  if state.approved_move(store) is some(move) { :approved(move) } else { :stays }
}

pub spec fn whereabouts_spec(
  state: State,
  store: Str,
  proposal: Proposal,
  place: Place,
) -> Frozen<Whereabouts>? {
  (former_places, next_move) =
    (state.former_places_of(store), next_move_spec(state, store, proposal))
  if former_places.is_empty() and next_move is :stays { return none }
  Frozen.of(Whereabouts { place, former_places, next_move })
}

spec fn is_approved_site(state: State, center: Position, shop: Shop) -> Bool {
  site = state.sites.row(shop.id) else return false
  site.status == :approved
    and site.plan.replaces is none
    and shop.standing == :approved
    and is_built_to(state, center, site.plan, shop)
}

spec fn is_built_to(state: State, center: Position, plan: Plan, shop: Shop) -> Bool {
  shop.name == plan.name
    and shop.whereabouts is none
    and shop.floor_m2 == plan.floor_m2
    and walk_between(state, center, plan.position) == shop.walk_m
}

fn stores_in_reach(state: State, center: Position, proposal: Proposal) -> List<Shop> {
  claim every shop: Shop {
    result.has(shop) == (is_open_store(state, center, proposal, shop) and shop.place() == :present)
  }

  claim result.all_distinct(shop => shop)

  var shops = List<Shop>()
  cells = center.cells_around()
  for at, cell in cells {
    invariant every shop: Shop {
      shops.has(shop)
        == (is_open_store(state, center, proposal, shop)
          and shop.place() == :present
          and state.stores.row(shop.id) is some(store)
          and cells[..at].has(store.position.cell()))
    }

    for row in state.stores.all_with_key(it => it.cell, cell) {
      invariant shops.all_distinct(shop => shop)
      invariant every shop: Shop {
        shops.has(shop)
          == (is_open_store(state, center, proposal, shop)
            and shop.place() == :present
            and state.stores.row(shop.id) is some(found)
            and cells[..=at].has(found.position.cell())
            and not _rest.rows_left().has(shop.id))
      }

      store = row.value()
      premises = (store.position, store.floor_m2)
      if shop_at(state, center, proposal, row.key(), store, :present, premises) is some(shop) {
        shops.push(shop)
      }
    }
  }

  shops
}

fn former_places_in_reach(state: State, center: Position, proposal: Proposal) -> List<Shop> {
  claim every shop: Shop {
    result.has(shop)
      == (is_open_store(state, center, proposal, shop) and shop.place() is :former(_))
  }

  claim result.all_distinct(shop => shop)

  var shops = List<Shop>()
  ids = stores_moved_from_around(state, center)
  for done, id in ids {
    invariant every shop: Shop {
      shops.has(shop)
        == (is_open_store(state, center, proposal, shop)
          and shop.place() is :former(_)
          and ids[..done].has(shop.id))
    }

    store = state.stores.get(id) else panic("stores are never removed")
    for at, former in state.former_places_of(id) {
      invariant shops.all_distinct(shop => shop)
      invariant every shop: Shop {
        shops.has(shop)
          == (is_open_store(state, center, proposal, shop)
            and shop.place() is :former(turn)
            and (ids[..done].has(shop.id) or (shop.id == id and turn < at)))
      }

      premises = (former.position, former.floor_m2)
      if shop_at(state, center, proposal, id, store, :former(at), premises) is some(shop) {
        shops.push(shop)
      }
    }
  }

  shops
}

fn stores_moved_from_around(state: State, center: Position) -> List<Text> {
  claim every id: Text {
    if state.former_places_of(id).any(it => center.is_next_to(it.position)) { result.has(id) }
  }

  claim result.all_distinct(id => id)

  var ids = Set<Text>()
  cells = center.cells_around()
  for at, cell in cells {
    invariant every id: Text {
      if state.former_places_of(id).any(it => cells[..at].has(it.position.cell())) { ids.has(id) }
    }

    ids.extend(state.stores_moved_from(cell))
  }

  ids.keys()
}

// Returns none if the store is closed, or that place is out of reach.
fn shop_at(
  state: State,
  center: Position,
  proposal: Proposal,
  id: Str,
  store: Store,
  place: Place,
  premises: (Position, FloorArea),
) -> Shop? {
  if not store.is_open_on(proposal.day) { return none }
  (position, floor_m2) = premises
  walk_m = try walk_between(state, center, position)
  Shop {
    id,
    name: store.name,
    floor_m2,
    walk_m,
    standing: if store.operator is :chain { :opened(store.opened_on) } else { :rival },
    whereabouts: whereabouts_of(state, id, proposal, place),
  }
}

// The id of the approved site at which the neighborhood's people will find this shop.
spec fn site_of(state: State, center: Position, proposal: Proposal, shop: Shop) -> Text? {
  if is_approved_site(state, center, shop) { return shop.id }
  :approved(move) = next_move_spec(state, shop.id, proposal) else return none
  if is_open_store(state, center, proposal, shop) and shop.place() == :approved {
    move.site
  } else {
    none
  }
}

fn sites_in_reach(state: State, center: Position, proposal: Proposal) -> List<Shop> {
  claim every shop: Shop {
    result.has(shop) == (site_of(state, center, proposal, shop) is not none)
  }

  claim result.all_distinct(shop => shop)

  var shops = List<Shop>()
  cells = center.cells_around()
  for at, cell in cells {
    invariant every shop: Shop {
      shops.has(shop)
        == (site_of(state, center, proposal, shop) is some(id)
          and state.sites.row(id) is some(site)
          and cells[..at].has(site.plan.position.cell()))
    }

    for row in state.sites.all_with_key(it => it.approved_in, cell) {
      invariant shops.all_distinct(shop => shop)
      invariant every shop: Shop {
        shops.has(shop)
          == (site_of(state, center, proposal, shop) is some(id)
            and state.sites.row(id) is some(site)
            and cells[..=at].has(site.plan.position.cell())
            and not _rest.rows_left().has(id))
      }

      if approved_shop(state, center, proposal, row.key(), row.value().plan) is some(shop) {
        shops.push(shop)
      }
    }
  }

  shops
}

// A move counts under its store's id and name.
fn approved_shop(
  state: State,
  center: Position,
  proposal: Proposal,
  site: Str,
  plan: Plan,
) -> Shop? {
  id = plan.replaces else return site_shop(state, center, site, plan, :approved)
  if next_move_of(state, id, proposal) is not :approved(_) {
    panic("a store has one move at a time")
  }

  store = state.stores.get(id) else panic("stores are never removed")
  shop_at(state, center, proposal, id, store, :approved, (plan.position, plan.floor_m2))
}

fn site_shop(state: State, center: Position, id: Str, plan: Plan, standing: Standing) -> Shop? {
  walk_m = try walk_between(state, center, plan.position)
  Shop { id, name: plan.name, floor_m2: plan.floor_m2, walk_m, standing }
}
