// Proves that a store trades in exactly one place in each figure. Nothing here runs.
import ./geo { Position }
import ./markets { Proposal, is_market_of, walk_between }
import ./state { State }
import ./territory { FloorArea }
import ./trade { Market, Place, Scenario, Shop, Standing }

// Where a store stands in a scenario, and with what floor. It's none if the store isn't there, or
// the site under review has taken its place. For a store that has no moves, it's never anywhere
// but the place on its record.
spec fn premises_in(
  state: State,
  proposal: Proposal,
  id: Str,
  scenario: Scenario,
) -> (Position, FloorArea)? {
  store = state.stores.row(id) else return none
  if not store.is_open_on(proposal.day) { return none }
  is_replaced = proposal.plan.replaces == id
  present = (store.position, store.floor_m2)
  moved = if not is_replaced and state.approved_move(id) is some(move) {
    (move.plan.position, move.plan.floor_m2)
  } else {
    present
  }

  match scenario {
    :baseline(own, _) | :today_for(own) if own == id => moved
    :baseline(_, since) if store.operator is :chain and store.opened_on >= since => none
    :baseline(_, since) => if state.former_places_of(id).first_where(it => it.left_on >= since)
        is some(first) {
      (first.position, first.floor_m2)
    } else {
      present
    }
    :today | :today_for(_) => present
    :before => moved
    :after => if is_replaced { none } else { moved }
  }
}

// The walk and the floor with which the store serves a neighborhood, if it does.
spec fn draw_of(
  state: State,
  proposal: Proposal,
  neighborhood: Str,
  id: Str,
  scenario: Scenario,
) -> (Int, Int)? {
  row = state.neighborhoods.row(neighborhood) else return none
  (position, floor_m2) = premises_in(state, proposal, id, scenario) else return none
  walk_m = walk_between(state, row.center, position) else return none
  (walk_m, floor_m2)
}

// A store is among the shops that trade just if its one place is in reach, and then only once.
pub spec fn trades_in_one_place(
  state: State,
  proposal: Proposal,
  market: Market,
  id: Str,
  scenario: Scenario,
) -> Bool {
  opaque
  if state.stores.row(id) is none { return true }
  draw = draw_of(state, proposal, market.id, id, scenario)
  is_there = market.shops.any(shop => shop.id == id and shop.trades_in(scenario))
  is_there == (draw is not none) and every at, shop in market.shops {
    if shop.id == id and shop.trades_in(scenario) {
      draw is some((walk_m, floor_m2))
        and shop.walk_m == walk_m
        and shop.floor_m2 == floor_m2
        and every other in market.shops[..at] { other.id != id or not other.trades_in(scenario) }
    }
  }
}

pub proof fn is_in_one_place(
  state: State,
  neighborhood: Str,
  proposal: Proposal,
  market: Market,
  id: Text,
  scenario: Scenario,
) {
  require is_market_of(state, neighborhood, proposal, market)
  require state.keeps_shops_apart(), state.sites.row(proposal.id)?.status == :under_review
  claim trades_in_one_place(state, proposal, market, id, scenario)

  has_a_shop(state, neighborhood, proposal, market, id, scenario)
  if state.stores.row(id) is not none and state.neighborhoods.row(neighborhood) is some(row) {
    prove every shop in market.shops {
      if shop.id == id and shop.trades_in(scenario) {
        markets.is_open_store(state, row.center, proposal, shop)
          and shop.place() == place_in(state, proposal, id, scenario)
          and markets.premises_of(state, proposal, id, shop.place())
            == premises_in(state, proposal, id, scenario)
      }
    }
  }
}

// Which of a store's places that is.
spec fn place_in(state: State, proposal: Proposal, id: Str, scenario: Scenario) -> Place {
  is_made =
    scenario is :before | :after or (scenario is :baseline(own, _) | :today_for(own) and own == id)
  if is_made {
    return if markets.next_move_spec(state, id, proposal) is :approved(_) {
      :approved
    } else {
      :present
    }
  }

  :baseline(_, since) = scenario else return :present
  if state.former_places_of(id).find_where(it => it.left_on >= since) is some(at) {
    :former(at)
  } else {
    :present
  }
}

pub proof fn has_a_shop(
  state: State,
  neighborhood: Str,
  proposal: Proposal,
  market: Market,
  id: Text,
  scenario: Scenario,
) {
  require is_market_of(state, neighborhood, proposal, market)
  claim if draw_of(state, proposal, neighborhood, id, scenario) is not none {
    market.shops.any(shop => shop.id == id and shop.trades_in(scenario))
  }

  if state.neighborhoods.row(neighborhood) is some(row)
      and state.stores.row(id) is some(store)
      and premises_in(state, proposal, id, scenario) is some((position, floor_m2))
      and walk_between(state, row.center, position) is some(walk_m) {
    standing: Standing = if store.operator is :rival { :rival } else { :opened(store.opened_on) }
    whereabouts =
      markets.whereabouts_spec(state, id, proposal, place_in(state, proposal, id, scenario))
    shop = Shop { id, name: store.name, floor_m2, walk_m, standing, whereabouts }
    prove markets.is_open_store(state, row.center, proposal, shop)
    prove market.shops.has(shop) and shop.trades_in(scenario)
  }
}
